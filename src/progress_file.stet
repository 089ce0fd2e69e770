// The saved form of a learner's progress.
part progress_file_proofs

import json { Json }
import time { Date }
import ./deck { Deck, RevisionNumber }
import ./deck_file { CardId, Line }
import ./growth { is_later_copy }
import ./planning { Limit, PerDay, Plan, is_plan, order_is_no_matter, plans_agree }
import ./progress {
  Mark, Progress, ReviewIds, can_start, accepted_alike, accepted_in, may_have_card, with_accepted,
}
import ./refusal { bad_json, refusal }
import ./reviews { Review }
import ./schedule { Memory }
import ./tracing { Standing, are_cards, cards_agree }

// A study app needs only `revision` and `cards`. A file that has never been updated has no history,
// and so its cards are where the history starts.
data ProgressFile {
  deck: Line,
  revision: RevisionNumber,
  cards: Map<CardId, Memory>,
  history: History?,
}

ProgressFile is Json { is_saved = true }

data History {
  start: Standing,
  before_last_update: Mark,
  plan: SavedPlan?,
  passed_over: ReviewIds = Set(),
  reviews: List<Review>,
}

History is Json { omits_defaults = true }

// With a daily limit, the file's `cards` have planned dates. A plan can hide a change to an earned
// date, so those are saved too, and an edit of a published revision is still noticed.
data SavedPlan { per_day: PerDay, today: Date, earned: Map<CardId, Memory> }

fn SavedPlan.limit(self) -> Limit { Limit { per_day: @per_day, today: @today } }

// `before_last_update` is saved so that an update can be explained even if it was killed just after
// it took effect. `had_history` is about the file that the progress was read from.
pub data Saved { progress: Progress, before_last_update: Mark, limit: Limit?, had_history: Bool }

pub fn Saved.plan(self, deck: Deck) -> Plan? {
  claim if succeeds { result?.limit == @limit }
  claim if @limit is none { succeeds }
  claim if succeeds and result is some(plan) {
    are_cards(plan.earned, deck, @progress.start, @progress.accepted(), @progress.revision)
      and is_plan(plan.planned, plan.earned, @progress.accepted(), plan.limit)
  }

  limit = try @limit
  earned = @progress.standing(deck).cards
  with_accepted(@progress.reviews, @progress.passed_over, reviews => {
    planning.plan(earned, reviews, limit)
  })
}

pub spec fn Saved.fits(self, deck: Deck) -> Bool {
  @progress.fits(deck)
    and @progress.start.revision <= @before_last_update.revision <= @progress.revision
    and is_earlier(@before_last_update, @progress.reviews, @progress.passed_over)
}

// Whether progress that was saved with one copy of the deck goes with another. A shorter one needs
// only the learner's revision. A longer one needs the cards of any reviews that were kept for the
// revisions that it adds.
pub spec fn goes_with(saved: Saved, writer: Deck, deck: Deck) -> Bool {
  progress = saved.progress
  saved.fits(writer)
    and ((is_later_copy(writer, deck) and progress.revision <= deck.latest())
      or (is_later_copy(deck, writer) and every review in progress.reviews {
        progress.passed_over.has(review.id)
          or review.revision <= writer.latest()
          or may_have_card(deck, progress.start, review)
      }))
}

// Whether each review that was accepted at the mark is there, and still accepted.
fn is_earlier(mark: Mark, reviews: [Review], passed_over: ReviewIds) -> Bool {
  mark.reviews <= reviews.size and reviews[..mark.reviews].all(review => {
    not passed_over.has(review.id) or mark.passed_over.has(review.id)
  })
}

spec fn has_history(file: ProgressFile, saved: Saved) -> Bool {
  file.revision == saved.progress.revision
    and file.history is some(history)
    and history.start == saved.progress.start
    and history.reviews == saved.progress.reviews
    and history.passed_over == saved.progress.passed_over
    and history.before_last_update == saved.before_last_update
    and history.plan?.per_day == saved.limit?.per_day
    and history.plan?.today == saved.limit?.today
}

spec fn earned_in(file: ProgressFile) -> Map<CardId, Memory> {
  if file.history is some(history) and history.plan is some(plan) {
    plan.earned
  } else {
    file.cards
  }
}

// Whether the cards have their planned dates, if there's a limit.
spec fn follows_plan(file: ProgressFile) -> Bool {
  if file.history is some(history) and history.plan is some(plan) {
    is_plan(
      file.cards,
      plan.earned,
      accepted_in(history.reviews, history.passed_over),
      plan.limit(),
    )
  } else {
    true
  }
}

// Whether the file has all of this progress, the cards that it comes to in this deck, and their
// plan.
spec fn is_file_of(file: ProgressFile, deck: Deck, saved: Saved) -> Bool {
  progress = saved.progress
  file.deck == deck.name
    and has_history(file, saved)
    and are_cards(earned_in(file), deck, progress.start, progress.accepted(), progress.revision)
    and follows_plan(file)
}

// The same of the file's bytes.
pub spec fn holds(source: [u8], deck: Deck, saved: Saved) -> Bool {
  is_utf8(source) and json.unmarked(source) == source and any file: ProgressFile {
    json.means_as_saved(source, file) and is_file_of(file, deck, saved)
  }
}

// A file that has never been updated is where the history starts.
spec fn is_restored(saved: Saved, file: ProgressFile) -> Bool {
  progress = saved.progress
  if file.history is not none {
    has_history(file, saved)
  } else {
    progress.start == Standing { revision: file.revision, cards: file.cards }
      and progress.revision == file.revision
      and progress.reviews.is_empty()
      and progress.passed_over.is_empty()
      and saved.before_last_update == Mark { revision: file.revision, reviews: 0 }
      and saved.limit is none
  }
}

// Whether these bytes are a progress file, and this is the progress in it.
pub spec fn reads_as(source: [u8], saved: Saved) -> Bool {
  (any file: ProgressFile { json.means_as_saved(json.unmarked(source), file) })
    and every file: ProgressFile {
      if json.means_as_saved(json.unmarked(source), file) { is_restored(saved, file) }
    }
}

pub spec fn keeps_history(source: [u8]) -> Bool {
  every file: ProgressFile {
    if json.means_as_saved(json.unmarked(source), file) { file.history is not none }
  }
}

pub spec fn is_same(one: Saved, other: Saved) -> Bool {
  one.progress.start == other.progress.start
    and one.progress.revision == other.progress.revision
    and one.progress.reviews == other.progress.reviews
    and one.progress.passed_over == other.progress.passed_over
    and one.before_last_update == other.before_last_update
    and one.limit == other.limit
}

pub fn encode(deck: Deck, saved: Saved) -> Text {
  claim if succeeds { holds(result, deck, saved) }
  claim if saved.limit is none { succeeds }

  progress = saved.progress
  plan = saved.plan(deck)
  file = ProgressFile {
    deck: deck.name,
    revision: progress.revision,
    cards: plan?.planned else progress.standing(deck).cards,
    history: History {
      start: progress.start,
      before_last_update: saved.before_last_update,
      plan: plan.map(made => SavedPlan {
        per_day: made.limit.per_day,
        today: made.limit.today,
        earned: made.earned,
      }),
      passed_over: progress.passed_over,
      reviews: progress.reviews,
    },
  }

  // Without these the proof is slow.
  prove is_file_of(file, deck, saved)
  proof reads_back(file)
  json.pretty(json.encode(file)) + "\n"
}

pub fn parse(deck: Deck, source: [u8]) -> Saved {
  claim if succeeds { result.fits(deck) and reads_as(source, result) }
  claim if succeeds { result.had_history == keeps_history(source) }

  // What was saved is read back, with a longer copy of the deck or a shorter one.
  claim every writer: Deck {
    every saved: Saved {
      if holds(source, writer, saved) and goes_with(saved, writer, deck) {
        succeeds and is_same(result, saved) and result.had_history
      }
    }
  }

  file = json.decode_saved<ProgressFile>(source) catch e { fail bad_json(source, e) }
  prove every written: ProgressFile {
    if json.means_as_saved(json.unmarked(source), written) and is_utf8(json.unmarked(source)) {
      written == file
    }
  }

  proof stands_for_any_copy(file)
  restored = restore(deck, file)

  // Without this the proof is slow.
  prove every saved: Saved {
    if has_history(file, saved) { is_same(restored, saved) }
  }

  restored
}

fn restore(deck: Deck, file: ProgressFile) -> Saved {
  claim if succeeds { result.fits(deck) and is_restored(result, file) }
  claim if succeeds { result.had_history == (file.history is not none) }
  claim if file.history is none {
    succeeds
      == (file.deck == deck.name
        and can_start(deck, Standing { revision: file.revision, cards: file.cards }))
  }

  claim every writer: Deck {
    every saved: Saved {
      if is_file_of(file, writer, saved) and goes_with(saved, writer, deck) { succeeds }
    }
  }

  if file.deck != deck.name {
    fail refusal("it's for the deck \"{file.deck}\", not \"{deck.name}\"")
  }

  history = file.history else {
    progress = Progress(deck, Standing { revision: file.revision, cards: file.cards })
    return Saved { before_last_update: progress.mark(), progress, limit: none, had_history: false }
  }

  progress = replay(deck, history, file.revision)
  cards = progress.standing(deck).cards
  proof saved_cards_follow(deck, file, progress, cards)
  if not has_cards(file, history, cards) {
    fail refusal(
      "its cards don't follow from its history, so it or a published revision was edited"
    )
  }

  limit = history.plan.map(plan => plan.limit())
  Saved { progress, before_last_update: history.before_last_update, limit, had_history: true }
}

// Whether the file has these cards, and the dates that any plan gives them.
fn has_cards(file: ProgressFile, history: History, earned: Map<CardId, Memory>) -> Bool {
  proved require identical(file.history, some(history))
  claim if earned_in(file) == earned and follows_plan(file) { succeeds and result }

  plan = history.plan else return file.cards == earned
  if plan.earned != earned { return false }
  planned = with_accepted(history.reviews, history.passed_over, reviews => {
    planning.plan(earned, reviews, plan.limit()).planned
  })

  prove if follows_plan(file) { file.cards == planned } by {
    plans_agree(
      planned,
      file.cards,
      earned,
      plan.earned,
      accepted_in(history.reviews, history.passed_over),
      plan.limit(),
    )
  }

  file.cards == planned
}

spec fn is_sound(deck: Deck, history: History, revision: RevisionNumber) -> Bool {
  before = history.before_last_update
  can_start(deck, history.start)
    and history.start.revision <= before.revision <= revision <= deck.latest()
    and is_earlier(before, history.reviews, history.passed_over)
    and (every id in history.passed_over {
      any review in history.reviews { review.id == id }
    })
    and every at, review in history.reviews {
      (history.passed_over.has(review.id)
          or (may_have_card(deck, history.start, review) and review.at.leaves_room()))
        and every other in 0..at { history.reviews[other].id != review.id }
    }
}

fn replay(deck: Deck, history: History, revision: RevisionNumber) -> Progress {
  claim succeeds == is_sound(deck, history, revision)
  claim if succeeds {
    identical(result.start, history.start)
      and result.revision == revision
      and result.reviews == history.reviews
      and result.passed_over == history.passed_over
  }

  var progress = Progress(deck, history.start)
  progress.move_to(deck, revision)
  for done, review in history.reviews {
    invariant progress.reviews == history.reviews[..done]
    invariant every id: Line {
      progress.passed_over.has(id)
        == (history.passed_over.has(id) and any at in 0..done { history.reviews[at].id == id })
    }

    invariant every at in 0..done {
      history.passed_over.has(history.reviews[at].id)
        or may_have_card(deck, history.start, history.reviews[at])
    }

    is_new = progress.add(deck, review, is_passed_over: history.passed_over.has(review.id))
    if not is_new { fail refusal("it has the review \"{review.id}\" twice") }
  }

  if progress.passed_over != history.passed_over {
    fail refusal("it has passed over a review that isn't in its history")
  }

  before = history.before_last_update
  if not history.start.revision <= before.revision <= revision
      or not is_earlier(before, history.reviews, history.passed_over) {
    fail refusal("before_last_update is outside its history")
  }

  progress
}
