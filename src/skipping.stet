// Proofs that skipping revisions gives the same cards as taking them one by one.
import ./catching_up {
  added_in_turn, are_valid_without_mending, catch_up, nothing_is_mended, is_caught_up,
  repeats_are_ignored, with_new,
}
import ./deck { Deck, RevisionNumber }
import ./growth { is_later_copy }
import ./mending { mended, mending_spares_the_accepted }
import ./planning { Limit }
import ./progress { accepted_alike, is_ready, passed_over_alike }
import ./progress_file {
  Saved, cards_and_plans_agree, encode, goes_with, has_one_reading, holds, parse, reads_as,
  reads_as_written,
}
import ./review_log { LogFile, reviews_in }
import ./reviews { Review, includes }
import ./tracing { Standing }

// What `learner.update` is proved to do: it finds progress in `source`, catches that up with the
// logs, and saves the result as `written`.
pub spec fn is_update(
  source: [u8],
  written: [u8],
  deck: Deck,
  revision: RevisionNumber,
  logs: [LogFile],
  now: Moment,
  found: Saved,
  saved: Saved,
) -> Bool {
  reads_as(source, found)
    and is_caught_up(saved, found, deck, revision, logs, now)
    and holds(written, deck, saved)
}

// One update, with the copy of the deck, the logs and the clock that it had.
pub spec data Run {
  deck: Deck,
  revision: RevisionNumber,
  logs: List<LogFile>,
  now: Moment,
  found: Saved,
  saved: Saved,
  written: List<u8>,
}

spec fn Run.reads(self, source: [u8]) -> Bool {
  is_update(source, @written, @deck, @revision, @logs, @now, @found, @saved)
}

// The history that it found, with the times that it mended.
spec fn Run.history(self) -> [Review] { mended(@found.progress, reviews_in(@logs)) }

// Each run reads the file that the one before it wrote, and only the first may mend a time.
spec fn follow_in_turn(runs: [Run], source: [u8]) -> Bool {
  runs.size > 0 and runs[0].reads(source) and every at in 1..runs.size {
    runs[at].reads(runs[at - 1].written) and runs[at].history() == runs[at].found.progress.reviews
  }
}

spec fn offered_to(runs: [Run]) -> [Review] { runs.flat_map(run => reviews_in(run.logs)) }

// Any number of updates, each with its own copy of the deck, end with the same history and cards as
// a single one, if the same times are mended and the same reviews arrive in the same order. Those
// may be shared out among the logs in any way, and repeated. The same ones have to be passed over
// in the end, and the next proof says when they are.
pub proof fn stops_make_no_difference(source: [u8], steps: [Run], jump: Run) {
  require follow_in_turn(steps, source), jump.reads(source), steps[0].history() == jump.history()

  spec last = steps[steps.size - 1]

  require jump.revision == last.revision <= jump.deck.latest()
  require with_new([], offered_to(steps)) == with_new([], reviews_in(jump.logs))
  require last.saved.progress.passed_over == jump.saved.progress.passed_over

  claim last.saved.progress.reviews == jump.saved.progress.reviews
  claim if last.saved.progress.standing(jump.deck) returns stepped
      and jump.saved.progress.standing(jump.deck) returns jumped {
    stepped == jumped
  }

  // Whatever limits the stops had, the same limit and today at the end give the same plan.
  claim if last.saved.limit == jump.saved.limit
      and last.saved.plan(jump.deck) returns some(stepped)
      and jump.saved.plan(jump.deck) returns some(jumped) {
    stepped.planned == jumped.planned
  }

  first = steps[0].found
  histories_add_up(source, steps)
  has_one_reading(source, first, jump.found)
  repeats_are_ignored(jump.history(), offered_to(steps))
  repeats_are_ignored(jump.history(), reviews_in(jump.logs))
  accepted_alike(
    jump.saved.progress.reviews, last.saved.progress.passed_over, jump.saved.progress.passed_over,
  )
  cards_and_plans_agree(jump.deck, last.saved, jump.saved)
}

// What a stop passes over isn't lost. If the stops had no later deck or clock than the jump, and
// the last one had the same, then both end up passing over the same reviews.
pub proof fn the_same_are_passed_over(source: [u8], steps: [Run], jump: Run) {
  require follow_in_turn(steps, source), jump.reads(source), steps[0].history() == jump.history()

  spec last = steps[steps.size - 1]

  require with_new([], offered_to(steps)) == with_new([], reviews_in(jump.logs))
  require are_no_later(steps, jump.deck, jump.now)
  require identical(last.deck, jump.deck), last.now == jump.now

  claim last.saved.progress.passed_over == jump.saved.progress.passed_over

  first = steps[0].found
  histories_add_up(source, steps)
  stops_accept_nothing_early(source, steps, jump.deck, jump.now)
  has_one_reading(source, first, jump.found)
  repeats_are_ignored(jump.history(), offered_to(steps))
  repeats_are_ignored(jump.history(), reviews_in(jump.logs))
  prove every review in last.saved.progress.reviews {
    last.saved.progress.passed_over.has(review.id) == jump.saved.progress.passed_over.has(review.id)
  } by {
    prove first.progress.has_accepted(review) == jump.found.progress.has_accepted(review)
    prove is_ready(jump.deck, first.progress.start, review, jump.now)
      == is_ready(jump.deck, jump.found.progress.start, review, jump.now)
    prove is_ready(jump.deck, first.progress.start, review, jump.now)
      == is_ready(last.deck, last.found.progress.start, review, last.now)
    if first.progress.has_accepted(review) { stays_accepted(review, source, steps) }
    prove jump.saved.progress.reviews.has(review)
  }

  passed_over_alike(last.saved.progress, jump.saved.progress)
}

spec fn are_no_later(runs: [Run], deck: Deck, now: Moment) -> Bool {
  every run in runs {
    is_later_copy(deck, run.deck) and run.now <= now and run.revision <= run.deck.latest()
  }
}

proof fn stops_accept_nothing_early(source: [u8], runs: [Run], deck: Deck, now: Moment) {
  require follow_in_turn(runs, source), are_no_later(runs, deck, now)
  decreases runs.size

  spec first = runs[0].found.progress
  spec last = runs[runs.size - 1]
  claim every review in last.saved.progress.reviews {
    if last.saved.progress.has_accepted(review) {
      first.has_accepted(review) or is_ready(deck, first.start, review, now)
    }
  }

  histories_add_up(source, runs)
  prove every review in last.saved.progress.reviews {
    if is_ready(last.deck, last.found.progress.start, review, last.now) {
      is_ready(deck, first.start, review, now)
    }
  } by {
    stays_ready(review, last.deck, deck, last.found.progress.start, first.start, last.now, now)
  }

  if runs.size > 1 {
    earlier = runs[..runs.size - 1]
    stops_accept_nothing_early(source, earlier, deck, now)
    previous = earlier[earlier.size - 1]
    reads_as_written(previous.written, previous.deck, previous.saved, last.found)
    prove every review in last.found.progress.reviews {
      if last.found.progress.has_accepted(review) {
        first.has_accepted(review) or is_ready(deck, first.start, review, now)
      }
    } by {
      prove previous.saved.progress.has_accepted(review) == last.found.progress.has_accepted(review)
    }
  }

  prove every review in last.saved.progress.reviews {
    if last.saved.progress.has_accepted(review) {
      last.found.progress.has_accepted(review) or is_ready(deck, first.start, review, now)
    }
  }
}

proof fn stays_accepted(review: Review, source: [u8], runs: [Run]) {
  require follow_in_turn(runs, source), runs[0].found.progress.has_accepted(review)
  decreases runs.size

  spec last = runs[runs.size - 1]
  claim last.saved.progress.has_accepted(review)

  if runs.size > 1 {
    earlier = runs[..runs.size - 1]
    stays_accepted(review, source, earlier)
    previous = earlier[earlier.size - 1]
    reads_as_written(previous.written, previous.deck, previous.saved, last.found)
  }

  mending_spares_the_accepted(last.found.progress, reviews_in(last.logs), review)
  prove includes(last.saved.progress.reviews, review)
}

proof fn stays_ready(
  review: Review,
  earlier: Deck,
  later: Deck,
  start: Standing,
  same: Standing,
  then: Moment,
  now: Moment,
) {
  require is_later_copy(later, earlier),
    then <= now,
    same.revision == start.revision <= earlier.latest()
  require is_ready(earlier, start, review, then)
  claim is_ready(later, same, review, now)
}

proof fn histories_add_up(source: [u8], runs: [Run]) {
  require follow_in_turn(runs, source)
  decreases runs.size

  spec first = runs[0].found.progress
  spec last = runs[runs.size - 1]
  claim last.saved.progress.start == first.start
  claim last.saved.progress.reviews == with_new(runs[0].history(), offered_to(runs))

  if runs.size > 1 {
    earlier = runs[..runs.size - 1]
    histories_add_up(source, earlier)
    previous = earlier[earlier.size - 1]
    reads_as_written(previous.written, previous.deck, previous.saved, last.found)
    added_in_turn(runs[0].history(), offered_to(earlier), reviews_in(last.logs))
  }
}

// Nor does a stop get a learner stuck. If a jump would go through, then the file that was saved at
// a stop can be read with the newer deck, and takes the rest of the reviews, and any repeats.
// That's if none mends a time, since the stop may have accepted the old one.
pub proof fn a_stop_is_no_obstacle(
  earlier: Deck,
  deck: Deck,
  found: Saved,
  stop: RevisionNumber,
  revision: RevisionNumber,
  early: [LogFile],
  late: [LogFile],
  then: Moment,
  now: Moment,
  early_limit: Limit?,
  limit: Limit?,
) {
  require is_later_copy(deck, earlier), found.fits(earlier), found.fits(deck)
  require stop <= revision <= deck.latest()
  require are_valid_without_mending(deck, found.progress, reviews_in(early) + reviews_in(late))
  claim if catch_up(earlier, found, stop, early, then, early_limit) returns halfway
      and encode(earlier, halfway) returns written {
    catch_up(deck, parse(deck, written), revision, late, now, limit) succeeds
  }

  nothing_is_mended(deck, found.progress, reviews_in(early))
  if catch_up(earlier, found, stop, early, then, early_limit) returns halfway {
    prove halfway.progress.reviews == with_new(found.progress.reviews, reviews_in(early))
    prove goes_with(halfway, earlier, deck)
    prove are_valid_without_mending(deck, halfway.progress, reviews_in(late))
  }
}
