// What an update does to a learner's progress, between reading their files and writing them.
import ./deck { Deck, RevisionNumber }
import ./planning { Limit }
import ./progress { Progress, can_count, is_ahead }
import ./progress_file { Saved }
import ./refusal { refusal }
import ./reviews { Entry, Review }
import ./tracing { Standing }

pub data LogFile { name: Text, log: reviews.ReviewLog }

pub spec fn reviews_in(files: [LogFile]) -> [Review] {
  files.flat_map(file => reviews_of(file.log.entries))
}

pub spec fn reviews_of(entries: [Entry]) -> [Review] { entries.map(entry => entry.review) }

// The history with each offered review that it lacks, once, in the order of arrival.
pub spec fn with_new(history: [Review], offered: [Review]) -> [Review] {
  claim history.is_prefix_of(result)
  claim every review in offered { result.has(review) }
  claim every review in result { history.has(review) or offered.has(review) }

  last = offered.last() else return history
  before = with_new(history, offered[..offered.size - 1])
  if before.has(last) { before } else { before + [last] }
}

// Whether each review that's new has a card to count for, a believable time and an id of its own.
pub spec fn are_good(
  deck: Deck,
  start: Standing,
  history: [Review],
  offered: [Review],
  now: Moment,
) -> Bool {
  every review in offered {
    history.has(review)
      or (can_count(deck, start, review)
        and review.at.instant.moment() <= now + 24h
        and (every other in history { other.id != review.id })
        and every other in offered { other.id != review.id or other == review })
  }
}

pub spec fn is_caught_up(
  saved: Saved,
  was: Saved,
  revision: RevisionNumber,
  files: [LogFile],
) -> Bool {
  identical(saved.progress.start, was.progress.start)
    and saved.progress.revision == revision
    and saved.progress.reviews == with_new(was.progress.reviews, reviews_in(files))
}

pub fn catch_up(
  deck: Deck,
  take saved: Saved,
  revision: RevisionNumber,
  files: [LogFile],
  now: Moment,
  limit: Limit?,
) -> Saved {
  spec was = (old saved).progress
  claim succeeds
    == (was.revision <= revision <= deck.latest()
      and are_good(deck, was.start, was.reviews, reviews_in(files), now))
  claim if succeeds { is_caught_up(result, old saved, revision, files) }
  claim if succeeds { result.limit == limit }
  claim if succeeds and (old saved).fits(deck) { result.fits(deck) }

  // No review is left out.
  claim if succeeds {
    every file in files {
      every entry in file.log.entries { result.progress.reviews.has(entry.review) }
    }
  }

  // `carry explain` goes on describing the last update that changed something.
  claim if succeeds {
    result.before_last_update
      == if result.progress.mark().is_level_with(was.mark()) {
        (old saved).before_last_update
      } else {
        was.mark()
      }
  }

  before = saved.progress.mark()
  saved.progress.move_to(deck, revision)
  saved.progress.count_ready(deck, now)
  for done, file in files {
    invariant identical(saved.progress.start, was.start) and saved.progress.revision == revision
    invariant saved.progress.reviews == with_new(was.reviews, reviews_in(files[..done]))
    invariant are_good(deck, was.start, was.reviews, reviews_in(files[..done]), now)

    proof added_in_turn(was.reviews, reviews_in(files[..done]), reviews_of(file.log.entries))
    proof accepted_in_turn(
      deck,
      was.start,
      was.reviews,
      reviews_in(files[..done]),
      reviews_of(file.log.entries),
      now,
    )
    fold_in(edit saved.progress, deck, file, now)
  }

  if not saved.progress.mark().is_level_with(before) { saved.before_last_update = before }
  saved.limit = limit
  saved
}

fn fold_in(edit progress: Progress, deck: Deck, file: LogFile, now: Moment) {
  spec was = old progress
  spec offered = reviews_of(file.log.entries)
  claim succeeds == are_good(deck, was.start, was.reviews, offered, now)
  claim identical(progress.start, was.start) and progress.revision == was.revision
  claim if succeeds { progress.reviews == with_new(was.reviews, offered) }

  for done, entry in file.log.entries {
    invariant identical(progress.start, was.start) and progress.revision == was.revision
    invariant progress.reviews == with_new(was.reviews, offered[..done])
    invariant are_good(deck, was.start, was.reviews, offered[..done], now)

    offer(edit progress, deck, entry.review, now) catch e {
      fail refusal("{file.name}: line {entry.line_number}: {e.reason}")
    }
  }
}

fn offer(edit progress: Progress, deck: Deck, review: Review, now: Moment) {
  _ = if is_ahead(deck, review, now) {
    progress.pass_over(review)
  } else {
    progress.record(deck, review)
  }

  // Being passed over is no excuse for a card that the deck shows to be wrong.
  if progress.passed_over.has(review.id) and review.revision <= deck.latest() {
    progress.check_card(deck, review)
  }
}

// Offering two lots of reviews in turn is the same as offering them together.
pub proof fn added_in_turn(history: [Review], first: [Review], second: [Review]) {
  claim with_new(with_new(history, first), second) == with_new(history, first + second)
}

pub proof fn accepted_in_turn(
  deck: Deck,
  start: Standing,
  history: [Review],
  first: [Review],
  second: [Review],
  now: Moment,
) {
  claim are_good(deck, start, history, first + second, now)
    == (are_good(deck, start, history, first, now)
      and are_good(deck, start, with_new(history, first), second, now))
}

// Repeats among the offered reviews make no difference.
pub proof fn repeats_are_ignored(history: [Review], offered: [Review]) {
  claim with_new(history, offered) == with_new(history, with_new([], offered))
}
