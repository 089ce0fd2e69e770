// What an update does to a learner's progress, between reading their files and writing them.
// The reviews in its logs are said to be offered, since it may yet refuse them.
import ./deck { Deck, RevisionNumber }
import ./mending { mend_times, mended }
import ./planning { Limit }
import ./progress { Progress, is_ahead, is_ready, may_have_card }
import ./progress_file { Saved }
import ./refusal { refusal }
import ./review_log { LogFile, reviews_in, reviews_of }
import ./reviews { Review, includes }

// The history with each offered review that it lacks, once, in the order of arrival, and as it
// was first written.
pub spec fn with_new(history: [Review], offered: [Review]) -> [Review] {
  claim history.is_prefix_of(result)
  claim every review in offered { includes(result, review) }
  claim every review in result { history.has(review) or offered.has(review) }

  last = offered.last() else return history
  before = with_new(history, offered[..offered.size - 1])
  if includes(before, last) { before } else { before + [last] }
}

// Whether each review that isn't accepted yet has an id of its own, and its card if the deck has
// its revision. It may share its id with one that it mends. The clock has no part in this.
pub spec fn are_valid_with_mending(deck: Deck, was: Progress, offered: [Review]) -> Bool {
  every review in offered {
    was.has_accepted(review)
      or (may_have_card(deck, was.start, review)
        and (every other in was.reviews {
          other.id != review.id
            or other.is_same_as(review)
            or (was.passed_over.has(other.id) and other.is_same_but_for_time(review))
        })
        and every other in offered { other.id != review.id or other.is_same_as(review) })
  }
}

// The same, except that none may share its id with one that it would mend.
pub spec fn are_valid_without_mending(deck: Deck, was: Progress, offered: [Review]) -> Bool {
  every review in offered {
    was.has_accepted(review)
      or (may_have_card(deck, was.start, review)
        and (every other in was.reviews { other.id != review.id or other.is_same_as(review) })
        and every other in offered { other.id != review.id or other.is_same_as(review) })
  }
}

// Whether the accepted reviews are just those that were before, and those that are ready.
spec fn accepts_those_ready(progress: Progress, was: Progress, deck: Deck, now: Moment) -> Bool {
  identical(progress.start, was.start) and every review in progress.reviews {
    progress.passed_over.has(review.id)
      != (was.has_accepted(review) or is_ready(deck, was.start, review, now))
  }
}

pub spec fn has_taken_in(
  progress: Progress,
  was: Progress,
  offered: [Review],
  deck: Deck,
  now: Moment,
) -> Bool {
  progress.reviews == with_new(was.reviews, offered)
    and accepts_those_ready(progress, was, deck, now)
}

pub spec fn is_caught_up(
  saved: Saved,
  was: Saved,
  deck: Deck,
  revision: RevisionNumber,
  files: [LogFile],
  now: Moment,
) -> Bool {
  saved.progress.revision == revision
    and saved.progress.reviews
      == with_new(mended(was.progress, reviews_in(files)), reviews_in(files))
    and accepts_those_ready(saved.progress, was.progress, deck, now)
}

pub fn catch_up(
  deck: Deck,
  take saved: Saved,
  revision: RevisionNumber,
  files: [LogFile],
  now: Moment,
  limit: Limit?,
) -> Saved {
  spec was = (old saved).progress
  claim succeeds
    == (was.revision <= revision <= deck.latest()
      and are_valid_with_mending(deck, was, reviews_in(files)))
  claim if succeeds { is_caught_up(result, old saved, deck, revision, files, now) }
  claim if succeeds { result.limit == limit }
  claim if succeeds and (old saved).fits(deck) { result.fits(deck) }

  // No review is left out.
  claim if succeeds {
    every file in files {
      every entry in file.log.entries { includes(result.progress.reviews, entry.review) }
    }
  }

  // Nothing alters a review that has been accepted, or moves it in the order of arrival.
  claim if succeeds {
    every at, review in was.reviews {
      was.passed_over.has(review.id)
        or (result.progress.reviews.get(at) == review and result.progress.has_accepted(review))
    }
  }

  // None in the logs is passed over unless it's ahead.
  claim if succeeds {
    every review in reviews_in(files) {
      result.progress.has_accepted(review) or is_ahead(deck, review, now)
    }
  }

  // `carry explain` goes on describing the last update that changed something.
  claim if succeeds {
    result.before_last_update
      == if result.progress.mark().is_level_with(was.mark()) {
        (old saved).before_last_update
      } else {
        was.mark()
      }
  }

  before = saved.progress.mark()
  saved.progress.move_to(deck, revision)

  // Mending comes first, or an old time that has come by now would count.
  mend_times(edit saved.progress, files)
  take_in_all_logs(edit saved.progress, deck, files, now)
  if not saved.progress.mark().is_level_with(before) { saved.before_last_update = before }
  saved.limit = limit
  saved
}

fn take_in_all_logs(edit progress: Progress, deck: Deck, files: [LogFile], now: Moment) {
  spec was = old progress
  claim succeeds == are_valid_without_mending(deck, was, reviews_in(files))
  claim progress.revision == was.revision
  claim if succeeds { has_taken_in(progress, was, reviews_in(files), deck, now) }

  progress.accept_ready(deck, now)
  for done, file in files {
    invariant has_taken_in(progress, was, reviews_in(files[..done]), deck, now)
    invariant are_valid_without_mending(deck, was, reviews_in(files[..done]))

    proof added_in_turn(was.reviews, reviews_in(files[..done]), reviews_of(file.log.entries))
    proof valid_in_turn(
      deck,
      was,
      progress,
      reviews_in(files[..done]),
      reviews_of(file.log.entries),
      now,
    )
    take_in_log(edit progress, deck, file, now)
  }
}

spec fn has_none_ready(progress: Progress, deck: Deck, now: Moment) -> Bool {
  every review in progress.reviews {
    not (progress.passed_over.has(review.id) and is_ready(deck, progress.start, review, now))
  }
}

fn take_in_log(edit progress: Progress, deck: Deck, file: LogFile, now: Moment) {
  spec was = old progress
  spec offered = reviews_of(file.log.entries)
  proved require has_none_ready(progress, deck, now)
  claim succeeds == are_valid_without_mending(deck, was, offered)
  claim progress.revision == was.revision
  claim if succeeds { has_taken_in(progress, was, offered, deck, now) }

  for done, entry in file.log.entries {
    // The claims hold of the reviews so far.
    invariant has_taken_in(progress, was, offered[..done], deck, now)
      and are_valid_without_mending(deck, was, offered[..done])

    proof valid_in_turn(deck, was, progress, offered[..done], [entry.review], now)
    take_in_review(edit progress, deck, entry.review, now) catch e {
      fail refusal("{file.name}: line {entry.line_number}: {e.reason}")
    }
  }
}

fn take_in_review(edit progress: Progress, deck: Deck, review: Review, now: Moment) {
  proved require has_none_ready(progress, deck, now)
  claim succeeds == are_valid_without_mending(deck, old progress, [review])
  claim progress.revision == old progress.revision
  claim if succeeds { has_taken_in(progress, old progress, [review], deck, now) }

  _ = progress.add(deck, review, is_passed_over: is_ahead(deck, review, now))

  // Being passed over is no excuse for a card that the deck shows to be wrong.
  if progress.passed_over.has(review.id) { progress.check_card_if_known(deck, review) }
}

pub proof fn nothing_is_mended(deck: Deck, was: Progress, offered: [Review]) {
  require are_valid_without_mending(deck, was, offered)
  claim mended(was, offered) == was.reviews
}

// Offering two lots of reviews in turn is the same as offering them together.
pub proof fn added_in_turn(history: [Review], first: [Review], second: [Review]) {
  claim with_new(with_new(history, first), second) == with_new(history, first + second)
}

pub proof fn valid_in_turn(
  deck: Deck,
  was: Progress,
  halfway: Progress,
  first: [Review],
  second: [Review],
  now: Moment,
) {
  require are_valid_without_mending(deck, was, first), has_taken_in(halfway, was, first, deck, now)
  claim are_valid_without_mending(deck, was, first + second)
    == are_valid_without_mending(deck, halfway, second)
}

// Repeats among the offered reviews make no difference.
pub proof fn repeats_are_ignored(history: [Review], offered: [Review]) {
  claim with_new(history, offered) == with_new(history, with_new([], offered))
}
