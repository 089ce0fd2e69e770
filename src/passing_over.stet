// A proof that a review that's ahead changes nothing in the update that passes over it.
import ./catching_up { is_caught_up, with_new }
import ./deck { Deck, RevisionNumber }
import ./mending { mended }
import ./progress { Progress, is_ahead, is_ready }
import ./progress_file { Saved, cards_and_plans_agree }
import ./review_log { LogFile, reviews_in }
import ./reviews { Review }

// An update accepts the same reviews, and comes to the same cards and plan, as it would if the logs
// had none that's ahead. That's unless one of those mends a time, and so stops the old one
// counting.
pub proof fn being_ahead_is_being_absent(
  deck: Deck,
  found: Saved,
  revision: RevisionNumber,
  now: Moment,
  logs: [LogFile],
  saved: Saved,
  shorter_logs: [LogFile],
  without: Saved,
) {
  require revision <= deck.latest(), saved.limit == without.limit
  require is_caught_up(saved, found, deck, revision, logs, now)
  require is_caught_up(without, found, deck, revision, shorter_logs, now)
  require reviews_in(shorter_logs) == not_ahead(reviews_in(logs), deck, now)
  require mended(found.progress, reviews_in(logs))
    == mended(found.progress, reviews_in(shorter_logs))

  claim saved.progress.accepted() == without.progress.accepted()
  claim if saved.progress.standing(deck) returns one
      and without.progress.standing(deck) returns other {
    one == other
  }

  claim if saved.plan(deck) returns some(one) and without.plan(deck) returns some(other) {
    one.planned == other.planned
  }

  was = found.progress
  the_same_get_accepted(was, mended(was, reviews_in(logs)), reviews_in(logs), deck, now)
  cards_and_plans_agree(deck, saved, without)
}

spec fn not_ahead(reviews: [Review], deck: Deck, now: Moment) -> [Review] {
  reviews.filter(review => not is_ahead(deck, review, now))
}

spec fn gets_accepted(review: Review, was: Progress, deck: Deck, now: Moment) -> Bool {
  was.has_accepted(review) or is_ready(deck, was.start, review, now)
}

proof fn the_same_get_accepted(
  was: Progress,
  history: [Review],
  offered: [Review],
  deck: Deck,
  now: Moment,
) {
  require every review in was.reviews { was.passed_over.has(review.id) or history.has(review) }
  decreases offered.size
  claim with_new(history, offered).filter(review => gets_accepted(review, was, deck, now))
    == with_new(history, not_ahead(offered, deck, now))
      .filter(review => gets_accepted(review, was, deck, now))

  if offered.size > 0 {
    the_same_get_accepted(was, history, offered[..offered.size - 1], deck, now)
  }
}
