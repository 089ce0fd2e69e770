// A learner's progress: their history, which is where they started and every review since, and the
// revision that they're at. The cards are always worked out from those, so it can't matter when
// updates were run.
//
// Each review in the history is in one of three states:
// - Counted: it has been applied to its card.
// - Kept: it's of a later revision than the learner's, and is counted when they get there.
// - Passed over: it was ahead of the deck or the clock when it arrived, and has no effect. It's in
//   the history because its log will be replaced, and because its place there settles ties.
//
// A review that's counted or kept is accepted, and that's final. One that's passed over is accepted
// once it's ready, which is when it's no longer ahead and has its card.
import json { Json }
import ./deck { Deck, RevisionNumber }
import ./deck_file { Line }
import ./refusal { refusal }
import ./reviews { Review, includes }
import ./tracing { Standing, are_cards, standing_at }

// No time zone or ordinary drift puts one device's clock this far ahead of another's.
const clock_allowance = 24h

pub type ReviewIds = Set<Line>

// Where a learner stood at some time: at this revision, with the first `reviews` of their reviews,
// apart from those that were passed over.
pub data Mark { revision: RevisionNumber, reviews: Size, passed_over: ReviewIds = Set() }
pub Mark is Json { omits_defaults = true }

// Whether both have the same revision and as many accepted reviews.
pub fn Mark.is_level_with(self, other: Mark) -> Bool {
  @revision == other.revision
    and @reviews - @passed_over.size == other.reviews - other.passed_over.size
}

pub type Progress {
  pub readonly start: Standing,
  pub readonly revision: RevisionNumber,
  pub readonly reviews: List<Review> = [],
  pub readonly passed_over: ReviewIds = Set(),
  positions_by_id: Map<Text, Size> = Map(),
}
  // Each review is found by its id, so no two have the same one.
  claim every position, review in @reviews { @positions_by_id.get(review.id) == position }
  claim every id, position in @positions_by_id {
    position < @reviews.size and @reviews[position].id == id
  }

  claim @start.revision <= @revision
  claim every id in @passed_over { @positions_by_id.has(id) }
  claim every review in @reviews { @passed_over.has(review.id) or review.at.leaves_room() }

  // Nothing rewrites the history, apart from the time of a review that's passed over, and an
  // accepted review stays accepted.
  claim every method {
    identical(@start, old @start)
      and @reviews.size >= (old @reviews).size
      and every at, was in old @reviews {
        if (old @passed_over).has(was.id) {
          @reviews[at].is_same_but_for_time(was)
        } else {
          @reviews[at] == was and not @passed_over.has(was.id)
        }
      }
  }

pub spec fn Progress.has_accepted(self, review: Review) -> Bool {
  includes(@reviews, review) and not @passed_over.has(review.id)
}

// Whether this review, which is in the history, is kept for a later revision.
pub fn Progress.is_kept(self, review: Review) -> Bool {
  review.revision > @revision and not @passed_over.has(review.id)
}

pub spec fn accepted_in(reviews: [Review], passed_over: ReviewIds) -> [Review] {
  reviews.filter(review => not passed_over.has(review.id))
}

pub proof fn accepted_alike(reviews: [Review], one: ReviewIds, other: ReviewIds) {
  require one == other
  claim identical(accepted_in(reviews, one), accepted_in(reviews, other))
}

pub proof fn passed_over_alike(one: Progress, other: Progress) {
  require one.reviews == other.reviews
  require every review in one.reviews {
    one.passed_over.has(review.id) == other.passed_over.has(review.id)
  }

  claim one.passed_over == other.passed_over
}

// Calls `use` with the accepted reviews. That's usually all of them, which are too many to copy.
pub fn with_accepted<R: Owned, E>(
  reviews: [Review],
  passed_over: ReviewIds,
  use: fn([Review]) -> R fails E,
) -> R {
  if passed_over.is_empty() { return use(reviews) }
  use(reviews.filter(review => not passed_over.has(review.id)))
}

pub spec fn Progress.accepted(self) -> [Review] { accepted_in(@reviews, @passed_over) }

spec fn has_card(deck: Deck, card: Str, revision: RevisionNumber) -> Bool {
  any version in deck.versions { version.face.card == card and version.is_in(revision) }
}

pub spec fn can_start(deck: Deck, start: Standing) -> Bool {
  start.revision <= deck.latest()
    and every card, _ in start.cards { has_card(deck, card, start.revision) }
}

// Whether the review's revision had its card, and that card was still the same when the history
// started, if it's older.
pub spec fn has_its_card(deck: Deck, start: Standing, review: Review) -> Bool {
  review.revision <= deck.latest() and any version in deck.versions {
    version.face.card == review.card
      and version.is_in(review.revision)
      and version.is_in(max(review.revision, start.revision))
  }
}

// No clock catches up with the calendar's end, where there's no room for a practice date.
pub fn is_ahead(deck: Deck, review: Review, now: Moment) -> Bool {
  claim result
    == (review.revision > deck.latest()
      or review.at.moment() > now + 24h
      or not review.at.leaves_room())

  review.revision > deck.latest()
    or review.at.moment() > now + clock_allowance
    or not review.at.leaves_room()
}

pub spec fn is_ready(deck: Deck, start: Standing, review: Review, now: Moment) -> Bool {
  not is_ahead(deck, review, now) and has_its_card(deck, start, review)
}

// Whether the deck has a card for the review, or ends too soon to tell.
pub spec fn may_have_card(deck: Deck, start: Standing, review: Review) -> Bool {
  review.revision > deck.latest() or has_its_card(deck, start, review)
}

// Whether this deck has the learner's revision, and every card that the progress is about, apart
// from those of revisions that it lacks.
pub spec fn Progress.fits(self, deck: Deck) -> Bool {
  can_start(deck, @start) and @revision <= deck.latest() and every review in @reviews {
    @passed_over.has(review.id) or may_have_card(deck, @start, review)
  }
}

pub fn Progress.new(deck: Deck, take start: Standing) -> Progress {
  claim succeeds == can_start(deck, start)
  claim if succeeds {
    identical(result.start, start)
      and result.revision == start.revision
      and result.reviews.is_empty()
      and result.passed_over.is_empty()
  }

  check_revision(deck, start.revision)
  for card, _ in start.cards { _ = find_card(deck, card, start.revision) }
  Progress { revision: start.revision, start }
}

pub fn Progress.mark(self) -> Mark {
  Mark { revision: @revision, reviews: @reviews.size, passed_over: @passed_over }
}

pub fn Progress.standing(self, deck: Deck) -> Standing {
  claim result.revision == @revision
  claim are_cards(result.cards, deck, @start, @accepted(), @revision)

  with_accepted(@reviews, @passed_over, reviews => standing_at(deck, @start, reviews, @revision))
}

pub fn Progress.move_to(edit self, deck: Deck, revision: RevisionNumber) {
  claim succeeds == (old @revision <= revision <= deck.latest())
  claim if succeeds { @revision == revision }
  claim identical(@reviews, old @reviews) and identical(@passed_over, old @passed_over)

  check_revision(deck, revision)
  if revision < @revision {
    fail refusal("the progress is at revision {@revision}, and can't go back to {revision}")
  }

  @revision = revision
}

// Adds a review to the history, as accepted unless it's to be passed over. Returns false, and
// changes nothing, if it's there already.
pub fn Progress.add(edit self, deck: Deck, review: Review, is_passed_over: Bool = false) -> Bool {
  claim if succeeds { result == not includes(old @reviews, review) }
  claim if succeeds and result {
    @reviews == old @reviews + [review] and every id: Line {
      @passed_over.has(id) == ((is_passed_over and id == review.id) or (old @passed_over).has(id))
    }
  } else {
    identical(self, old self)
  }

  claim @revision == old @revision
  claim is_passed_over or identical(@passed_over, old @passed_over)

  // A review that's already there, as after a crash, is never a reason to refuse the update.
  claim if includes(old @reviews, review) { succeeds }

  // A new one needs a free id. To be accepted it also needs its card, if this copy of the deck can
  // tell, and room for its practice date.
  claim if not includes(old @reviews, review) {
    succeeds
      == ((is_passed_over or (may_have_card(deck, @start, review) and review.at.leaves_room()))
        and every other in old @reviews { other.id != review.id })
  }

  if @positions_by_id.get(review.id) is some(position) {
    if @reviews[position].is_same_as(review) { return false }
    fail refusal("a different review already has the id \"{review.id}\"")
  }

  if not is_passed_over {
    @check_card_if_known(deck, review)
    check_room(review)
  }

  @positions_by_id[review.id] = @reviews.size
  @reviews.push(review)
  if is_passed_over { @passed_over.add(review.id) }
  true
}

// The review that's passed over and differs from this one in nothing but its time, if at all.
pub fn Progress.passed_over_like(self, review: Review) -> read Review? {
  claim if result is some(saved) { @reviews.has(saved) }
  claim every saved in @reviews {
    (result == saved) == (@passed_over.has(saved.id) and saved.is_same_but_for_time(review))
  }

  if not @passed_over.has(review.id) { return none }
  saved = @reviews[@positions_by_id[review.id]]
  if saved.is_same_but_for_time(review) { saved } else { none }
}

// Puts each of these reviews in the place of the one that's passed over with the wrong time.
pub fn Progress.mend(edit self, mends: Map<Line, Review>) {
  proved require every saved in @reviews {
    if mends.get(saved.id) is some(review) {
      @passed_over.has(saved.id) and review.is_same_but_for_time(saved)
    }
  }

  claim @revision == old @revision and identical(@passed_over, old @passed_over)
  claim @reviews == (old @reviews).map(saved => mends.get(saved.id) else saved)

  for edit saved in @reviews {
    if mends.get(saved.id) is some(review) { saved = review }
  }
}

// Accepts each review that was passed over and is now ready.
pub fn Progress.accept_ready(edit self, deck: Deck, now: Moment) {
  claim identical(@reviews, old @reviews) and @revision == old @revision
  claim every review in @reviews {
    @passed_over.has(review.id)
      == ((old @passed_over).has(review.id) and not is_ready(deck, @start, review, now))
  }

  for done in 0..@reviews.size {
    invariant every at, review in @reviews {
      @passed_over.has(review.id)
        == ((old @passed_over).has(review.id)
          and not (at < done and is_ready(deck, @start, review, now)))
    }

    if @passed_over.has(@reviews[done].id) and @why_not_ready(deck, @reviews[done], now) is none {
      @passed_over.swap_remove(@reviews[done].id)
    }
  }
}

pub fn Progress.why_not_ready(self, deck: Deck, review: Review, now: Moment) -> Text? {
  claim (result is none) == is_ready(deck, @start, review, now)

  @check_card(deck, review) catch e { return e.reason }
  if is_ahead(deck, review, now) { "{review.at} is in the future" } else { none }
}

// A copy of the deck that ends before the review's revision can't tell whether it has its card.
pub fn Progress.check_card_if_known(self, deck: Deck, review: Review) {
  claim succeeds == may_have_card(deck, @start, review)

  if review.revision <= deck.latest() { @check_card(deck, review) }
}

fn Progress.check_card(self, deck: Deck, review: Review) {
  claim succeeds == has_its_card(deck, @start, review)

  check_revision(deck, review.revision)
  version = deck.versions[find_card(deck, review.card, review.revision)]
  if version.until is some(end) and end <= @start.revision {
    fail refusal(
      "the card \"{review.card}\" changed in revision {end}, and the progress has no history from before that"
    )
  }
}

fn check_revision(deck: Deck, revision: Int) {
  if revision > deck.latest() {
    fail refusal(
      "this copy of the deck ends at revision {deck.latest()}, before revision {revision}"
    )
  }
}

fn check_room(review: Review) {
  if not review.at.leaves_room() {
    fail refusal("{review.at} leaves no room for a practice date")
  }
}

fn find_card(deck: Deck, card: Str, revision: RevisionNumber) -> Size {
  deck.find(card, revision) else fail refusal("revision {revision} has no card \"{card}\"")
}
