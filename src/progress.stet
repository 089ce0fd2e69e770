// A learner's progress: where they started, every review since, and the revision that they're at.
// The cards are always worked out from those three, so it can't matter when updates were run.
import ./deck { Deck, RevisionNumber }
import ./refusal { refusal }
import ./reviews { Review }
import ./tracing { Standing, standing_at }

// Where a learner stood at some time: at this revision, with the first `reviews` of their reviews.
pub data Mark { revision: RevisionNumber, reviews: Size }

pub type Progress {
  pub readonly start: Standing,
  pub readonly revision: RevisionNumber,
  pub readonly reviews: List<Review> = [],
  positions_by_id: Map<Text, Size> = Map(),
}
  // Each review is found by its id, so no two have the same one.
  claim every position, review in @reviews { @positions_by_id.get(review.id) == position }
  claim every id, position in @positions_by_id {
    position < @reviews.size and @reviews[position].id == id
  }

  claim @start.revision <= @revision

  // Nothing rewrites the history.
  claim every method {
    identical(@start, old @start) and @reviews.starts_with(old @reviews)
  }

spec fn has_card(deck: Deck, card: Str, revision: RevisionNumber) -> Bool {
  any version in deck.versions { version.face.card == card and version.is_in(revision) }
}

pub spec fn can_start(deck: Deck, start: Standing) -> Bool {
  start.revision <= deck.latest()
    and every card, _ in start.cards { has_card(deck, card, start.revision) }
}

// Whether the review's revision had its card, and that card was still the same when the history
// started, if it's older.
pub spec fn can_count(deck: Deck, start: Standing, review: Review) -> Bool {
  review.revision <= deck.latest() and any version in deck.versions {
    version.face.card == review.card
      and version.is_in(review.revision)
      and version.is_in(max(review.revision, start.revision))
  }
}

// Whether this deck has every card and revision that the progress is about.
pub spec fn Progress.fits(self, deck: Deck) -> Bool {
  can_start(deck, @start)
    and @revision <= deck.latest()
    and every review in @reviews { can_count(deck, @start, review) }
}

pub fn Progress.new(deck: Deck, take start: Standing) -> Progress {
  claim succeeds == can_start(deck, start)
  claim if succeeds {
    identical(result.start, start)
      and result.revision == start.revision
      and result.reviews.is_empty()
  }

  check_revision(deck, start.revision)
  for card, _ in start.cards { _ = find_card(deck, card, start.revision) }
  Progress { revision: start.revision, start }
}

pub fn Progress.mark(self) -> Mark { Mark { revision: @revision, reviews: @reviews.size } }

pub fn Progress.standing(self, deck: Deck) -> Standing {
  standing_at(deck, @start, @reviews, @revision)
}

pub fn Progress.move_to(edit self, deck: Deck, revision: RevisionNumber) {
  claim succeeds == (old @revision <= revision <= deck.latest())
  claim if succeeds { @revision == revision }
  claim identical(@reviews, old @reviews)

  check_revision(deck, revision)
  if revision < @revision {
    fail refusal("the progress is at revision {@revision}, and can't go back to {revision}")
  }

  @revision = revision
}

// Adds a review. Returns false, and changes nothing, if it's there already.
pub fn Progress.record(edit self, deck: Deck, review: Review) -> Bool {
  claim if succeeds { result == not (old @reviews).has(review) }
  claim if succeeds and result {
    @reviews == old @reviews + [review]
  } else {
    identical(self, old self)
  }

  claim @revision == old @revision

  // A review that's already there, as after a crash, is never a reason to refuse the update.
  claim if (old @reviews).has(review) { succeeds }

  // A new one is accepted exactly if its id is free and there's a card to count it for.
  claim if not (old @reviews).has(review) {
    succeeds
      == (can_count(deck, @start, review) and every other in old @reviews { other.id != review.id })
  }

  if @positions_by_id.get(review.id) is some(position) {
    if @reviews[position] == review { return false }
    fail refusal("a different review already has the id \"{review.id}\"")
  }

  check_revision(deck, review.revision)
  version = deck.versions[find_card(deck, review.card, review.revision)]
  if version.until is some(end) and end <= @start.revision {
    fail refusal(
      "the card \"{review.card}\" changed in revision {end}, and the progress has no history from before that"
    )
  }

  @positions_by_id[review.id] = @reviews.size
  @reviews.push(review)
  true
}

fn check_revision(deck: Deck, revision: RevisionNumber) {
  if revision > deck.latest() {
    fail refusal(
      "this copy of the deck ends at revision {deck.latest()}, before revision {revision}"
    )
  }
}

fn find_card(deck: Deck, card: Str, revision: RevisionNumber) -> Size {
  deck.find(card, revision) else fail refusal("revision {revision} has no card \"{card}\"")
}
