// A learner's progress: where they started, every review since, and the revision that they're at.
// The cards are always worked out from those three, so it can't matter when updates were run.
import ./deck { Deck, RevisionNumber }
import ./refusal { refusal }
import ./reviews { Review }
import ./tracing { Standing, standing_at }

// Where a learner stood at some time: at this revision, with the first `reviews` of their reviews.
pub data Mark { revision: RevisionNumber, reviews: Size }

pub type Progress {
  pub readonly start: Standing,
  pub readonly revision: RevisionNumber,
  pub readonly reviews: List<Review> = [],
  positions_by_id: Map<Text, Size> = Map(),
}

pub fn Progress.new(deck: Deck, take start: Standing) -> Progress {
  check_revision(deck, start.revision)
  for card, _ in start.cards { _ = find_card(deck, card, start.revision) }
  Progress { revision: start.revision, start }
}

pub fn Progress.mark(self) -> Mark { Mark { revision: @revision, reviews: @reviews.size } }

pub fn Progress.standing(self, deck: Deck) -> Standing {
  standing_at(deck, @start, @reviews, @revision)
}

pub fn Progress.move_to(edit self, deck: Deck, revision: RevisionNumber) {
  check_revision(deck, revision)
  if revision < @revision {
    fail refusal("the progress is at revision {@revision}, and can't go back to {revision}")
  }

  @revision = revision
}

// Adds a review. Returns false, and changes nothing, if it's there already.
pub fn Progress.record(edit self, deck: Deck, review: Review) -> Bool {
  if @positions_by_id.get(review.id) is some(position) {
    if @reviews[position] == review { return false }
    fail refusal("a different review already has the id \"{review.id}\"")
  }

  check_revision(deck, review.revision)
  version = deck.versions[find_card(deck, review.card, review.revision)]
  if version.until is some(end) and end <= @start.revision {
    fail refusal(
      "the card \"{review.card}\" changed in revision {end}, and the progress has no history from before that"
    )
  }

  @positions_by_id[review.id] = @reviews.size
  @reviews.push(review)
  true
}

fn check_revision(deck: Deck, revision: RevisionNumber) {
  if revision > deck.latest() {
    fail refusal(
      "this copy of the deck ends at revision {deck.latest()}, before revision {revision}"
    )
  }
}

fn find_card(deck: Deck, card: Str, revision: RevisionNumber) -> Size {
  deck.find(card, revision) else fail refusal("revision {revision} has no card \"{card}\"")
}
