// Follows a learner's progress from version to version of each card.
part tracing_proofs

import json { Json }
import ./deck { Deck, RevisionNumber, Version }
import ./deck_file { CardId }
import ./growth { keeps_cards }
import ./reviews { Review }
import ./schedule { Memory, StudyDay, answered, weakest }

// A learner's progress at one revision. A card that isn't listed is unlearned.
pub data Standing { revision: RevisionNumber, cards: Map<CardId, Memory> }
pub Standing is Json

// What happened to one version of a card: the progress that it began with, the positions of its
// reviews in the order that they happened, and the progress that they left.
pub data Course { first: Memory?, reviews: List<Size>, last: Memory? }

// Returns a course for each of the deck's versions, from `start` and the reviews of revisions up to
// `revision`. Later reviews are left for when the learner gets there.
pub fn follow(
  deck: Deck,
  start: Standing,
  reviews: [Review],
  revision: RevisionNumber,
) -> List<Course> {
  claim result.size == deck.versions.size
  claim begin_right(result, deck, start)
  claim have_own_reviews(result, deck, reviews, revision)
  claim end_right(result, reviews)

  // A version with no sources is a new meaning, and nothing that was studied before reaches it.
  claim every at, version in deck.versions {
    if version.since > start.revision and version.sources.is_empty() { result[at].first is none }
  }

  reviews_by_version = sort_into_versions(deck, reviews, revision)
  var courses = List<Course>()
  for at, version in deck.versions {
    first = if version.since > start.revision {
      weakest(version.sources.map(source => courses[source].last))
    } else if version.is_in(start.revision) {
      start.cards.get(version.face.card)
    } else {
      none
    }

    own = in_order_of_time(reviews_by_version[at], reviews)
    spec earlier = courses
    courses.push(Course { first, reviews: own, last: practice(first, own, reviews) })

    // A new course changes nothing that an earlier one was made from. Without this the proof is
    // slow.
    prove every done in 0..=at {
      identical(
        deck.versions[done].sources.map(source => courses[source].last),
        deck.versions[done].sources.map(source => earlier[source].last),
      )
    }
  }

  courses
}

// A version that's made after the start begins with the weakest of what its sources ended with, and
// one that the learner started with begins with the progress that they had.
spec fn begin_right(courses: [Course], deck: Deck, start: Standing) -> Bool {
  courses.size == deck.versions.size and every at, version in deck.versions {
    if version.since > start.revision {
      courses[at].first == weakest(version.sources.map(source => courses[source].last))
    } else if version.is_in(start.revision) {
      courses[at].first == start.cards.get(version.face.card)
    } else {
      courses[at].first is none
    }
  }
}

// Each review counts once for the version that was studied, and for no other.
spec fn have_own_reviews(
  courses: [Course],
  deck: Deck,
  reviews: [Review],
  revision: RevisionNumber,
) -> Bool {
  every at, course in courses {
    every position, review in reviews {
      course.reviews.count(each => each == position)
        == if is_of(deck, review, at, revision) { 1 } else { 0 }
    }
  }
}

// A version's reviews are applied in order of time, and ties in the order that they arrived.
spec fn end_right(courses: [Course], reviews: [Review]) -> Bool {
  every course in courses {
    is_in_order(course.reviews, reviews)
      and course.last == after_reviews(course.first, course.reviews, reviews)
  }
}

spec fn are_courses(
  courses: [Course],
  deck: Deck,
  start: Standing,
  reviews: [Review],
  revision: RevisionNumber,
) -> Bool {
  begin_right(courses, deck, start)
    and have_own_reviews(courses, deck, reviews, revision)
    and end_right(courses, reviews)
}

spec fn is_of(deck: Deck, review: Review, at: Int, revision: RevisionNumber) -> Bool {
  review.revision <= revision
    and deck.versions.get(at) is some(version)
    and version.face.card == review.card
    and version.is_in(review.revision)
}

spec fn comes_before(one: Size, other: Size, reviews: [Review]) -> Bool {
  reviews.get(one) is some(first)
    and reviews.get(other) is some(second)
    and (first.at.instant < second.at.instant
      or (first.at.instant == second.at.instant and one < other))
}

spec fn is_in_order(positions: [Size], reviews: [Review]) -> Bool {
  (every position in positions { position < reviews.size }) and every j in 0..positions.size {
    every i in 0..j { comes_before(positions[i], positions[j], reviews) }
  }
}

spec fn after_reviews(first: Memory?, positions: [Size], reviews: [Review]) -> Memory? {
  position = positions.last() else return first
  review = reviews.get(position) else return none
  day = StudyDay.of(review.at.day) else return none
  answered(after_reviews(first, positions[..positions.size - 1], reviews), review.grade, day)
}

fn in_order_of_time(positions: [Size], reviews: [Review]) -> List<Size> {
  proved require is_rising(positions, reviews.size)
  claim is_permutation(result, positions)
  claim is_in_order(result, reviews)

  positions.sorted_by(position => reviews[position].at.instant)
}

spec fn is_rising(positions: [Size], limit: Int) -> Bool {
  every j, position in positions {
    position < limit and every i in 0..j { positions[i] < position }
  }
}

// The positions of each version's reviews.
fn sort_into_versions(deck: Deck, reviews: [Review], revision: RevisionNumber) -> List<List<Size>> {
  claim result.size == deck.versions.size
  claim every positions in result { is_rising(positions, reviews.size) }
  claim every at, positions in result {
    every position in 0..reviews.size {
      positions.count(each => each == position)
        == if is_of(deck, reviews[position], at, revision) { 1 } else { 0 }
    }
  }

  var by_version = List.filled(deck.versions.size, List<Size>())
  for position, review in reviews {
    invariant every positions in by_version { is_rising(positions, position) }
    invariant every at, positions in by_version {
      every other in 0..reviews.size {
        positions.count(each => each == other)
          == if other < position and is_of(deck, reviews[other], at, revision) { 1 } else { 0 }
      }
    }

    if review.revision > revision { continue }
    at = deck.find(review.card, review.revision) else panic("a review's card was checked")
    by_version[at].push(position)
  }

  by_version
}

fn practice(first: Memory?, positions: [Size], reviews: [Review]) -> Memory? {
  claim result == after_reviews(first, positions, reviews)

  var memory = first
  for position in positions {
    day = StudyDay.of(reviews[position].at.day) else panic("a review's time was checked")
    memory = answered(memory, reviews[position].grade, day)
  }

  memory
}

// The progress on the cards that the deck has in this revision.
pub fn standing_at(
  deck: Deck,
  start: Standing,
  reviews: [Review],
  revision: RevisionNumber,
) -> Standing {
  claim result.revision == revision
  claim are_cards(result.cards, deck, start, reviews, revision)

  courses = follow(deck, start, reviews, revision)
  var cards = Map<CardId, Memory>()
  for at, course in courses {
    invariant every done in 0..at {
      if deck.versions[done].is_in(revision) {
        cards.get(deck.versions[done].face.card) == courses[done].last
      }
    }

    invariant every card, _ in cards {
      any done in 0..at {
        deck.versions[done].is_in(revision) and deck.versions[done].face.card == card
      }
    }

    version = deck.versions[at]
    if version.is_in(revision) and course.last is some(memory) { cards[version.face.card] = memory }
  }

  Standing { revision, cards }
}

// Whether these are the cards that this start and these reviews come to in this revision.
pub spec fn are_cards(
  cards: Map<CardId, Memory>,
  deck: Deck,
  start: Standing,
  reviews: [Review],
  revision: RevisionNumber,
) -> Bool {
  any courses: List<Course> {
    are_courses(courses, deck, start, reviews, revision)
      and are_ends_of(cards, courses, deck, revision)
  }
}

// Each card of that revision has the progress that its course ended on, and there are no others.
spec fn are_ends_of(
  cards: Map<CardId, Memory>,
  courses: [Course],
  deck: Deck,
  revision: RevisionNumber,
) -> Bool {
  courses.size == deck.versions.size
    and (every at, version in deck.versions {
      if version.is_in(revision) { cards.get(version.face.card) == courses[at].last }
    })
    and every card, _ in cards {
      any version in deck.versions { version.is_in(revision) and version.face.card == card }
    }
}
