// Proofs that a learner's cards depend only on their history and on the revisions up to theirs.
part of tracing

proof fn is_counted(positions: [Size], position: Size) {
  claim positions.has(position) == (positions.count(each => each == position) > 0)
}

proof fn only_one_order(a: [Size], b: [Size], reviews: [Review]) {
  require is_in_order(a, reviews), is_in_order(b, reviews)
  require every position in 0..reviews.size {
    a.count(each => each == position) == b.count(each => each == position)
  }

  claim a == b

  prove every position in a { b.has(position) } by { is_counted(a, position) }

  prove every position in b { a.has(position) } by { is_counted(b, position) }
}

proof fn courses_agree(
  a: [Course],
  b: [Course],
  earlier: Deck,
  later: Deck,
  start: Standing,
  same_start: Standing,
  reviews: [Review],
  revision: RevisionNumber,
  count: Size,
) {
  require keeps_cards(earlier.versions, later.versions, earlier.latest())
  require same_start == start,
    start.revision <= revision <= earlier.latest(),
    count <= earlier.versions.size
  require are_courses(a, earlier, start, reviews, revision),
    are_courses(b, later, same_start, reviews, revision)
  decreases count
  claim every at in 0..count { a[at].last == b[at].last }

  if count > 0 {
    at = count - 1
    courses_agree(a, b, earlier, later, start, same_start, reviews, revision, at)

    only_one_order(a[at].reviews, b[at].reviews, reviews)
  }
}

// A history comes to just one set of cards, whatever the wording and the later revisions.
pub proof fn cards_agree(
  cards: Map<CardId, Memory>,
  others: Map<CardId, Memory>,
  earlier: Deck,
  later: Deck,
  start: Standing,
  same_start: Standing,
  reviews: [Review],
  revision: RevisionNumber,
) {
  require keeps_cards(earlier.versions, later.versions, earlier.latest())
  require same_start == start, start.revision <= revision <= earlier.latest()
  require are_cards(cards, earlier, start, reviews, revision),
    are_cards(others, later, same_start, reviews, revision)
  claim cards == others

  prove every a: List<Course> {
    every b: List<Course> {
      if are_courses(a, earlier, start, reviews, revision)
          and are_ends_of(cards, a, earlier, revision)
          and are_courses(b, later, same_start, reviews, revision)
          and are_ends_of(others, b, later, revision) {
        cards == others
      }
    }
  } by {
    courses_agree(a, b, earlier, later, start, same_start, reviews, revision, earlier.versions.size)
  }
}
