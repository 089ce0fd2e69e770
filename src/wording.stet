// What `check --against` allows, and proofs that no learner's progress depends on it.
import ./changes { after_change, after_changes, current, versions_of }
import ./deck { Deck, RevisionNumber, Version }
import ./deck_file { Change, DeckFile, Revision }
import ./growth { is_later_copy, revisions_only_add }
import ./planning { Limit, plan, plans_agree }
import ./progress { has_its_card }
import ./reviews { Review }
import ./tracing { Standing, cards_agree, standing_at }

// Whether the draft has the published deck's name and revisions, apart from their wording.
pub spec fn keeps_published(draft: DeckFile, published: DeckFile) -> Bool {
  draft.deck == published.deck
    and draft.revisions.size >= published.revisions.size
    and revisions_match(draft.revisions[..published.revisions.size], published.revisions)
}

spec fn revisions_match(a: [Revision], b: [Revision]) -> Bool {
  a.size == b.size and every at in 0..a.size { changes_match(a[at].changes, b[at].changes) }
}

spec fn changes_match(a: [Change], b: [Change]) -> Bool {
  a.size == b.size and every at in 0..a.size { is_same_change(a[at], b[at]) }
}

spec fn is_same_change(one: Change, other: Change) -> Bool {
  match (one, other) {
    (:add(a), :add(b)) | (:reword(a), :reword(b)) => a.card == b.card
    (:split(a), :split(b)) => a.card == b.card
      and a.into.size == b.into.size
      and every at, part in a.into {
        part.card == b.into[at].card and part.meaning == b.into[at].meaning
      }
    (:merge(a), :merge(b)) => a.cards == b.cards and a.into.card == b.into.card
    (:retire(a), :retire(b)) => a.card == b.card
    else => false
  }
}

// A deck that passes gives any learner the same levels and dates at each published revision, and
// can count the same reviews of those. As a later copy, it also accepts the progress they've saved.
pub proof fn a_deck_that_passes_changes_no_progress(
  draft: DeckFile,
  published: DeckFile,
  later: Deck,
  earlier: Deck,
  start: Standing,
  reviews: [Review],
  revision: RevisionNumber,
  limit: Limit,
) {
  require keeps_published(draft, published), start.revision <= revision <= earlier.latest()
  require later.is_made_of(draft.deck, draft.revisions)
  require earlier.is_made_of(published.deck, published.revisions)

  claim is_later_copy(later, earlier)
  claim if standing_at(earlier, start, reviews, revision) returns was
      and standing_at(later, start, reviews, revision) returns now {
    now == was
  }

  // Any daily limit then has the same plan.
  claim if standing_at(earlier, start, reviews, revision) returns was
      and standing_at(later, start, reviews, revision) returns now
      and plan(was.cards, reviews, limit) returns old_plan
      and plan(now.cards, reviews, limit) returns new_plan {
    new_plan.planned == old_plan.planned
  }

  claim every review in reviews {
    if review.revision <= earlier.latest() {
      has_its_card(later, start, review) == has_its_card(earlier, start, review)
    }
  }

  revisions_make_the_same(draft.revisions[..earlier.latest()], published.revisions)
  revisions_only_add(draft.revisions, earlier.latest())
  if standing_at(earlier, start, reviews, revision) returns was
      and standing_at(later, start, reviews, revision) returns now {
    cards_agree(was.cards, now.cards, earlier, later, start, start, reviews, revision)
    if plan(was.cards, reviews, limit) returns old_plan
        and plan(now.cards, reviews, limit) returns new_plan {
      plans_agree(new_plan.planned, old_plan.planned, now.cards, was.cards, reviews, limit)
    }
  }
}

spec fn versions_match(a: [Version], b: [Version]) -> Bool {
  a.size == b.size and every at in 0..a.size {
    a[at].face.card == b[at].face.card
      and a[at].sources == b[at].sources
      and a[at].since == b[at].since
      and a[at].until == b[at].until
  }
}

proof fn revisions_make_the_same(a: [Revision], b: [Revision]) {
  require revisions_match(a, b)
  decreases a.size
  claim versions_match(versions_of(a), versions_of(b))

  if a.size > 0 {
    last = a.size - 1
    revisions_make_the_same(a[..last], b[..last])
    changes_make_the_same(
      versions_of(a[..last]),
      versions_of(b[..last]),
      a[last].changes,
      b[last].changes,
      a.size,
    )
  }
}

proof fn changes_make_the_same(
  a: [Version],
  b: [Version],
  ones: [Change],
  others: [Change],
  revision: RevisionNumber,
) {
  require versions_match(a, b), changes_match(ones, others)
  decreases ones.size
  claim versions_match(after_changes(a, ones, revision), after_changes(b, others, revision))

  if ones.size > 0 {
    last = ones.size - 1
    changes_make_the_same(a, b, ones[..last], others[..last], revision)
    a_change_makes_the_same(
      after_changes(a, ones[..last], revision),
      after_changes(b, others[..last], revision),
      ones[last],
      others[last],
      revision,
    )
  }
}

proof fn a_change_makes_the_same(
  a: [Version],
  b: [Version],
  one: Change,
  other: Change,
  revision: RevisionNumber,
) {
  require versions_match(a, b), is_same_change(one, other)
  claim versions_match(after_change(a, one, revision), after_change(b, other, revision))

  prove every card: Text { current(a, card) == current(b, card) }
}
