// Proofs that publishing more revisions changes nothing about the earlier ones.
import ./changes { after_change, after_changes, versions_before, versions_of }
import ./deck { Deck, RevisionNumber, Version }
import ./deck_file { Change, Revision }

// Whether `later` is the same version, apart from its wording and an end after this revision.
spec fn is_same_until(earlier: Version, later: Version, revision: Int) -> Bool {
  later.face.card == earlier.face.card
    and later.sources == earlier.sources
    and later.since == earlier.since
    and (later.until == earlier.until
      or (earlier.until is none and later.until is some(end) and end > revision))
}

// Whether `later` differs only in its wording, and in what happened after this revision.
pub spec fn keeps_cards(earlier: [Version], later: [Version], revision: Int) -> Bool {
  earlier.size <= later.size
    and (every at in 0..earlier.size { is_same_until(earlier[at], later[at], revision) })
    and every at in earlier.size..later.size { later[at].since > revision }
}

// The same, with the wording unchanged too.
pub spec fn grows_into(earlier: [Version], later: [Version], revision: Int) -> Bool {
  keeps_cards(earlier, later, revision)
    and every at in 0..earlier.size { later[at].face == earlier[at].face }
}

// Whether `later` is the same deck, perhaps with more revisions or mended wording.
pub spec fn is_later_copy(later: Deck, earlier: Deck) -> Bool {
  later.name == earlier.name
    and later.latest() >= earlier.latest()
    and keeps_cards(earlier.versions, later.versions, earlier.latest())
}

proof fn changes_only_add(
  versions: [Version],
  changes: [Change],
  count: Size,
  revision: RevisionNumber,
) {
  require count <= changes.size
  decreases changes.size
  claim grows_into(
    after_changes(versions, changes[..count], revision),
    after_changes(versions, changes, revision),
    revision - 1,
  )

  if count < changes.size {
    but_last = changes[..changes.size - 1]
    changes_only_add(versions, but_last, count, revision)
  }
}

pub proof fn revisions_only_add(revisions: [Revision], count: Size) {
  require count <= revisions.size
  decreases revisions.size
  claim grows_into(versions_of(revisions[..count]), versions_of(revisions), count)

  if count < revisions.size {
    but_last = revisions[..revisions.size - 1]
    revisions_only_add(but_last, count)
    changes_only_add(versions_of(but_last), revisions[but_last.size].changes, 0, revisions.size)
  }
}

// What a change made is still there, with the same sources, however much comes after it.
pub proof fn a_change_lasts(revisions: [Revision], at: Size, index: Size) {
  require at < revisions.size, index < revisions[at].changes.size

  spec after =
    after_change(versions_before(revisions, at, index), revisions[at].changes[index], at + 1)
  claim grows_into(after, versions_of(revisions), at)

  changes_only_add(versions_of(revisions[..at]), revisions[at].changes, index + 1, at + 1)
  revisions_only_add(revisions, at + 1)
}

// A deck file with more revisions at its end makes a later copy of the deck.
pub proof fn publishing_makes_a_later_copy(
  earlier: Deck,
  later: Deck,
  name: Text,
  revisions: [Revision],
  count: Size,
) {
  require count <= revisions.size
  require earlier.is_made_of(name, revisions[..count]), later.is_made_of(name, revisions)
  claim is_later_copy(later, earlier)

  revisions_only_add(revisions, count)
}
