// What a deck file means, as the table of changes in README.md says. Only claims use this, and it
// shares no code with deck.stet, which is proved to agree with it.
import ./deck { RevisionNumber, Version }
import ./deck_file { CardId, Change, Face, Revision }

pub spec fn is_current(version: Version, card: Str) -> Bool {
  version.face.card == card and version.until is none
}

pub spec fn has_current(versions: [Version], card: Str) -> Bool {
  any version in versions { is_current(version, card) }
}

// The position of the card that has this id now. A change that names any other id is refused.
pub spec fn current(versions: [Version], card: Str) -> Size {
  Size.of(versions.find_where(version => is_current(version, card)) else 0) else 0
}

pub spec fn ended_cards(change: Change) -> [CardId] {
  match change {
    :add(_) => []
    :reword(face) => [face.card]
    :split(split) => [split.card]
    :merge(merge) => merge.cards
    :retire(retire) => [retire.card]
  }
}

pub spec fn made_versions(versions: [Version], change: Change, since: RevisionNumber) -> [Version] {
  match change {
    :add(face) => [Version { face, sources: [], since }]
    :reword(face) => [Version { face, sources: [current(versions, face.card)], since }]
    :split(split) => split.into.map(part => Version {
      face: Face { card: part.card, welsh: part.welsh, english: part.english },
      sources: if part.meaning is :kept { [current(versions, split.card)] } else { [] },
      since,
    })
    :merge(merge) => [
      Version {
        face: merge.into,
        sources: merge.cards.map(card => current(versions, card)),
        since,
      },
    ]
    :retire(_) => []
  }
}

pub spec fn with_ended(
  versions: [Version],
  cards: [CardId],
  revision: RevisionNumber,
) -> [Version] {
  versions.map(version => if version.until is none and cards.has(version.face.card) {
    Version { ..version, until: revision }
  } else {
    version
  })
}

pub spec fn after_change(
  versions: [Version],
  change: Change,
  revision: RevisionNumber,
) -> [Version] {
  with_ended(versions, ended_cards(change), revision) + made_versions(versions, change, revision)
}

pub spec fn after_changes(
  versions: [Version],
  changes: [Change],
  revision: RevisionNumber,
) -> [Version] {
  last = changes.last() else return versions
  after_change(after_changes(versions, changes[..changes.size - 1], revision), last, revision)
}

// Every version that these revisions make, in order.
pub spec fn versions_of(revisions: [Revision]) -> [Version] {
  last = revisions.last() else return []
  after_changes(versions_of(revisions[..revisions.size - 1]), last.changes, revisions.size)
}

// Whether a change ends only cards that are there, once each, and gives each card that it makes an
// id that's then free.
pub spec fn fits(versions: [Version], change: Change, revision: RevisionNumber) -> Bool {
  ended = ended_cards(change)
  made = made_versions(versions, change, revision)
  (every at, card in ended { has_current(versions, card) and not ended[..at].has(card) })
    and every at, version in made {
      (ended.has(version.face.card) or not has_current(versions, version.face.card))
        and every before in 0..at { made[before].face.card != version.face.card }
    }
}

// The versions that there are just before one of a revision's changes.
pub spec fn versions_before(revisions: [Revision], at: Size, index: Size) -> [Version] {
  require at < revisions.size and index <= revisions[at].changes.size

  after_changes(versions_of(revisions[..at]), revisions[at].changes[..index], at + 1)
}

pub spec fn is_valid(revisions: [Revision]) -> Bool {
  every at, written in revisions {
    written.revision == at + 1 and every index, change in written.changes {
      fits(versions_before(revisions, at, index), change, at + 1)
    }
  }
}
