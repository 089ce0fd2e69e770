// Every version of every card that a deck has had, and which versions each one came from.
import json
import ./changes {
  after_change, current, fits, has_current, is_valid, made_versions, versions_before, versions_of,
  with_ended,
}
import ./deck_file { CardId, Change, DeckFile, Face, Line }
import ./refusal { bad_json, refusal }

// Revisions count from 1. At 0 the deck is empty, and that's where a new learner starts.
pub type RevisionNumber = Size

// One version of a card. Any change to the card ends it, even if its id goes on.
pub data Version {
  face: Face,
  sources: List<Size>,  // The versions whose progress it takes. A new meaning has none.
  since: RevisionNumber,
  until: RevisionNumber? = none,
}

pub fn Version.is_in(self, revision: RevisionNumber) -> Bool {
  // It's in the revision that made it, and not in the one that ended it. Other claims rest on this.
  claim result == (@since <= revision < (@until else Int.max_value()))

  @since <= revision and not (@until is some(end) and end <= revision)
}

// What one change did, by positions in the deck's versions.
pub type Step =
  | added(Size)
  | reworded(Size, Size)
  | split(Size, List<Size>)
  | merged(List<Size>, Size)
  | retired(Size)

pub data Revision { number: RevisionNumber, note: Line?, steps: List<Step> }

pub type Deck {
  pub readonly name: Line,
  pub readonly revisions: List<Revision> = [],
  pub readonly versions: List<Version> = [],
  versions_by_id: Map<Text, List<Size>> = Map(),
}
  // A version comes after its sources, so one pass in order can follow a learner through them all.
  claim every at, version in @versions {
    every source in version.sources { source < at }
  }
  claim every card, positions in @versions_by_id {
    every at in positions { at < @versions.size and @versions[at].face.card == card }
  }

  // Every version is listed under its id, and in order, which `find` relies on.
  claim every at, version in @versions {
    @versions_by_id.get(version.face.card) is some(positions) and positions.has(at)
  }
  claim every _, positions in @versions_by_id {
    every j in 0..positions.size {
      every i in 0..j { positions[i] < positions[j] }
    }
  }

  // Versions are in the order that they began, and two with the same id never overlap.
  claim every at, later in @versions {
    every before in 0..at { is_before(@versions[before], later) }
  }

  // Nothing is dated after the revision that's being read.
  claim every version in @versions { is_by(version, @revisions.size + 1) }

spec fn is_before(earlier: Version, later: Version) -> Bool {
  earlier.since <= later.since
    and (earlier.face.card != later.face.card
      or (earlier.until is some(end) and end <= later.since))
}

spec fn is_by(version: Version, revision: Int) -> Bool {
  version.since <= revision and not (version.until is some(end) and end > revision)
}

pub fn Deck.latest(self) -> RevisionNumber { @revisions.size }

pub fn Deck.card_count(self, revision: RevisionNumber) -> Int {
  @versions.count(version => version.is_in(revision))
}

// Returns the position of the version that had this id in this revision.
pub fn Deck.find(self, card: Str, revision: RevisionNumber) -> Size? {
  claim if result is some(at) {
    at < @versions.size and @versions[at].face.card == card and @versions[at].is_in(revision)
  }

  // It finds every card that the revision has, so a revision has one version of each at most.
  claim every at, version in @versions {
    if version.face.card == card and version.is_in(revision) { result == at }
  }

  candidates = try @versions_by_id.get(card)
  begun = candidates.partition_point(at => @versions[at].since <= revision)
  at = try candidates[..begun].last()
  if @versions[at].is_in(revision) { at } else { none }
}

pub spec fn Deck.is_made_of(self, name: Str, revisions: [deck_file.Revision]) -> Bool {
  @name == name and @revisions.size == revisions.size and @versions == versions_of(revisions)
}

pub fn parse(source: [u8]) -> Deck {
  claim if json.decode_strict<DeckFile>(source) returns file {
    succeeds == is_valid(file.revisions) and (fails or result.is_made_of(file.deck, file.revisions))
  }

  build(decode(source))
}

pub fn decode(source: [u8]) -> DeckFile {
  json.decode_strict<DeckFile>(source) catch e { fail bad_json(source, e) }
}

pub fn build(file: DeckFile) -> Deck {
  claim succeeds == is_valid(file.revisions)
  claim if succeeds { result.is_made_of(file.deck, file.revisions) }

  var deck = Deck { name: file.deck }
  for done, written in file.revisions {
    invariant deck.name == file.deck and deck.latest() == done
    invariant deck.versions == versions_of(file.revisions[..done])

    number = deck.latest() + 1
    if written.revision != number {
      fail refusal("expected revision {number}, but found revision {written.revision}")
    }

    var steps = List<Step>()
    for index, change in written.changes {
      // Each change sees the cards that those before it left.
      invariant deck.versions == versions_before(file.revisions, done, index)

      step = deck.apply(change, number) catch e {
        fail refusal("revision {number}, change {index + 1}: {e.reason}")
      }

      steps.push(step)
    }

    deck.revisions.push(Revision { number, note: written.note, steps })
  }

  deck
}

// A change ends its cards before it makes any, so what it makes may reuse their ids.
fn Deck.apply(edit self, change: Change, revision: RevisionNumber) -> Step {
  proved require revision == @revisions.size + 1
  claim identical(@revisions, old @revisions) and @name == old @name
  claim succeeds == fits(old @versions, change, revision)
  claim if succeeds { @versions == after_change(old @versions, change, revision) }

  match change {
    :add(face) => :added(@make(face, [], revision))
    :reword(face) => {
      source = @end(face.card, revision)
      :reworded(source, @make(face, [source], revision))
    }
    :split(split) => {
      source = @end(split.card, revision)
      var parts = List<Size>()
      for done, part in split.into {
        invariant @versions
          == with_ended(old @versions, [split.card], revision)
            + made_versions(old @versions, change, revision)[..done]

        sources: List<Size> = match part.meaning {
          :kept => [source]
          :new => []
        }

        parts.push(@make(part.face(), sources, revision))
      }

      :split(source, parts)
    }
    :merge(merge) => {
      var sources = List<Size>()
      for done, card in merge.cards {
        invariant @versions == with_ended(old @versions, merge.cards[..done], revision)
        invariant sources == merge.cards[..done].map(each => current(old @versions, each))
        invariant every at in 0..done {
          has_current(old @versions, merge.cards[at]) and not merge.cards[..at].has(merge.cards[at])
        }

        sources.push(@end(card, revision))
      }

      :merged(sources, @make(merge.into, sources, revision))
    }
    :retire(retire) => :retired(@end(retire.card, revision))
  }
}

fn Deck.end(edit self, card: CardId, revision: RevisionNumber) -> Size {
  proved require revision == @revisions.size + 1
  claim @versions.size == old @versions.size
  claim if succeeds {
    result < @versions.size and @versions[result].face.card == card
  }

  claim succeeds == has_current(old @versions, card)
  claim if succeeds {
    result == current(old @versions, card)
      and @versions == with_ended(old @versions, [card], revision)
  }

  at = @find(card, revision) else fail refusal("there's no card \"{card}\" by then")
  @versions[at].until = revision
  at
}

fn Deck.make(edit self, face: Face, sources: [Size], revision: RevisionNumber) -> Size {
  proved require revision == @revisions.size + 1
  proved require every source in sources { source < @versions.size }
  claim succeeds == not has_current(old @versions, face.card)
  claim if succeeds {
    result == old @versions.size
      and @versions == old @versions + [Version { face, sources: copy sources, since: revision }]
  }

  if @find(face.card, revision) is not none {
    fail refusal("there's already a card \"{face.card}\"")
  }

  at = @versions.size
  @versions.push(Version { face, sources: copy sources, since: revision })
  @versions_by_id.get_or_insert(face.card, []).push(at)
  at
}
