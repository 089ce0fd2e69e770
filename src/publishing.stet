// Checks that a deck leaves its published revisions as they were, apart from their wording.
import ./deck_file { CardId, Change, DeckFile, Meaning }
import ./refusal { refusal }
import ./wording { keeps_published }

pub fn check_against(draft: DeckFile, published: DeckFile) {
  claim succeeds == keeps_published(draft, published)

  if draft.deck != published.deck {
    fail refusal(
      "the names differ: the deck is \"{draft.deck}\", but was published as \"{published.deck}\""
    )
  }

  for at, was in published.revisions {
    now = draft.revisions.get(at)
      else fail refusal("revision {at + 1} was published, but is missing")
    if now.changes.map(outline) != was.changes.map(outline) {
      fail refusal("revision {at + 1} was published, so only its wording may be edited")
    }
  }
}

// A change without its wording.
type Outline =
  | add(CardId)
  | reword(CardId)
  | split(CardId, into: List<(CardId, Meaning)>)
  | merge(List<CardId>, into: CardId)
  | retire(CardId)

fn outline(change: Change) -> Outline {
  match change {
    :add(face) => :add(face.card)
    :reword(face) => :reword(face.card)
    :split(split) => :split(split.card, split.into.map(part => (part.card, part.meaning)))
    :merge(merge) => :merge(merge.cards, merge.into.card)
    :retire(retire) => :retire(retire.card)
  }
}
