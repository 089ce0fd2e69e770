// The deck as volunteers write it: a list of revisions, each a list of changes.
import json { Json }

// Text that's printed for the learner, so it can't hold anything that a terminal would act on.
pub type Line = Text where is_line(it), "must be one line of plain text, and not blank"
pub type CardId = Line

fn is_line(text: Str) -> Bool {
  not text.is_blank() and not text.char_list().any(char => char.is_unsafe_to_print())
}

pub data DeckFile { deck: Line, revisions: List<Revision> }
pub DeckFile is Json

pub data Revision { revision: Int, note: Line?, changes: List<Change> }

pub type Change = add(Face) | reword(Face) | split(Split) | merge(Merge) | retire(Retire)
pub Change is Json { tag = :member("type") }

pub data Face { card: CardId, welsh: Line, english: Line }
pub data Split { card: CardId, into: List<Part> } where into.size >= 2, "needs two parts or more"
pub data Merge { cards: List<CardId>, into: Face } where cards.size >= 2, "needs two cards or more"
pub data Retire { card: CardId }

pub data Part { card: CardId, welsh: Line, english: Line, meaning: Meaning }

// Whether the card that's being split already taught this part's meaning.
pub type Meaning = kept | new

pub fn Part.face(self) -> Face { Face { card: @card, welsh: @welsh, english: @english } }
