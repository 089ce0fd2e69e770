// What the learner is told.
import ./deck { Deck }
import ./deck_file { Face }
import ./progress { Progress }
import ./schedule { Memory }

fn name(face: Face) -> Text { "{face.welsh} ({face.english})" }

data Dated { face: Face, memory: Memory }

// A line for each card, soonest first.
fn date_lines(cards: [Dated]) -> Text {
  var lines = ""
  for card in cards.sorted_by(card => card.memory.due) {
    lines.add("  {card.memory.due}  level {card.memory.level}  {name(card.face)}\n")
  }

  lines
}

// Every card of the learner's revision, with its practice date if it has one.
pub fn practice_dates(deck: Deck, progress: Progress) -> Text {
  standing = progress.standing(deck)
  var dated = List<Dated>(), unlearned = ""
  for version in deck.versions {
    if not version.is_in(progress.revision) { continue }
    if standing.cards.get(version.face.card) is some(memory) {
      dated.push(Dated { face: version.face, memory })
    } else {
      unlearned.add("  unlearned            {name(version.face)}\n")
    }
  }

  "{deck.name}, revision {progress.revision} of {deck.latest()}\n{date_lines(dated)}{unlearned}"
}
