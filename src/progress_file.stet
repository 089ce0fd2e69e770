// The saved form of a learner's progress.
import json { Json }
import ./deck { Deck, RevisionNumber }
import ./deck_file { CardId, Line }
import ./progress { Mark, Progress }
import ./refusal { bad_json, refusal }
import ./reviews { Review }
import ./schedule { Memory }
import ./tracing { Standing }

// A study app needs only `revision` and `cards`. A file that has never been updated has no history,
// and so its cards are where the history starts.
data ProgressFile {
  deck: Line,
  revision: RevisionNumber,
  cards: Map<CardId, Memory>,
  history: History?,
}

ProgressFile is Json { is_saved = true }

data History { start: Standing, before_last_update: Mark, reviews: List<Review> }

// `before_last_update` is saved so that an update can be explained even if it was killed just after
// it took effect.
pub data Saved { progress: Progress, before_last_update: Mark }

pub fn encode(deck: Deck, saved: Saved) -> Text {
  progress = saved.progress
  file = ProgressFile {
    deck: deck.name,
    revision: progress.revision,
    cards: progress.standing(deck).cards,
    history: History {
      start: progress.start,
      before_last_update: saved.before_last_update,
      reviews: progress.reviews,
    },
  }

  json.pretty(json.encode(file)) + "\n"
}

pub fn parse(deck: Deck, source: [u8]) -> Saved {
  file = json.decode_saved<ProgressFile>(source) catch e { fail bad_json(source, e) }
  if file.deck != deck.name {
    fail refusal("it's for the deck \"{file.deck}\", not \"{deck.name}\"")
  }

  history = file.history else {
    progress = Progress(deck, Standing { revision: file.revision, cards: file.cards })
    return Saved { before_last_update: progress.mark(), progress }
  }

  progress = replay(deck, history, file.revision)
  if progress.standing(deck).cards != file.cards {
    fail refusal(
      "its cards don't follow from its history, so it or a published revision was edited"
    )
  }

  Saved { progress, before_last_update: history.before_last_update }
}

fn replay(deck: Deck, history: History, revision: RevisionNumber) -> Progress {
  var progress = Progress(deck, history.start)
  progress.move_to(deck, revision)
  for review in history.reviews {
    if not progress.record(deck, review) { fail refusal("it has the review \"{review.id}\" twice") }
  }

  before = history.before_last_update
  if not history.start.revision <= before.revision <= revision
      or before.reviews > history.reviews.size {
    fail refusal("before_last_update is outside its history")
  }

  progress
}
