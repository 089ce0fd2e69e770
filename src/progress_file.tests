import ./deck as decks
import ./reviews { parse_log }
import ./samples { example_deck, example_progress, review }

fn text_of(bytes: [u8]) -> Text { bytes.utf8_lossy() }

fn problem(deck_source: [u8], source: [u8]) -> Text {
  deck = decks.parse(deck_source) catch _ { panic("not a deck") }
  _ = parse(deck, source) catch e { return e.reason }
  "none"
}

// The example's progress, saved at revision 3 after two reviews.
fn updated() -> Text {
  deck = decks.parse(example_deck)
  var saved = parse(deck, example_progress)
  for entry in parse_log(
    review("r", 1, 1, "de", "good") + review("s", 1, 1, "de", "good")
  ).entries {
    _ = saved.progress.record(deck, entry.review)
  }

  saved.progress.move_to(deck, 3)
  encode(deck, saved)
}

test "progress reads back as it was saved" {
  deck = decks.parse(example_deck)
  saved = parse(deck, updated())
  expect saved.progress.mark() == Mark { revision: 3, reviews: 2 }
  expect saved.before_last_update == Mark { revision: 1, reviews: 0 }
  expect encode(deck, saved) == updated()
}

test "progress has to fit the deck" {
  source = text_of(example_progress)
  expect problem(example_deck, source.replace("Cymraeg", "Gaeilge"))
    == `it's for the deck "Gaeilge", not "Cymraeg"`
  expect problem(example_deck, source.replace(`"ci"`, `"dwr"`)) == `revision 1 has no card "dwr"`
  expect problem(example_deck, source.replace(`"revision": 1`, `"revision": 4`))
    == "this copy of the deck ends at revision 3, before revision 4"
}

test "a damaged file, or one with a field that saving would lose, is refused" {
  source = text_of(example_progress)
  damaged = each(
    source.first_bytes(60),
    source.replace(`"level": 5`, `"level": 10`),
    source.replace(`"de":`, `"ci":`),
  )

  expect problem(example_deck, damaged).starts_with("line ")
  expect problem(example_deck, source.replace(`"level": 5`, `"level": 5, "streak": 1`))
    .starts_with("cards.ci.streak: isn't known")
}

test "a history that doesn't add up is refused" {
  expect problem(example_deck, updated().replace(`"id": "s"`, `"id": "r"`))
    == `it has the review "r" twice`
  expect problem(example_deck, updated().replace(`"reviews": 0`, `"reviews": 3`))
    == "before_last_update is outside its history"
  expect problem(example_deck, updated().replace("good", "easy")).contains("don't follow")
}

test "a published revision may have its spelling mended, but not its effect" {
  deck = text_of(example_deck)
  expect problem(deck.replace("right-hand side", "the right"), updated()) == "none"
  expect problem(deck.replace(`"new"`, `"kept"`), updated()).contains("don't follow")
}
