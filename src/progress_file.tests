import ./deck as decks
import ./review_log { parse_log }
import ./samples { add, deck_json, example_deck, example_progress, retire, review, split }

fn text_of(bytes: [u8]) -> Text { bytes.utf8_lossy() }

fn problem(deck_source: [u8], source: [u8]) -> Text {
  deck = decks.parse(deck_source) catch _ { panic("not a deck") }
  _ = parse(deck, source) catch e { return e.reason }
  "none"
}

// The example's progress, saved at revision 3 after two reviews.
fn updated(limit: Limit? = none) -> Text {
  deck = decks.parse(example_deck)
  var saved = parse(deck, example_progress)
  for entry in parse_log(
    review("r", 1, 1, "de", "good") + review("s", 1, 1, "de", "good")
  ).entries {
    _ = saved.progress.add(deck, entry.review)
  }

  saved.progress.move_to(deck, 3)
  saved.limit = limit
  encode(deck, saved)
}

test "progress reads back as it was saved" {
  deck = decks.parse(example_deck)
  saved = parse(deck, updated())
  expect saved.progress.mark() == Mark { revision: 3, reviews: 2 }
  expect saved.before_last_update == Mark { revision: 1, reviews: 0 }
  expect encode(deck, saved) == updated()
}

test "progress has to fit the deck" {
  source = text_of(example_progress)
  expect problem(example_deck, source.replace("Cymraeg", "Gaeilge"))
    == `it's for the deck "Gaeilge", not "Cymraeg"`
  expect problem(example_deck, source.replace(`"ci"`, `"dwr"`)) == `revision 1 has no card "dwr"`
  expect problem(example_deck, source.replace(`"revision": 1`, `"revision": 4`))
    == "this copy of the deck ends at revision 3, before revision 4"
}

test "a damaged file, or one with a field that saving would lose, is refused" {
  source = text_of(example_progress)
  damaged = each(
    source.first_bytes(60),
    source.replace(`"level": 5`, `"level": 10`),
    source.replace(`"de":`, `"ci":`),
  )

  expect problem(example_deck, damaged).starts_with("line ")
  expect problem(example_deck, source.replace(`"level": 5`, `"level": 5, "streak": 1`))
    .starts_with("cards.ci.streak: isn't known")
}

test "a history that doesn't add up is refused" {
  expect problem(example_deck, updated().replace(`"id": "s"`, `"id": "r"`))
    == `it has the review "r" twice`
  expect problem(example_deck, updated().replace(`"reviews": 0`, `"reviews": 3`))
    == "before_last_update is outside its history"
  expect problem(example_deck, updated().replace("good", "easy")).contains("don't follow")
}

test "a published revision may have its spelling mended, but not its effect" {
  deck = text_of(example_deck)
  expect problem(deck.replace("right-hand side", "the right"), updated()) == "none"
  expect problem(deck.replace(`"new"`, `"kept"`), updated()).contains("don't follow")
}

fn one_a_day() -> Limit {
  Limit { per_day: 1, today: Date { year: 2020, month: 6, day: 1 } }
}

test "a limit reads back, and the cards have their planned dates" {
  deck = decks.parse(example_deck)
  saved = parse(deck, updated(one_a_day()))
  expect saved.limit == one_a_day()
  expect encode(deck, saved) == updated(one_a_day())
  expect "{json.decode<Standing>(updated(one_a_day())).cards["ci"].due}" == "2020-06-05"
}

test "without its limit, the file is as if it never had one" {
  deck = decks.parse(example_deck)
  expect encode(deck, Saved { ..parse(deck, updated(one_a_day())), limit: none }) == updated()
  expect not updated().contains("plan")
}

test "planned cards that were edited by hand are refused" {
  (right, wrong) = each(
    (`"due": "2020-06-05"`, `"due": "2020-06-06"`),
    (`"due": "2020-06-05"`, `"due": "2020-03-20"`),  // That's its earned date.
    (`"per_day": 1`, `"per_day": 2`),
    (`"today": "2020-06-01"`, `"today": "2020-06-02"`),
  )
  expect problem(example_deck, updated(one_a_day()).replace(right, wrong)).contains("don't follow")
}

test "an edit of a published revision is refused even if the plan comes out the same" {
  start = `{"deck": "Cymraeg", "revision": 1, "cards": {`
    + `"a": {"level": 1, "due": "2020-01-01"}, "b": {"level": 1, "due": "2020-02-01"}}}`
  added = "{add("a")},{add("b")}"
  parts: [(Str, Str)] = [("c", "kept"), ("d", "new")]
  deck = decks.parse(deck_json([added, "{split("a", parts)},{retire("b")}"]))
  var saved = parse(deck, start)
  saved.progress.move_to(deck, 2)
  saved.limit = one_a_day()
  edited = deck_json([added, "{split("b", parts)},{retire("a")}"])
  expect saved.plan(decks.parse(edited))?.planned == saved.plan(deck)?.planned
  expect problem(edited, encode(deck, saved)).contains("don't follow")
}

// The same progress, and a review of a revision that the deck doesn't have.
fn with_one_passed_over(limit: Limit? = none) -> Text {
  deck = decks.parse(example_deck)
  var saved = parse(deck, updated(limit))
  line = samples.review_at("t", "2020-06-01T12:00:00Z", 4, "afal", "good")
  _ = saved.progress.add(deck, parse_log(line).entries[0].review, is_passed_over: true)
  encode(deck, saved)
}

test "a review that's passed over reads back, and changes no card or plan" {
  deck = decks.parse(example_deck)
  limit = each(none, some(one_a_day()))
  source = with_one_passed_over(limit)
  expect parse(deck, source).progress.passed_over.keys() == ["t"]
  expect encode(deck, parse(deck, source)) == source
  expect json.decode<Standing>(source) == json.decode<Standing>(updated(limit))
  expect not updated(limit).contains("passed_over")
}

test "what's passed over has to fit the history" {
  source = with_one_passed_over()
  expect problem(example_deck, source.replace(`"id": "t"`, `"id": "u"`))
    == "it has passed over a review that isn't in its history"
  expect problem(example_deck, source.replace(`"passed_over": [`, `"passed_over": ["u",`))
    == "it has passed over a review that isn't in its history"
  expect problem(example_deck, source.replace(`"reviews": 0`, `"reviews": 3`))
    == "before_last_update is outside its history"
}

test "a kept review's card is checked by a deck that has its revision, and by no other" {
  longer = decks.parse(deck_json([add("a"), add("b")]))
  var saved = parse(longer, samples.blank_progress(1))
  _ = saved.progress.add(longer, parse_log(review("r", 1, 2, "b", "good")).entries[0].review)
  source = encode(longer, saved)
  expect problem(deck_json([add("a")]), source) == "none"
  expect problem(deck_json([add("a"), add("c")]), source) == `revision 2 has no card "b"`
  expect problem(deck_json([add("a")]), source.replace("2020", "9999"))
    == "9999-03-01T12:00:00Z leaves no room for a practice date"
}
