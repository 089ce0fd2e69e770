import ./samples { add, deck_json, example_deck, merge, retire, reword, split }

fn problem(source: [u8]) -> Text {
  _ = parse(source) catch e { return e.reason }
  "none"
}

fn Deck.source_ids(self, card: Str, revision: RevisionNumber) -> List<Text> {
  at = @find(card, revision) else panic("no such card")
  @versions[at].sources.map(source => "{@versions[source].face.card}")
}

test "each card knows which cards it came from" {
  deck = parse(example_deck)
  expect deck.source_ids("de-south", 2) == ["de"]
  expect deck.source_ids("ysgol", 2) == ["ysgol"]
  expect deck.source_ids("ysgol-ladder", 2).is_empty()
  expect deck.source_ids("llaeth", 2).is_empty()
  expect deck.source_ids("llaeth", 3) == ["llaeth", "llefrith"]
  expect deck.source_ids("de-right", 3) == ["de-right"]
}

test "an id names the version that had it in that revision" {
  deck = parse(deck_json([add("a"), "", reword("a"), retire("a"), add("a")]))
  expect [0, 1, 2, 3, 4, 5].map(revision => deck.find("a", revision)) == [none, 0, 0, 1, none, 2]
  expect deck.source_ids("a", 5).is_empty()
}

test "a change can use a card that its own revision made" {
  changes = [split("a", [("b", "kept"), ("c", "kept")]), merge(["c", "d"], "e")].join(",")
  deck = parse(deck_json(["{add("a")},{add("d")}", changes]))
  expect deck.source_ids("e", 2) == ["c", "d"]
  expect deck.find("c", 1) is none and deck.find("c", 2) is none
  expect deck.card_count(2) == 2
}

test "a change has to fit the cards that are there" {
  first = "{add("a")},{add("b")},{add("c")}"
  missing = each(retire("x"), reword("x"), merge(["a", "x"], "a"))
  expect problem(deck_json([first, missing])) == `revision 2, change 1: there's no card "x" by then`
  expect problem(deck_json([first, merge(["a", "a"], "a")]))
    == `revision 2, change 1: there's no card "a" by then`

  taken = each(add("c"), merge(["a", "b"], "c"), split("a", [("a", "kept"), ("c", "new")]))
  expect problem(deck_json([first, taken])) == `revision 2, change 1: there's already a card "c"`
}

test "a missing revision is noticed" {
  expect problem(deck_json(["", ""]).replace(`"revision":2`, `"revision":3`))
    == "expected revision 2, but found revision 3"
}

test "a malformed change is refused" {
  change = each(
    merge(["a"], "b"),
    split("a", [("b", "kept")]),
    split("a", [("b", "kept"), ("c", "kept")]).replace(`,"meaning":"kept"`, ""),
    add(" "),
    add(`\u001b[2J`),
    add("b").replace("english", "saesneg"),
  )

  expect problem(deck_json([add("a"), "\n{change}"])).starts_with("line 2: ")
}
