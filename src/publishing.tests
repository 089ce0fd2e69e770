import ./deck
import ./samples { add, deck_json, merge, retire, reword, split }

// Revision 2 has every kind of change.
fn second_changes() -> List<Text> {
  [
    add("g"),
    reword("a"),
    split("b", [("b1", "kept"), ("b2", "new")]),
    merge(["c", "d"], "cd"),
    retire("e"),
  ]
}

fn deck_with(second: [Text], later: [Str] = [""]) -> Text {
  first = ["a", "b", "c", "d", "e", "f"].map(card => add(card)).join(",")
  changes = second.join(",")
  deck_json([first[..], changes[..]] + later)
}

fn problem(draft: Str) -> Text {
  _ = deck.parse(draft)  // So a plain `check` would pass it.
  check_against(deck.decode(draft), deck.decode(deck_with(second_changes()))) catch e {
    return e.reason
  }

  "none"
}

test "wording and notes may differ either way" {
  one = deck_with(second_changes())
  (from, to) = each(
    (`"welsh":"`, `"welsh":"y `),
    (`"english":"`, `"english":"the `),
    (`"changes"`, `"note":"tidied","changes"`),
  )
  check_against(deck.decode(one), deck.decode(one.replace(from, to)))
  check_against(deck.decode(one.replace(from, to)), deck.decode(one))
}

const second_is_edited = "revision 2 was published, so only its wording may be edited"

test "any other edit to a change is refused" {
  (at, edited) = each(
    (0, add("h")),
    (0, reword("f")),
    (1, reword("f")),
    (1, retire("a")),
    (2, split("f", [("b1", "kept"), ("b2", "new")])),
    (2, split("b", [("b1", "kept"), ("b3", "new")])),
    (2, split("b", [("b1", "kept"), ("b2", "kept")])),
    (2, split("b", [("b2", "new"), ("b1", "kept")])),
    (2, split("b", [("b1", "kept"), ("b2", "new"), ("b3", "new")])),
    (3, merge(["c", "f"], "cd")),
    (3, merge(["d", "c"], "cd")),
    (3, merge(["c", "d", "f"], "cd")),
    (3, merge(["c", "d"], "c")),
    (4, retire("f")),
  )
  var changes = second_changes()
  changes[at] = edited
  expect problem(deck_with(changes)) == second_is_edited
}

test "a change can't be added, dropped or moved" {
  changes = second_changes()
  edited = each(changes + [retire("g"), add("g")], copy changes[..4], changes.reversed())
  expect problem(deck_with(edited)) == second_is_edited
  expect problem(deck_with(changes[..4], [changes[4]])) == second_is_edited
}

test "revisions may be added, but even an empty one can't go" {
  expect problem(deck_with(second_changes(), ["", retire("a")])) == "none"
  expect problem(deck_with(second_changes(), [])) == "revision 3 was published, but is missing"
}

test "another name is reported first, and then the first revision that's wrong" {
  draft = deck_with([], [])
  expect problem(draft) == second_is_edited
  expect problem(draft.replace("Cymraeg", "Gaeilge"))
    == `the names differ: the deck is "Gaeilge", but was published as "Cymraeg"`
}
