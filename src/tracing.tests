import time
import ./deck as decks
import ./review_log { parse_log }
import ./samples { add, deck_json, merge, retire, review, reword, split }

// Describes each studied card after the last revision, for a learner who had "a" at level 5.
fn outcome(revisions: [Str], log: [Str]) -> Text {
  deck = decks.parse(deck_json(revisions))
  due = time.Date.parse("2020-04-01") else panic("not a date")
  start = Standing { revision: 1, cards: Map.of_pairs([("a", Memory { level: 5, due })]) }
  reviews = parse_log(log.join("")).entries.map(entry => entry.review)
  standing = standing_at(deck, start, reviews, deck.latest())
  standing.cards.map((card, memory) => "{card} {memory.level} {memory.due}").join(", ")
}

test "a split passes progress to the meanings that were on the card, and not to a new one" {
  parts = split("a", [("a", "new"), ("b", "kept"), ("c", "kept")])
  expect outcome([add("a"), parts], []) == "b 5 2020-04-01, c 5 2020-04-01"
}

test "a review from before a split counts for both parts, and one from after it for one" {
  revisions: [Str] = [add("a"), split("a", [("a", "kept"), ("b", "kept")])]
  expect outcome(revisions, [review("r", 1, 1, "a", "again")]) == "a 0 2020-03-01, b 0 2020-03-01"
  expect outcome(revisions, [review("r", 1, 2, "a", "again")]) == "a 0 2020-03-01, b 5 2020-04-01"
}

test "a review from before a merge only helps its own source" {
  revisions: [Str] = ["{add("a")},{add("b")}", merge(["a", "b"], "a")]
  expect outcome(revisions, [review("r", 1, 1, "a", "easy")]) == ""
  expect outcome(revisions, [review("r", 1, 1, "b", "easy")]) == "a 2 2020-03-04"
}

test "a reworded card keeps its progress, and an id that's used again doesn't" {
  expect outcome([add("a"), reword("a")], []) == "a 5 2020-04-01"
  expect outcome([add("a"), retire("a"), add("a")], [review("r", 1, 1, "a", "good")]) == ""
}

test "reviews of an unchanged card count in the order of time, whatever their revisions" {
  log: [Str] = [review("late", 9, 1, "a", "again"), review("early", 2, 2, "a", "easy")]
  expect outcome([add("a"), add("b")], log) == "a 0 2020-03-09"
}

test "reviews at the same instant count in the order of the log" {
  log: [Str] = [review("z", 1, 1, "a", "again"), review("y", 1, 1, "a", "good")]
  expect outcome([add("a")], log) == "a 1 2020-03-02"
}
