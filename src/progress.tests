import ./deck as decks
import ./review_log { parse_log }
import ./samples { add, deck_json, retire, review, reword }

// "a" never changes, "b" is reworded in revision 2, and "c" is retired in revision 3.
fn small_deck() -> Deck {
  decks.parse(deck_json(["{add("a")},{add("b")},{add("c")}", reword("b"), retire("c")]))
}

fn starting_at(revision: RevisionNumber) -> Progress {
  Progress(small_deck(), Standing { revision, cards: Map() })
}

// Returns "new", "repeat" or the reason for refusing it.
fn Progress.offer(edit self, line: Str) -> Text {
  is_new = @add(small_deck(), parse_log(line).entries[0].review) catch e { return e.reason }
  if is_new { "new" } else { "repeat" }
}

fn Progress.level(self, card: Str) -> Int? { @standing(small_deck()).cards.get(card)?.level }

test "a review counts once, and its id can't be used for another" {
  var progress = starting_at(1)
  first = review("r", 1, 1, "a", "good")
  expect progress.offer(first) == "new"
  expect progress.offer(first) == "repeat"
  expect progress.offer(first.replace("Z", "+00:00")) == "repeat"
  expect progress.offer(first.replace("12:00:00Z", "13:00:00+01:00")) == "repeat"
  different = each(
    review("r", 2, 1, "a", "good"),
    review("r", 1, 2, "a", "good"),
    review("r", 1, 1, "b", "good"),
    review("r", 1, 1, "a", "easy"),
    first.replace("Z", "+01:00"),
    first.replace("Z", ".000000001Z"),
  )

  expect progress.offer(different) == `a different review already has the id "r"`
  expect progress.level("a") == 1
}

test "a review has to be of a card that its revision had" {
  var progress = starting_at(1)
  expect progress.offer(review("r", 1, 3, "c", "good")) == `revision 3 has no card "c"`
  expect progress.offer(review("r", 1, 0, "a", "good")) == `revision 0 has no card "a"`
  expect progress.reviews.is_empty()
}

test "a review beyond the deck isn't ready, though a longer deck may have left it kept" {
  line = review("r", 1, 4, "a", "good")
  beyond = parse_log(line).entries[0].review
  var progress = starting_at(1)
  expect progress.why_not_ready(small_deck(), beyond, beyond.at.moment())
    == "this copy of the deck ends at revision 3, before revision 4"
  expect progress.offer(line) == "new" and progress.is_kept(beyond)
  expect progress.level("a") is none
}

test "a review from before the start counts only if its card was still the same" {
  var progress = starting_at(2)
  expect progress.offer(review("r", 1, 1, "a", "good")) == "new"
  expect progress.offer(review("s", 1, 1, "b", "good"))
    == `the card "b" changed in revision 2, and the progress has no history from before that`
  expect progress.level("a") == 1
}

test "a review of a later revision is kept until the learner gets there" {
  var progress = starting_at(1)
  expect progress.offer(review("r", 1, 3, "a", "good")) == "new"
  progress.move_to(small_deck(), 2)
  expect progress.level("a") is none
  progress.move_to(small_deck(), 3)
  expect progress.level("a") == 1
}

test "a review that turns up late is carried forward" {
  var progress = starting_at(1)
  progress.move_to(small_deck(), 3)
  expect progress.offer(review("r", 1, 1, "b", "easy")) == "new"
  expect progress.level("b") == 2
}

test "a review that's passed over doesn't count, but keeps its id" {
  var progress = starting_at(1)
  line = review("r", 1, 1, "a", "good")
  expect progress.add(small_deck(), parse_log(line).entries[0].review, is_passed_over: true)
  expect progress.offer(line) == "repeat"
  expect progress.offer(review("r", 2, 1, "a", "good"))
    == `a different review already has the id "r"`
  expect progress.level("a") is none
}

test "a review that's accepted can't be passed over" {
  var progress = starting_at(1)
  expect progress.offer(review("r", 1, 1, "a", "good")) == "new"
  expect not progress.add(small_deck(), progress.reviews[0], is_passed_over: true)
  expect progress.level("a") == 1
}

test "progress can't go back, or past the deck's end" {
  var progress = starting_at(2)
  expect progress.move_to(small_deck(), each(1, 4)) fails _
  expect progress.revision == 2
}

test "whatever the clock says, a review with no room for its practice date is ahead" {
  (at, has_room) = each(("9998-12-30T23:59:59Z", true), ("9999-01-01T00:00:00+23:59", false))
  line = samples.review_at("r", at, 1, "a", "easy")
  late = parse_log(line).entries[0].review
  expect is_ahead(small_deck(), late, late.at.moment() + 48h) == not has_room

  // So only a history that was edited by hand could try to count it.
  var progress = starting_at(1)
  expect progress.offer(line)
    == if has_room { "new" } else { "{at} leaves no room for a practice date" }
  expect progress.level("a") == if has_room { 2 } else { none }
}
