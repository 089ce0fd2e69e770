// Compares plans with a model that fills the days one by one, as README.md words the rule.
import ./review_log { parse_log }
import ./samples { review_at }
import ./schedule { Level }

fn date(text: Str) -> Date { Date.parse(text) else panic("not a date") }

fn cards_of(cards: [(Str, Level, Str)]) -> Map<CardId, Memory> {
  var by_id = Map<CardId, Memory>()
  for (card, level, due) in cards { by_id[card] = Memory { level, due: date(due) } }
  by_id
}

// Each is a card's id and a time.
fn reviews_at(studied: [(Str, Str)]) -> List<Review> {
  log = studied.map(((card, at)) => review_at("r", at, 1, card, "good")).join("")
  parse_log(log).entries.map(entry => entry.review)
}

// The planned dates, in the order that the cards were given.
fn dates(
  cards: [(Str, Level, Str)],
  per_day: PerDay,
  today: Str = "2020-06-01",
  studied: [(Str, Str)] = [],
) -> Text {
  made = plan(cards_of(cards), reviews_at(studied), Limit { per_day, today: date(today) })
  made.planned.values().map(memory => "{memory.due}").join(" ")
}

test "places go by level, then by earned date, then by the bytes of the id" {
  expect dates([("a", 2, "2020-01-01"), ("b", 1, "2020-05-01")], 1) == "2020-06-02 2020-06-01"
  expect dates([("a", 1, "2020-05-01"), ("b", 1, "2020-01-01")], 1) == "2020-06-02 2020-06-01"
  expect dates(["ŵ", "a9", "a10", "Z"].map(card => (card, 1, "2020-01-01")), 1)
    == "2020-06-04 2020-06-03 2020-06-02 2020-06-01"
}

test "a weak card that falls due goes ahead of stronger ones that are waiting" {
  expect dates([("a", 5, "2020-01-01"), ("b", 5, "2020-01-01"), ("c", 1, "2020-06-02")], 1)
    == "2020-06-01 2020-06-03 2020-06-02"
}

test "each card that was studied today takes one of today's places" {
  cards: [(Str, Level, Str)] = [("a", 1, "2020-01-01"), ("b", 1, "2020-01-01")]
  twice = [("x", "2020-06-01T00:10:00+05:00"), ("x", "2020-06-01T23:50:00-05:00")]
  expect dates(cards, 2, studied: twice) == "2020-06-01 2020-06-02"
  expect dates(cards, 2, studied: [("x", "2020-05-31T23:50:00-05:00")]) == "2020-06-01 2020-06-01"
  expect dates(cards, 2, studied: ["x", "y", "z"].map(card => (card, "2020-06-01T09:00:00Z")))
    == "2020-06-02 2020-06-02"
}

test "only a card that was forgotten today needs no place" {
  expect dates([("a", 0, "2020-06-01"), ("b", 0, "2020-06-01"), ("c", 1, "2020-06-01")], 1)
    == "2020-06-01 2020-06-01 2020-06-01"
  expect dates([("a", 0, "2020-05-31"), ("b", 0, "2020-05-31"), ("c", 0, "2020-06-02")], 1)
    == "2020-06-01 2020-06-02 2020-06-03"
}

test "a plan may use the whole calendar, and no more" {
  cards: [(Str, Level, Str)] = [
    ("a", 1, "0000-01-01"),
    ("b", 1, "9999-12-31"),
    ("c", 1, "9999-12-31"),
  ]
  expect dates(cards, 2, "0000-01-01") == "0000-01-01 9999-12-31 9999-12-31"
  expect dates(cards, 1) fails refusal.Refusal { .. }
  expect dates([], 1, "9999-12-31") == ""
}

// These are small, so that cards often tie and days often fill.
type Id = Int where 0 <= it < 20
type LowLevel = Int where 0 <= it <= 3
type Offset = Int where -3 <= it <= 5  // Days from today.
type FewPerDay = Int where 1 <= it <= 4

fn day_at(offset: Int) -> Date {
  date("2020-06-01").plus_days(offset) else panic("not a date")
}

pub fn model_plan(
  earned: Map<CardId, Memory>,
  studied_today: [Text],
  limit: Limit,
) -> Map<CardId, Memory> {
  var planned = earned, day = limit.today
  planned.retain((_, memory) => memory.level == 0 and memory.due == day)
  var places = limit.per_day - Set.of(studied_today).size
  while planned.size < earned.size {
    ready = earned.keys().filter(card => not planned.has(card) and earned[card].due <= day)
    first = ready.min_by(card => (earned[card].level, earned[card].due, card))
    if places > 0 and first is some(card) {
      planned[card] = Memory { level: earned[card].level, due: day }
      places -= 1
    } else {
      day = day.plus_days(1) else panic("the model's dates are early")
      places = limit.per_day
    }
  }

  planned
}

test "a plan agrees with filling the days one by one" (
  cards: List<(Id, LowLevel, Offset)>,
  studied: List<(Id, Offset)>,
  per_day: FewPerDay,
) {
  var earned = Map<CardId, Memory>()
  for (id, level, offset) in cards { earned["c{id}"] = Memory { level, due: day_at(offset) } }
  written = studied.map(((id, offset)) => ("c{id}", "{day_at(offset)}T23:00:00-03:00"))
  reviews = reviews_at(written.map(pair => (pair.0[..], pair.1[..])))
  studied_today = studied.filter(pair => pair.1 == 0).map(pair => "c{pair.0}")
  limit = Limit { per_day, today: day_at(0) }
  expect plan(earned, reviews, limit).planned == model_plan(earned, studied_today, limit)
}
