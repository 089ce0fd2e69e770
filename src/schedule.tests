fn date(text: Str) -> Date { Date.parse(text) else panic("not a date") }
fn memory(level: Level, due: Str) -> Memory { Memory { level, due: date(due) } }

test "good answers climb through every wait, and stop at the top" {
  var progress: Memory? = none, waits = List<Int>()
  for _ in 0..10 {
    next = answered(progress, :good, date("2026-01-01"))
    waits.push(time.days_between(date("2026-01-01"), next.due))
    progress = next
  }

  expect waits == [1, 3, 7, 14, 30, 60, 120, 240, 365, 365]
}

test "each grade moves the level its own way" {
  day = date("2026-03-01")
  known = memory(3, "2026-02-01")
  expect answered(known, :again, day) == memory(0, "2026-03-01")
  expect answered(known, :hard, day) == memory(3, "2026-03-08")
  expect answered(known, :good, day) == memory(4, "2026-03-15")
  expect answered(known, :easy, day) == memory(5, "2026-03-31")
  expect answered(none, :hard, day) == memory(0, "2026-03-01")
  expect answered(none, :easy, day) == memory(2, "2026-03-04")
}

test "the longest wait fits after the last study day" {
  expect answered(memory(8, "2026-02-01"), :easy, date("9998-12-31")) == memory(9, "9999-12-31")
}

test "a merge takes the lowest level and the earliest date, even from different sources" {
  shaky = memory(1, "2026-03-10")
  overdue = memory(5, "2026-01-01")
  expect weakest([shaky, overdue]) == memory(1, "2026-01-01")
  expect weakest([overdue, shaky]) == memory(1, "2026-01-01")
  expect weakest([shaky]) == shaky
}

test "an unlearned source, or none at all, makes an unlearned card" {
  expect weakest([memory(9, "2026-03-10"), none]) is none
  expect weakest([]) is none
}
