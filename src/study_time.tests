fn study_time(text: Str) -> StudyTime { StudyTime.read(text) else panic("not a time") }

test "a review belongs to the learner's day, and is ordered by its instant" {
  patagonia = study_time("2026-03-01T23:30:00-03:00")
  wales = study_time("2026-03-02T01:00:00Z")
  expect "{patagonia.day}" == "2026-03-01" and "{wales.day}" == "2026-03-02"
  expect wales.instant < patagonia.instant
}

test "a time reads back as it was saved" {
  at = study_time(
    each(
      "2026-03-01T23:30:00.123456789-03:00",
      "0000-01-01T00:00:00-23:59",
      "9998-12-31T23:59:59+23:59",
      "2016-12-31T23:59:60Z",
      "9998-12-31T23:59:60Z",
      "9999-12-30T23:59:59-23:59",
      "9999-12-31T00:00:00+23:59",
      "9999-12-31T23:59:59.999999999-23:59",
      "9999-12-31T18:59:60-05:00",
      "9999-12-31T23:59:60Z",
    )
  )

  expect study_time("{at}") == at
}

test "a time needs its offset" {
  expect StudyTime.read(
    each("2026-03-01T12:00:00", "2026-03-01", "9999-12-31T12:00:00", "9999-12-31")
  ) is none
}

test "the calendar's last day is like any other" {
  last = study_time("9999-12-31T00:30:00+01:00")
  expect "{last.day}" == "9999-12-31" and last.instant == study_time("9999-12-30T23:30:00Z").instant
}
