// The time of a review, and a proof that it reads back as it was written, to the calendar's end.
import time { Date, Timestamp }
import ./calendar { first_second, last_second, seconds_in_day }

// The seconds since 1970, and the nanoseconds. It isn't a Timestamp, since those end with the year
// 9999 in UTC, and west of Greenwich that year has some hours left to run.
type Instant = (Int, Int)

const seconds_in_year = 365 * seconds_in_day

// So the calendar's last day is read and written by way of the same day a year before.
const last_day: Str = "9999-12-31"
const year_before: Str = "9998-12-31"

// When a review happened. The instant puts reviews in order, and practice dates count from the
// learner's own day, so neither depends on the time zone of the machine that runs the update.
pub type StudyTime { pub readonly instant: Instant, pub readonly day: Date, offset: time.Offset }
  // The learner's clock is within the years 0 to 9999, so the time can be written with its offset.
  claim first_second <= @instant.0 + @offset * 60 <= last_second
  claim first_second <= @instant.0 and 0 <= @instant.1 <= 999_999_999

  // The day is the date on that clock.
  claim @day == time.date(Moment.from_seconds(@instant.0 + @offset * 60))

pub fn StudyTime.moment(self) -> Moment {
  claim result.micros() == @instant.0 * 1_000_000 + @instant.1 / 1000

  Moment.from_seconds(@instant.0) + 1us * (@instant.1 / 1000)
}

// Whether it's before the year 9999 in every offset, which leaves room for a practice date.
pub fn StudyTime.leaves_room(self) -> Bool {
  claim if result { @day.year < 9999 }
  claim if @day.year < 9998 { result }

  @instant.0 <= last_second - seconds_in_year - seconds_in_day
}

fn StudyTime.is_on_last_day(self) -> Bool {
  @instant.0 + @offset * 60 > last_second - seconds_in_day
}

// The seconds of the Timestamp that it's written by.
fn StudyTime.stamp_seconds(self) -> Int {
  if @is_on_last_day() { @instant.0 - seconds_in_year } else { @instant.0 }
}

spec fn StudyTime.stamp_text(self) -> List<u8> {
  fraction = time.without_trailing_zeros(zero_padded(@instant.1, 9))
  time.timestamp_text(@stamp_seconds(), fraction, @offset)
}

pub StudyTime is Shown {
  fn text(self) -> Text {
    stamp = Timestamp.from_stand_in((@stamp_seconds(), @instant.1)) else panic("it was read as one")
    written = stamp.format_with_offset(@offset)
    if @is_on_last_day() { last_day + written[year_before.size..] } else { written }
  }
}

pub StudyTime is FromText {
  misfit = "must be a time such as 2026-09-01T18:30:00+01:00"

  spec fn printed(self) -> List<u8> {
    claim is_utf8(result) by {
      time.fraction_digits_give_nanos(@instant.1)
      prove time.has_only_timestamp_bytes(result)
      utf8_ascii(result)
    }

    written = @stamp_text()
    if @is_on_last_day() { last_day.bytes + written[year_before.size..] } else { written }
  }

  fn read(text: Str) -> StudyTime? {
    // Otherwise saving a review could change its day, or make it differ from its own line.
    claim every at: StudyTime {
      if text == at.printed() { result == at }
    } by {
      parses_back(at)
    }

    (stamp, offset) = if text.strip_prefix(last_day) is some(rest) {
      Timestamp.parse_zoned(year_before + rest) catch _ { return none }
    } else {
      Timestamp.parse_zoned(text) catch _ { return none }
    }

    (stamp_seconds, nanoseconds) = stamp.to_parts()
    seconds = stamp_seconds + if text.starts_with(last_day) { seconds_in_year } else { 0 }

    // A leap second is read as the next second, unless the calendar has none.
    local = min(seconds + offset * 60, last_second)
    day = time.date(Moment.from_seconds(local))
    StudyTime { instant: (local - offset * 60, nanoseconds), day, offset }
  }
}

proof fn parses_back(at: StudyTime) {
  claim time.parsed_timestamp(at.stamp_text()) == (at.stamp_seconds(), at.instant.1, at.offset)
  claim if at.is_on_last_day() { at.stamp_text().starts_with(year_before) }
  claim not at.stamp_text().starts_with(last_day)

  fraction = time.without_trailing_zeros(zero_padded(at.instant.1, 9))
  time.fraction_digits_give_nanos(at.instant.1)
  time.timestamp_round_trip(at.stamp_seconds(), fraction, at.offset)
  if at.is_on_last_day() {
    year_before_is_written(at.stamp_seconds(), fraction, at.offset)
  }

  last_day_is_read(at.stamp_text())
}

proof fn year_before_is_written(seconds: Int, fraction: [u8], offset: time.Offset) {
  require 0 <= last_second - seconds_in_year - (seconds + offset * 60) < seconds_in_day
  claim time.timestamp_text(seconds, fraction, offset).starts_with(year_before)

  // Without these the proof is slow.
  date = Date { year: 9998, month: 12, day: 31 }
  time.epoch_day_round_trip(date)
  prove time.date_text(date) == year_before.bytes

  // A time is written with its date first.
  prove time.timestamp_text(seconds, fraction, offset)[..10] == time.date_text(date)
}

proof fn last_day_is_read(text: [u8]) {
  claim if text.starts_with(last_day)
      and time.parsed_timestamp(text) is some((seconds, _, offset)) {
    seconds + offset * 60 > last_second - seconds_in_day
  }
}
