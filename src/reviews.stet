// The log that a study app writes, with one review on each line unless the app crashed.
import json { Json }
import time { Date, Timestamp }
import ./deck_file { CardId, Line }
import ./json_prefix { read_object, spaces }
import ./refusal { describe, refusal }
import ./schedule { Grade }

const byte_order_mark: [u8] = "\u{feff}"

// It may be far beyond any that a deck could have.
pub type ShownRevision = Int where it >= 0

// `revision` is the one that the app was showing, so it says which version of `card` was studied.
pub data Review { id: Line, at: StudyTime, revision: ShownRevision, card: CardId, grade: Grade }
pub Review is Json

pub fn Review.is_same_but_for_time(self, other: Review) -> Bool {
  @id == other.id and @revision == other.revision and @card == other.card and @grade == other.grade
}

// Whether one is a repeat of the other. A sync may have written its time in another offset.
pub fn Review.is_same_as(self, other: Review) -> Bool {
  @is_same_but_for_time(other) and @at.instant == other.at.instant
}

pub spec fn includes(reviews: [Review], review: Review) -> Bool {
  any other in reviews { other.is_same_as(review) }
}

const field_names: List<Text> = ["id", "at", "revision", "card", "grade"]

// The seconds since 1970, and the nanoseconds. It isn't a Timestamp, since those end with the year
// 9999 in UTC, and west of Greenwich that year has some hours left to run.
type Instant = (Int, Int)

const last_second = 253_402_300_799  // 9999-12-31T23:59:59
const seconds_in_day = 86_400
const seconds_in_year = 365 * seconds_in_day

// So the calendar's last day is read and written by way of the same day a year before.
const last_day: Str = "9999-12-31"
const year_before: Str = "9998-12-31"

// When a review happened. The instant puts reviews in order, and practice dates count from the
// learner's own day, so neither depends on the time zone of the machine that runs the update.
pub type StudyTime { pub readonly instant: Instant, pub readonly day: Date, offset: time.Offset }
  // The learner's clock is within the years 0 to 9999, so the time can be written with its offset.
  claim -62_167_219_200 <= @instant.0 + @offset * 60 <= last_second
  claim -62_167_219_200 <= @instant.0 and 0 <= @instant.1 <= 999_999_999

  // The day is the date on that clock.
  claim @day == time.date(Moment.from_seconds(@instant.0 + @offset * 60))

pub fn StudyTime.moment(self) -> Moment {
  claim result.micros() == @instant.0 * 1_000_000 + @instant.1 / 1000

  Moment.from_seconds(@instant.0) + 1us * (@instant.1 / 1000)
}

// Whether it's before the year 9999 in every offset, which leaves room for a practice date.
pub fn StudyTime.leaves_room(self) -> Bool {
  claim if result { @day.year < 9999 }
  claim if @day.year < 9998 { result }

  @instant.0 <= last_second - seconds_in_year - seconds_in_day
}

fn StudyTime.is_on_last_day(self) -> Bool {
  @instant.0 + @offset * 60 > last_second - seconds_in_day
}

// The seconds of the Timestamp that it's written by.
fn StudyTime.stamp_seconds(self) -> Int {
  if @is_on_last_day() { @instant.0 - seconds_in_year } else { @instant.0 }
}

spec fn StudyTime.stamp_text(self) -> List<u8> {
  fraction = time.without_trailing_zeros(zero_padded(@instant.1, 9))
  time.timestamp_text(@stamp_seconds(), fraction, @offset)
}

pub StudyTime is Shown {
  fn text(self) -> Text {
    stamp = Timestamp.from_stand_in((@stamp_seconds(), @instant.1)) else panic("it was read as one")
    written = stamp.format_with_offset(@offset)
    if @is_on_last_day() { last_day + written[year_before.size..] } else { written }
  }
}

pub StudyTime is FromText {
  misfit = "must be a time such as 2026-09-01T18:30:00+01:00"

  spec fn printed(self) -> List<u8> {
    claim is_utf8(result) by {
      time.fraction_digits_give_nanos(@instant.1)
      prove time.has_only_timestamp_bytes(result)
      utf8_ascii(result)
    }

    written = @stamp_text()
    if @is_on_last_day() { last_day.bytes + written[year_before.size..] } else { written }
  }

  fn read(text: Str) -> StudyTime? {
    // Otherwise saving a review could change its day, or make it differ from its own line.
    claim every at: StudyTime {
      if text == at.printed() { result == at }
    } by {
      parses_back(at)
    }

    (stamp, offset) = if text.strip_prefix(last_day) is some(rest) {
      Timestamp.parse_zoned(year_before + rest) catch _ { return none }
    } else {
      Timestamp.parse_zoned(text) catch _ { return none }
    }

    (stamp_seconds, nanoseconds) = stamp.to_parts()
    seconds = stamp_seconds + if text.starts_with(last_day) { seconds_in_year } else { 0 }

    // A leap second is read as the next second, unless the calendar has none.
    local = min(seconds + offset * 60, last_second)
    day = time.date(Moment.from_seconds(local))
    StudyTime { instant: (local - offset * 60, nanoseconds), day, offset }
  }
}

proof fn parses_back(at: StudyTime) {
  claim time.parsed_timestamp(at.stamp_text()) == (at.stamp_seconds(), at.instant.1, at.offset)
  claim if at.is_on_last_day() { at.stamp_text().starts_with(year_before) }
  claim not at.stamp_text().starts_with(last_day)

  fraction = time.without_trailing_zeros(zero_padded(at.instant.1, 9))
  time.fraction_digits_give_nanos(at.instant.1)
  time.timestamp_round_trip(at.stamp_seconds(), fraction, at.offset)
  if at.is_on_last_day() {
    year_before_is_written(at.stamp_seconds(), fraction, at.offset)
  }

  last_day_is_read(at.stamp_text())
}

proof fn year_before_is_written(seconds: Int, fraction: [u8], offset: time.Offset) {
  require 0 <= last_second - seconds_in_year - (seconds + offset * 60) < seconds_in_day
  claim time.timestamp_text(seconds, fraction, offset).starts_with(year_before)

  // Without these the proof is slow.
  date = Date { year: 9998, month: 12, day: 31 }
  time.epoch_day_round_trip(date)
  prove time.date_text(date) == year_before.bytes
  prove time.timestamp_text(seconds, fraction, offset)[..10] == time.date_text(date)
}

proof fn last_day_is_read(text: [u8]) {
  claim if text.starts_with(last_day)
      and time.parsed_timestamp(text) is some((seconds, _, offset)) {
    seconds + offset * 60 > last_second - seconds_in_day
  }
}

pub proof fn a_review_reads_back(review: Review) {
  claim json.try_decode<Review>(json.encode(review)) == review
}

pub data Entry { line_number: Int, review: Review }

// The parts of a line that don't count: reviews that were cut short, and a power cut's zeros.
pub data Unfinished { line_number: Int, parts: List<List<u8>> }

pub data ReviewLog { entries: List<Entry> = [], unfinished: List<Unfinished> = [] }

// What one line holds.
data Reading { reviews: List<Review> = [], unfinished: List<List<u8>> = [] }

// Whether every byte of the line is in one of these reviews, is reported as unfinished, or is a
// space. A line that's just a review has to be read as that.
spec fn is_reading_of(line: [u8], reviews: [Review], unfinished: [List<u8>]) -> Bool {
  if line.trim().is_empty() { return reviews.is_empty() and unfinished.is_empty() }
  if review_on(line) is some(review) { return reviews == [review] and unfinished.is_empty() }
  any parts: List<List<u8>> {
    parts.flat_map(part => part) == line
      and reviews == parts.filter_map(review_on)
      and unfinished == parts.filter(is_unfinished)
  }
}

// Whether the log has what each of these lines holds, in order and under that line's number.
spec fn is_log_of(log: ReviewLog, lines: [List<u8>]) -> Bool {
  log.is_numbered_to(lines.size) and every at, line in lines {
    is_reading_of(line, log.reviews_at(at + 1), log.unfinished_at(at + 1))
  }
}

spec fn ReviewLog.is_numbered_to(self, last: Int) -> Bool {
  (every at, entry in @entries {
    1 <= entry.line_number <= last
      and (at == 0 or @entries[at - 1].line_number <= entry.line_number)
  }) and every line in @unfinished { 1 <= line.line_number <= last }
}

spec fn ReviewLog.reviews_at(self, line_number: Int) -> [Review] {
  @entries.filter(entry => entry.line_number == line_number).map(entry => entry.review)
}

spec fn ReviewLog.unfinished_at(self, line_number: Int) -> [List<u8>] {
  @unfinished.filter(line => line.line_number == line_number).flat_map(line => line.parts)
}

fn review_on(line: [u8]) -> Review? {
  read_review(line) catch _ { none }
}

fn read_review(line: [u8]) -> Review {
  json.decode_strict<Review>(line, ignores_unknown_names: true)
}

pub fn parse_log(source: [u8]) -> ReviewLog {
  spec lines = json.unmarked(source).parts('\n')
  claim if succeeds { is_log_of(result, lines) }

  contents = source.strip_prefix(byte_order_mark) else source
  var log = ReviewLog {}, line_number = 0
  for line in contents.split('\n') {
    invariant 0 <= line_number <= lines.size and _rest.remaining() == lines[line_number..]

    line_number += 1
    reading = read_line(line) catch e { fail refusal("line {line_number}: {describe(e)}") }
    log.add(line_number, reading)
  }

  log
}

fn ReviewLog.add(edit self, line_number: Int, reading: Reading) {
  proved require @is_numbered_to(line_number - 1), line_number >= 1
  claim @is_numbered_to(line_number)
  claim @reviews_at(line_number) == reading.reviews
  claim @unfinished_at(line_number) == reading.unfinished
  claim every earlier in 1..line_number {
    @reviews_at(earlier) == (old self).reviews_at(earlier)
      and @unfinished_at(earlier) == (old self).unfinished_at(earlier)
  }

  @entries.append(reading.reviews.map(review => Entry { line_number, review }))
  if not reading.unfinished.is_empty() {
    @unfinished.push(Unfinished { line_number, parts: reading.unfinished })
  }
}

fn read_line(line: [u8]) -> Reading {
  claim if succeeds { is_reading_of(line, result.reviews, result.unfinished) }

  if line.trim().is_empty() { return Reading {} }
  review = read_review(line) catch e {
    if is_whole_json(line) { fail e }
    parts = split_at_reviews(line) else fail e
    return Reading { reviews: parts.filter_map(review_on), unfinished: parts.filter(is_unfinished) }
  }

  Reading { reviews: [review] }
}

fn is_whole_json(line: [u8]) -> Bool {
  options = json.Options { allow_duplicates: true, keep_deeper_raw: true }
  _ = json.parse_with(line, options) catch _ { return false }
  true
}

fn is_unfinished(part: [u8]) -> Bool { not part.trim().is_empty() and review_on(part) is none }

// Splits a line into its whole reviews and what's between them. Returns none unless all of that is
// zeros, spaces and starts of reviews, or fails if the damage is a whole object that's no review.
//
// A cut review can seem to go on into the next one, so each brace is tried as a new start.
fn split_at_reviews(line: [u8]) -> List<List<u8>>? {
  claim if succeeds and result is some(parts) { parts.flat_map(part => part) == line }

  var parts = List<List<u8>>(), part_start = 0, at = 0
  var cut_end = 0                      // The furthest that a review which has started could go on.
  var tried = Set<Int>()               // Trying a nested object again would take quadratic time.
  var starts_by_end = Map<Int, Int>()  // The whole objects that weren't taken as reviews.
  var before_last: (Int, Int)? = none  // `part_start` and `at` when the last review was found.
  while at < line.size {
    invariant 0 <= part_start <= line.size and parts.flat_map(part => part) == line[..part_start]
    invariant if before_last is some((start, _)) {
      0 <= start <= line.size
        and parts.size >= 2
        and parts[..parts.size - 2].flat_map(part => part) == line[..start]
    }

    if line[at] == '{' and not tried.has(at) {
      prefix = read_object(line, at, field_names)
      tried.extend(prefix.objects)
      if prefix.last_object is some(brace) and review_on(line[brace..prefix.end]) is not none {
        before = line[part_start..brace]
        start = part_start + (before.strip_suffix(byte_order_mark) else before).size
        parts.push(copy line[part_start..start])
        parts.push(copy line[start..prefix.end])
        before_last = (part_start, at)
        part_start = prefix.end
        at = prefix.end
        continue
      }

      if prefix.is_whole { starts_by_end[prefix.end] = at }
      cut_end = max(cut_end, if prefix.is_whole { prefix.end - 1 } else { prefix.end })
    }

    cut_end = max(cut_end, at + byte_order_mark.common_prefix(line[at..]).size)
    if at < cut_end or line[at] == 0 or spaces.has(line[at]) {
      at += 1
    } else if before_last.take() is some(earlier) {
      // The last review may only have seemed whole, if its closing brace is in the next one's first
      // name. So take it back, and try the braces in its strings.
      parts.truncate(parts.size - 2)
      cut_end = at
      part_start = earlier.0
      at = earlier.1
    } else {
      if starts_by_end.get(at + 1) is some(start) { _ = read_review(line[start..at + 1]) }
      return none
    }
  }

  parts.push(copy line[part_start..])
  parts
}
