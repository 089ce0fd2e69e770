// The log that a study app writes, with one review on each line.
import json { Json }
import time { Timestamp }
import ./deck { RevisionNumber }
import ./deck_file { CardId, Line }
import ./refusal { describe, refusal }
import ./schedule { Grade, StudyDay }

const byte_order_mark: [u8] = "\u{feff}"

// `revision` is the one that the app was showing, so it says which version of `card` was studied.
pub data Review { id: Line, at: StudyTime, revision: RevisionNumber, card: CardId, grade: Grade }
pub Review is Json

// When a review happened. The instant puts reviews in order, and practice dates count from the
// learner's own day, so neither depends on the time zone of the machine that runs the update.
pub type StudyTime {
  pub readonly instant: Timestamp,
  pub readonly day: StudyDay,
  offset: time.Offset,
}
  // The day is the date on the learner's own clock.
  claim @day == time.date(@instant.moment() + 1m * @offset)

  // That clock is within the years 0 to 9999, so the time can be written with its offset.
  claim -62_167_219_200 <= @instant.to_parts().0 + @offset * 60 <= 253_402_300_799

pub StudyTime is Shown {
  fn text(self) -> Text { @instant.format_with_offset(@offset) }
}

pub StudyTime is FromText {
  misfit = "must be a time such as 2026-09-01T18:30:00+01:00"

  spec fn printed(self) -> List<u8> {
    claim is_utf8(result) by {
      time.fraction_digits_give_nanos(@instant.to_parts().1)
      prove time.has_only_timestamp_bytes(result)
      utf8_ascii(result)
    }

    (seconds, nanoseconds) = @instant.to_parts()
    time.timestamp_text(seconds, time.without_trailing_zeros(zero_padded(nanoseconds, 9)), @offset)
  }

  fn read(text: Str) -> StudyTime? {
    // Otherwise a saved review would differ from its own line in the retired log, and be refused.
    claim every at: StudyTime {
      if text == at.printed() { result == at }
    } by {
      parses_back(at)
    }

    (instant, offset) = Timestamp.parse_zoned(text) catch _ { return none }
    day = try StudyDay.of(time.date(instant.moment() + 1m * offset))
    StudyTime { instant, day, offset }
  }
}

proof fn parses_back(at: StudyTime) {
  claim time.parsed_timestamp(at.printed())
    == (at.instant.to_parts().0, at.instant.to_parts().1, at.offset)

  (seconds, nanoseconds) = at.instant.to_parts()
  time.fraction_digits_give_nanos(nanoseconds)
  time.timestamp_round_trip(
    seconds,
    time.without_trailing_zeros(zero_padded(nanoseconds, 9)),
    at.offset,
  )
}

pub proof fn a_review_reads_back(review: Review) {
  claim json.try_decode<Review>(json.encode(review)) == review
}

pub data Entry { line_number: Int, review: Review }

// `unfinished` is a last line that the app was still writing, or died while writing.
pub data ReviewLog { entries: List<Entry> = [], unfinished: Text? = none }

// Whether the entries are the reviews on these lines, in order, and the other lines are blank.
spec fn are_entries_of(entries: [Entry], lines: [List<u8>]) -> Bool {
  (every at, entry in entries {
    1 <= entry.line_number <= lines.size
      and review_on(lines[entry.line_number - 1]) == entry.review
      and (at == 0 or entries[at - 1].line_number < entry.line_number)
  })
    and every at, line in lines {
      line.trim().is_empty() or any entry in entries { entry.line_number == at + 1 }
    }
}

fn review_on(line: [u8]) -> Review? {
  read_review(line) catch _ { none }
}

fn read_review(line: [u8]) -> Review {
  json.decode_strict<Review>(line, ignores_unknown_names: true)
}

pub fn parse_log(source: [u8]) -> ReviewLog {
  // No line is passed over, except for a last one that's no review, and is reported as unfinished.
  spec lines = without_last_zeros(json.unmarked(source)).parts('\n')
  claim if succeeds {
    are_entries_of(result.entries, lines)
      or (result.unfinished is not none
        and review_on(lines[lines.size - 1]) is none
        and are_entries_of(result.entries, lines[..lines.size - 1]))
  }

  contents = source.strip_prefix(byte_order_mark) else source
  written = without_last_zeros(contents)
  var log = ReviewLog {}, line_number = 0
  if written.size < contents.size { log.unfinished = contents[written.size..].utf8_lossy() }

  last_line_number = written.count(byte => byte == '\n') + 1
  for line in written.split('\n') {
    invariant 0 <= line_number <= lines.size and _rest.remaining() == lines[line_number..]
    invariant are_entries_of(log.entries, lines[..line_number])

    line_number += 1
    if line.trim().is_empty() { continue }
    review = read_review(line) catch e {
      if line_number == last_line_number and is_cut_short(line) {
        log.unfinished = line.utf8_lossy()
        break
      }

      fail refusal("line {line_number}: {describe(e)}")
    }

    log.entries.push(Entry { line_number, review })
  }

  log
}

// A power cut may leave zeros in place of the end of a file.
fn without_last_zeros(contents: [u8]) -> [u8] {
  claim contents.starts_with(result) and every byte in contents[result.size..] { byte == 0 }

  last_byte = contents.find_last_where(byte => byte != 0) else return contents[..0]
  contents[..last_byte + 1]
}

// Whether the line is only the start of a JSON value, or of a byte-order mark. A whole line with a
// mistake in it isn't, and has to be refused.
fn is_cut_short(line: [u8]) -> Bool {
  if byte_order_mark.starts_with(line) { return true }
  text = line.trim_partial_char().utf8() else return false
  json.find_error(text, false) is not none and json.complete_partial(text) is not none
}
