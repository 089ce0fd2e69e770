// The log that a study app writes, with one review on each line.
import json { Json }
import time { Timestamp }
import ./deck { RevisionNumber }
import ./deck_file { CardId, Line }
import ./refusal { describe, refusal }
import ./schedule { Grade, StudyDay }

// `revision` is the one that the app was showing, so it says which version of `card` was studied.
pub data Review { id: Line, at: StudyTime, revision: RevisionNumber, card: CardId, grade: Grade }
pub Review is Json

// When a review happened. The instant puts reviews in order, and practice dates count from the
// learner's own day, so neither depends on the time zone of the machine that runs the update.
pub type StudyTime {
  pub readonly instant: Timestamp,
  pub readonly day: StudyDay,
  offset: time.Offset,
}

pub StudyTime is Shown {
  fn text(self) -> Text { @instant.format_with_offset(@offset) }
}

pub StudyTime is FromText {
  misfit = "must be a time such as 2026-09-01T18:30:00+01:00"

  fn read(text: Str) -> StudyTime? {
    (instant, offset) = Timestamp.parse_zoned(text) catch _ { return none }
    day = try StudyDay.of(time.date(instant.moment() + 1m * offset))
    StudyTime { instant, day, offset }
  }
}

pub data Entry { line_number: Int, review: Review }

// `unfinished` is a last line that the app was still writing, or died while writing.
pub data ReviewLog { entries: List<Entry> = [], unfinished: Text? = none }

pub fn parse_log(source: [u8]) -> ReviewLog {
  var log = ReviewLog {}, line_number = 0
  last_line_number = source.count(byte => byte == '\n') + 1
  for line in source.split('\n') {
    line_number += 1
    if line.trim().is_empty() { continue }
    review = json.decode_strict<Review>(line, ignores_unknown_names: true) catch e {
      if line_number == last_line_number and is_cut_short(line) {
        log.unfinished = line.utf8_lossy()
        break
      }

      fail refusal("line {line_number}: {describe(e)}")
    }

    log.entries.push(Entry { line_number, review })
  }

  log
}

// Whether the line is only the start of a JSON value. A whole line with a mistake in it isn't, and
// has to be refused. A power cut may leave zeros in place of the end.
fn is_cut_short(line: [u8]) -> Bool {
  last_byte = line.find_last_where(byte => byte != 0) else return true
  written = line[..last_byte + 1].trim_partial_char().utf8() else return false
  json.find_error(written, false) is not none and json.complete_partial(written) is not none
}
