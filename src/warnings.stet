// The warnings of an update that goes through.
import ./deck { Deck }
import ./progress { Progress }
import ./review_log { Entry, LogFile }
import ./reviews { Review }

pub fn log_not_retired(log_name: Str, retired_name: Str) -> Text {
  "{log_name}: it stays where it is, since Linux can't tell whether an app is still writing to {retired_name}"
}

// Whether there's a warning with the log's name and the line of each review that's passed over.
pub spec fn warns_of(warnings: [Text], progress: Progress, name: Text, entries: [Entry]) -> Bool {
  every entry in entries {
    not progress.passed_over.has(entry.review.id) or any warning in warnings {
      warning.starts_with("{name}: line {entry.line_number}: passed over: ")
    }
  }
}

// Warns of the reviews that were cut short, and of those that are passed over.
pub fn about_reviews(
  deck: Deck,
  progress: Progress,
  progress_name: Str,
  logs: [LogFile],
  now: Moment,
) -> List<Text> {
  claim every file in logs { warns_of(result, progress, file.name, file.log.entries) }

  var warnings = logs.flat_map(unfinished_lines)
  warnings.append(passed_over_lines(deck, progress, logs, now))
  if passed_over_in_no_log(deck, progress, logs, now, progress_name) is some(warning) {
    warnings.push(warning)
  }

  warnings
}

fn unfinished_lines(file: LogFile) -> List<Text> {
  file.log.unfinished.map(line => {
    text = line.parts.flat_map(part => with_zeros_counted(part)).join(" ... ")
    "{file.name}: line {line.line_number}: this is unfinished, and wasn't counted: {text}"
  })
}

// A power cut may leave thousands of zeros, which would bury the text beside them.
fn with_zeros_counted(bytes: [u8]) -> List<Text> {
  bytes.chunks_by(byte => byte == 0).map(run => {
    if run[0] == 0 { "({run.size.with_noun("zero byte")})" } else { run.utf8_lossy() }
  })
}

fn passed_over_lines(deck: Deck, progress: Progress, logs: [LogFile], now: Moment) -> List<Text> {
  claim every file in logs { warns_of(result, progress, file.name, file.log.entries) }

  var warnings = List<Text>()
  for files_done, file in logs {
    for done, entry in file.log.entries {
      invariant every earlier in logs[..files_done] {
        warns_of(warnings, progress, earlier.name, earlier.log.entries)
      }

      invariant warns_of(warnings, progress, file.name, file.log.entries[..done])

      if not progress.passed_over.has(entry.review.id) { continue }
      reason = why_passed_over(deck, progress, entry.review, now)
      warnings.push("{file.name}: line {entry.line_number}: passed over: {reason}")
    }
  }

  warnings
}

// The reviews whose logs are gone share one warning, since a wrong clock's may be years ahead.
// Its "keeping" only means that the history still has them.
fn passed_over_in_no_log(
  deck: Deck,
  progress: Progress,
  logs: [LogFile],
  now: Moment,
  progress_name: Str,
) -> Text? {
  var unlogged = copy progress.passed_over
  for file in logs {
    for entry in file.log.entries { unlogged.swap_remove(entry.review.id) }
  }

  last = try progress.reviews.last_where(review => unlogged.has(review.id))
  count = unlogged.size.with_noun("review")
  reason = why_passed_over(deck, progress, last, now)
  "{progress_name}: keeping {count} from earlier logs. The last, \"{last.id}\", is still passed over: {reason}"
}

fn why_passed_over(deck: Deck, progress: Progress, review: Review, now: Moment) -> Text {
  progress.why_not_ready(deck, review, now) else panic("a review that could count was passed over")
}
