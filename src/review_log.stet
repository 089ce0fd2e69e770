// Reads the log that a study app writes, with one review on each line unless the app crashed.
import json
import ./json_prefix { read_object, spaces }
import ./refusal { describe, refusal }
import ./reviews { Review, field_names }

const byte_order_mark: [u8] = "\u{feff}"

pub data Entry { line_number: Int, review: Review }

// The parts of a line that don't count: reviews that were cut short, and a power cut's zeros.
pub data Unfinished { line_number: Int, parts: List<List<u8>> }

pub data ReviewLog { entries: List<Entry> = [], unfinished: List<Unfinished> = [] }

pub data LogFile { name: Text, log: ReviewLog }

pub spec fn reviews_in(files: [LogFile]) -> [Review] {
  files.flat_map(file => reviews_of(file.log.entries))
}

pub spec fn reviews_of(entries: [Entry]) -> [Review] { entries.map(entry => entry.review) }

// What one line holds.
data Reading { reviews: List<Review> = [], unfinished: List<List<u8>> = [] }

// Whether every byte of the line is in one of these reviews, is reported as unfinished, or is a
// space. A line that's just a review has to be read as that.
spec fn is_reading_of(line: [u8], reviews: [Review], unfinished: [List<u8>]) -> Bool {
  if line.trim().is_empty() { return reviews.is_empty() and unfinished.is_empty() }
  if review_on(line) is some(review) { return reviews == [review] and unfinished.is_empty() }
  any parts: List<List<u8>> {
    parts.flat_map(part => part) == line
      and reviews == parts.filter_map(review_on)
      and unfinished == parts.filter(is_unfinished)
  }
}

// Whether the log has what each of these lines holds, in order and under that line's number.
spec fn is_log_of(log: ReviewLog, lines: [List<u8>]) -> Bool {
  log.is_numbered_to(lines.size) and every at, line in lines {
    is_reading_of(line, log.reviews_at(at + 1), log.unfinished_at(at + 1))
  }
}

spec fn ReviewLog.is_numbered_to(self, last: Int) -> Bool {
  (every at, entry in @entries {
    1 <= entry.line_number <= last
      and (at == 0 or @entries[at - 1].line_number <= entry.line_number)
  }) and every line in @unfinished { 1 <= line.line_number <= last }
}

spec fn ReviewLog.reviews_at(self, line_number: Int) -> [Review] {
  @entries.filter(entry => entry.line_number == line_number).map(entry => entry.review)
}

spec fn ReviewLog.unfinished_at(self, line_number: Int) -> [List<u8>] {
  @unfinished.filter(line => line.line_number == line_number).flat_map(line => line.parts)
}

fn review_on(line: [u8]) -> Review? {
  read_review(line) catch _ { none }
}

fn read_review(line: [u8]) -> Review {
  json.decode_strict<Review>(line, ignores_unknown_names: true)
}

pub fn parse_log(source: [u8]) -> ReviewLog {
  spec lines = json.unmarked(source).parts('\n')
  claim if succeeds { is_log_of(result, lines) }

  contents = source.strip_prefix(byte_order_mark) else source
  var log = ReviewLog {}, line_number = 0
  for line in contents.split('\n') {
    invariant 0 <= line_number <= lines.size and _rest.remaining() == lines[line_number..]

    line_number += 1
    reading = read_line(line) catch e { fail refusal("line {line_number}: {describe(e)}") }
    log.add(line_number, reading)
  }

  log
}

fn ReviewLog.add(edit self, line_number: Int, reading: Reading) {
  proved require @is_numbered_to(line_number - 1), line_number >= 1
  claim @is_numbered_to(line_number)
  claim @reviews_at(line_number) == reading.reviews
  claim @unfinished_at(line_number) == reading.unfinished
  claim every earlier in 1..line_number {
    @reviews_at(earlier) == (old self).reviews_at(earlier)
      and @unfinished_at(earlier) == (old self).unfinished_at(earlier)
  }

  @entries.append(reading.reviews.map(review => Entry { line_number, review }))
  if not reading.unfinished.is_empty() {
    @unfinished.push(Unfinished { line_number, parts: reading.unfinished })
  }
}

fn read_line(line: [u8]) -> Reading {
  claim if succeeds { is_reading_of(line, result.reviews, result.unfinished) }

  if line.trim().is_empty() { return Reading {} }
  review = read_review(line) catch e {
    if is_whole_json(line) { fail e }
    parts = split_at_reviews(line) else fail e
    return Reading { reviews: parts.filter_map(review_on), unfinished: parts.filter(is_unfinished) }
  }

  Reading { reviews: [review] }
}

fn is_whole_json(line: [u8]) -> Bool {
  options = json.Options { allow_duplicates: true, keep_deeper_raw: true }
  _ = json.parse_with(line, options) catch _ { return false }
  true
}

fn is_unfinished(part: [u8]) -> Bool { not part.trim().is_empty() and review_on(part) is none }

// Splits a line into its whole reviews and what's between them. Returns none unless all of that is
// zeros, spaces and starts of reviews, or fails if the damage is a whole object that's no review.
//
// A cut review can seem to go on into the next one, so each brace is tried as a new start.
fn split_at_reviews(line: [u8]) -> List<List<u8>>? {
  claim if succeeds and result is some(parts) { parts.flat_map(part => part) == line }

  var parts = List<List<u8>>(), part_start = 0, at = 0
  var cut_end = 0                      // The furthest that a review which has started could go on.
  var tried = Set<Int>()               // Trying a nested object again would take quadratic time.
  var starts_by_end = Map<Int, Int>()  // The whole objects that weren't taken as reviews.
  var before_last: (Int, Int)? = none  // `part_start` and `at` when the last review was found.
  while at < line.size {
    invariant 0 <= part_start <= line.size and parts.flat_map(part => part) == line[..part_start]
    invariant if before_last is some((start, _)) {
      0 <= start <= line.size
        and parts.size >= 2
        and parts[..parts.size - 2].flat_map(part => part) == line[..start]
    }

    if line[at] == '{' and not tried.has(at) {
      prefix = read_object(line, at, field_names)
      tried.extend(prefix.objects)
      if prefix.last_object is some(brace) and review_on(line[brace..prefix.end]) is not none {
        before = line[part_start..brace]
        start = part_start + (before.strip_suffix(byte_order_mark) else before).size
        parts.push(copy line[part_start..start])
        parts.push(copy line[start..prefix.end])
        before_last = (part_start, at)
        part_start = prefix.end
        at = prefix.end
        continue
      }

      if prefix.is_whole { starts_by_end[prefix.end] = at }
      cut_end = max(cut_end, if prefix.is_whole { prefix.end - 1 } else { prefix.end })
    }

    cut_end = max(cut_end, at + byte_order_mark.common_prefix(line[at..]).size)
    if at < cut_end or line[at] == 0 or spaces.has(line[at]) {
      at += 1
    } else if before_last.take() is some(earlier) {
      // The last review may only have seemed whole, if its closing brace is in the next one's first
      // name. So take it back, and try the braces in its strings.
      parts.truncate(parts.size - 2)
      cut_end = at
      part_start = earlier.0
      at = earlier.1
    } else {
      if starts_by_end.get(at + 1) is some(start) { _ = read_review(line[start..at + 1]) }
      return none
    }
  }

  parts.push(copy line[part_start..])
  parts
}
