import ./samples { review }

fn problem(source: [u8]) -> Text {
  _ = parse_log(source) catch e { return e.reason }
  "none"
}

test "blank lines, CR LF and an app's own fields are allowed" {
  second = review("b", 2, 1, "ci", "easy").replace("}\n", `,"seconds":4}`)
  log = parse_log(review("a", 1, 1, "ci", "good").replace("\n", "\r\n") + "\n" + second)
  expect log.entries.map(entry => (entry.line_number, entry.review.grade))
    == [(1, :good), (3, :easy)]
  expect log.unfinished.is_empty()
}

test "a last line that's cut anywhere is unfinished, and the lines before it count" {
  line = review("b", 2, 1, `dŵr \u0175`, "good").trim().replace("}", `,"hint":true,"score":-1.5}`)
  zeros = List.filled(each(0, 3), u8(0))
  for size in 1..line.size {
    log = parse_log(concat([review("a", 1, 1, "ci", "good"), line.bytes[..size], zeros]))
    expect log.entries.size == 1 and log.unfinished.size == 1
  }
}

test "a damaged line is refused, even if it's the last" {
  good = review("a", 1, 1, "ci", "good")
  bad = each(
    review("b", 2, 1, "ci", "great").trim(),
    review("b", 2, -1, "ci", "good").trim(),
    good.replace(`,"card"`, `"card"`).trim(),
  )

  expect problem(good + bad).starts_with("line 2: ")
}

test "a last line of zeros is unfinished, and one that isn't UTF-8 is damaged" {
  good = review("a", 1, 1, "ci", "good")
  log = parse_log(concat([good, List.filled(8, u8(0))]))
  expect log.entries.size == 1 and log.unfinished.size == 1
  expect problem(concat([good, `{"id":"`, [u8(0xff)], "b"])).starts_with("line 2: ")
}

test "a whole review counts if a power cut left zeros in place of its line's end" {
  log = parse_log(concat([review("a", 1, 1, "ci", "good").trim(), List.filled(3, u8(0))]))
  expect log.entries.size == 1 and log.unfinished.size == 1
}

test "a first line may be unfinished after a byte-order mark" {
  log = parse_log("\u{feff}\{\"id\":")
  expect log.entries.is_empty() and log.unfinished.size == 1
}

table LineEnd | written: Str {
  lf          | "\n"
  cr_lf       | "\r\n"
  blank_line  | "\n \n"
}

type LineEnds = List<LineEnd> where 1 <= it.size <= 3

test "wherever a good log is cut, it has just the reviews that were written in full" (
  line_ends: LineEnds,
  has_mark: Bool,
  has_zeros: Bool,
) {
  var source = if has_mark { "\u{feff}" } else { "" }, spans = List<(Int, Int)>()
  for index, line_end in line_ends {
    start = source.size
    source.add(review("r{index}", 1, 1, "dŵr", "good").trim())
    spans.push((start, source.size))
    source.add(line_end.written)
  }

  for size in 0..=source.size {
    log = parse_log(concat([
      source.bytes[..size],
      List.filled(if has_zeros { 3 } else { 0 }, u8(0)),
    ]))
    whole = spans.count(((_, end)) => end <= size)
    expect log.entries.map(entry => "{entry.review.id}") == List.filled_by(whole, at => "r{at}")

    is_in_review = spans.any(((start, end)) => start < size < end)
    is_in_mark = has_mark and 0 < size < 3
    expect (not log.unfinished.is_empty()) == (is_in_review or is_in_mark or has_zeros)
  }
}

// Ways that an app may spell a review, with ID for its id and REST for the other four fields.
table Spelling | pattern: Str {
  plain        | `{"id":"ID",REST}`
  spaced       | ` { "id" : "ID" , REST }`
  marked       | "\u{feff}\{\"id\":\"ID\",REST}"
  unicode      | `{"id":"ID","note":"ŵ€🐉 \u0175\ud83d\udc09\n\\",REST}`
  scalars      | `{"a":-10.5e+3,"b":true,"c":false,"d":null,"id":"ID",REST,"e":0}`
  nested       | `{"app":{"id":{},"tags":[{"a":[]},1]},"id":"ID",REST,"last":{"a":1}}`
  braces       | `{"id":"ID","a":"{}{\"id\":1}}","b":"{",REST,"c":"{"}`
  odd_names    | `{",":":","{a":1,"":"{ ","id":"ID",REST}`
}

fn Spelling.of(self, id: Str) -> Text {
  rest = `"at":"2020-03-01T12:00:00Z","revision":1,"card":"ci","grade":"good"`
  @pattern.replace("ID", id).replace("REST", rest)
}

type Write = whole(Spelling) | cut(Spelling, u8) | zeros(u8) | end_line(LineEnd)

fn expect_read_back(writes: [Write]) {
  var source = List<u8>(), whole = List<(Int, Text)>(), lost = List<(Int, List<u8>)>()
  for index, write in writes {
    line_number = source.count(byte => byte == '\n') + 1
    start = source.size
    match write {
      :whole(spelling) => {
        source.extend(spelling.of("r{index}"))
        whole.push((line_number, "r{index}"))
      }
      :cut(spelling, at) => {
        text = spelling.of("r{index}")
        source.extend(text.bytes[..1 + Int(at) % (text.size - 1)])
      }
      :zeros(more) => source.grow_by(1 + Int(more), 0)
      :end_line(line_end) => source.extend(line_end.written)
    }

    // Spaces and a whole byte-order mark are no loss.
    written = (source[start..].strip_prefix("\u{feff}") else source[start..]).trim()
    if write is :cut(_, _) | :zeros(_) and not written.is_empty() {
      lost.push((line_number, copy written))
    }
  }

  log = parse_log(source)
  expect log.entries.map(entry => (entry.line_number, "{entry.review.id}")) == whole
  for (line_number, written) in lost {
    expect log.unfinished.any(line => {
      line.line_number == line_number and line.parts.any(part => part.contains(written))
    })
  }

  if writes.all(write => write is :whole(_) | :end_line(_)) { expect log.unfinished.is_empty() }
}

test "however an app crashes and carries on, the log has just the reviews that it wrote whole" (
  writes: List<Write>,
) {
  expect_read_back(writes)
}

test "a review may be cut at any byte, whatever comes before and after it" (
  before: Write,
  after: Write,
  spelling: Spelling,
) {
  for at in 0..spelling.of("r1").size - 1 {
    expect_read_back([before, :cut(spelling, u8(at)), after])
  }
}

test "other damage is refused, wherever it is among the pieces that crashes leave" {
  good = review("a", 1, 1, "ci", "good").trim()
  before = each("", "{good}", "\u{0}", "\{\"i\u{0}")
  damage = each("oops", "}", ",", "[1,", `"id`, "7", `{}`, `{"id" 1`, `{"id":[`, `{"id":"\x`)
  after = each("", "\n", "{good}", "\u{0}", `{"i`)
  expect problem("{good}\n{before}{damage}{after}").starts_with("line 2: ")
}

test "a whole review with a mistake is refused as if it had its own line" {
  good = review("a", 1, 1, "ci", "good").trim()
  bad = each(
    good.replace("good", "great"),
    good.replace("grade", "mark"),
    good.replace("}", `,"id":"b"}`),
    good.replace("good", `{a`),
  )
  before = each("", "{good}", "\u{0}", `{"id":"x`, `{"id":`, `{"id":"x","revision": `)
  after = each("", "{good}", "\u{0}", `{"i`)
  expect problem(bad) != "none" and problem("{before}{bad}{after}") == problem(bad)
}

fn ids(source: Str) -> List<Text> { parse_log(source).entries.map(entry => "{entry.review.id}") }

test "a review in an app's own field counts only if a crash could have put it there" {
  inner = review("inner", 1, 1, "ci", "good").trim()
  cut = review("outer", 2, 1, "ci", "good").replace("}\n", `,"previous":`) + inner
  expect ids(cut + "}") == ["outer"]
  expect ids(`{"i` + cut + "}") == ["outer"]
  expect ids(cut + `,"sec`).is_empty()
  expect ids(cut) == ["inner"]
  expect ids(cut + cut + "}") == ["inner", "outer"]
}

test "a name that begins with a brace doesn't close the cut review before it" {
  whole = each(`{"}a":1,`, `{"}{":1,`) + review("whole", 1, 1, "ci", "good").trim_prefix(`{`)
  cut = each(`{"id":"cut","at":"2020-`, review("cut", 2, 1, "ci", "good").replace("}\n", `,"b":"`))
  expect ids(cut + whole) == ["whole"]
  expect ids(cut + whole.first_bytes(12)).is_empty()
  expect ids(`{"id":"cut` + whole.first_bytes(3) + whole) == ["whole"]
}

test "a line that's whole JSON is never taken for cut reviews" {
  expect problem(`{"id":"a{"}`) == "line 1: at: is needed"
  expect problem(`{"id":{"a":"{"}}`) == "line 1: id: must be a string"
  expect problem(`{"a":1,"a":"{"}`).starts_with("line 1: ")
}
