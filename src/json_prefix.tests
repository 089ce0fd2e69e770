import json

test "an object is read to its end, and so is each start of it" (sample: json.Sample) {
  text = "\{\"a\":{sample.tree().json()}}"
  for size in 1..=text.size {
    prefix = read_object(concat([text.bytes[..size], "\u{0}}"]), 0, [])
    expect prefix.end == size and prefix.is_whole == (size == text.size)
  }
}

test "reading stops at the first byte that no JSON could have" {
  (good, bad) = each(
    (`{`, `{`),
    (`{`, `]`),
    (`{"a"`, `1`),
    (`{"a":`, `}`),
    (`{"a":1,`, `}`),
    (`{"a":[1`, `}`),
    (`{"a":[1,`, `]`),
    (`{"a":0`, `1`),
    (`{"a":-`, `.5`),
    (`{"a":1.`, `e5`),
    (`{"a":1e+`, `}`),
    (`{"a":tru`, `}`),
    (`{"a":"\`, `x`),
    (`{"a":"\u01`, `"`),
    (`{"a":"`, "\t"),
  )

  prefix = read_object(good + bad, 0, [])
  expect prefix.end == good.size and not prefix.is_whole
}

test "an object with any one byte changed is whole just if std's json reads it" {
  var bytes = copy `{"a": [-10.5e+3, 0, true, {}], "bc": {"ŵ€": "\u0175\n"}}`.bytes
  for at in 1..bytes.size {
    original = bytes[at]
    for byte in 0..=255 {
      bytes[at] = u8(byte)
      prefix = read_object(bytes, 0, [])
      expect (prefix.is_whole and prefix.end == bytes.size)
        == (json.find_error(bytes, false) is none)
    }

    bytes[at] = original
  }
}

test "only the outer object's scalar members can't be objects" {
  expect read_object(`{"id":{}`, 0, ["id"]) == Prefix { end: 6, objects: [0] }
  expect read_object(`{"a":{"id":{}`, 0, ["id"])
    == Prefix { end: 13, objects: [0, 5, 11], last_object: 11 }
}
