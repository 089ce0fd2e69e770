// The failure for input that can't be used as it is.
import json

pub data Refusal { reason: Text }

pub fn refusal(take reason: Text) -> Refusal { Refusal { reason } }

// Says what's wrong with a JSON file, and on which line.
pub fn bad_json(source: [u8], error: json.Error) -> Refusal {
  offset = error.offset else return refusal(describe(error))
  refusal("line {source.first_items(offset).count(byte => byte == '\n') + 1}: {describe(error)}")
}

// The error's own text hides names that came from the input, which the user needs to see.
pub fn describe(error: json.Error) -> Text {
  if error.path.is_empty() { "{error.reason}" } else { "{error.path}: {error.reason}" }
}
