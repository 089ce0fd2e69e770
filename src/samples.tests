// Inputs that several modules' tests share.

pub const example_deck: [u8] = embed "../example/deck.json"
pub const example_progress: [u8] = embed "../example/learner/progress.json"
pub const example_log: [u8] = embed "../example/learner/reviews.jsonl"

// A deck file with these revisions, each given as its changes with commas between them.
pub fn deck_json(revisions: [Str]) -> Text {
  var written = List<Text>()
  for index, changes in revisions {
    written.push("\{\"revision\":{index + 1},\"changes\":[{changes}]}")
  }

  "\{\"deck\":\"Cymraeg\",\"revisions\":[{written.join(",")}]}"
}

fn face(card: Str) -> Text {
  "\"card\":\"{card}\",\"welsh\":\"{card}\",\"english\":\"word\""
}

pub fn add(card: Str) -> Text { "\{\"type\":\"add\",{face(card)}}" }
pub fn reword(card: Str) -> Text { "\{\"type\":\"reword\",{face(card)}}" }
pub fn retire(card: Str) -> Text { "\{\"type\":\"retire\",\"card\":\"{card}\"}" }

pub fn merge(cards: [Str], into: Str) -> Text {
  listed = cards.map(card => "\"{card}\"").join(",")
  "\{\"type\":\"merge\",\"cards\":[{listed}],\"into\":\{{face(into)}}}"
}

// Each part is an id and its meaning, "kept" or "new".
pub fn split(card: Str, parts: [(Str, Str)]) -> Text {
  into = parts.map(((part, meaning)) => "\{{face(part)},\"meaning\":\"{meaning}\"}").join(",")
  "\{\"type\":\"split\",\"card\":\"{card}\",\"into\":[{into}]}"
}

// The progress of a learner who has studied nothing.
pub fn blank_progress(revision: Int = 0) -> Text {
  "\{\"deck\": \"Cymraeg\", \"revision\": {revision}, \"cards\": \{}}"
}

// A line of a log. `day` is in March 2020, which is before any clock that a test runs under.
pub fn review(id: Str, day: Int, revision: Int, card: Str, grade: Str) -> Text {
  review_at(id, "2020-03-{day.zero_pad(2)}T12:00:00Z", revision, card, grade)
}

pub fn review_at(id: Str, at: Str, revision: Int, card: Str, grade: Str) -> Text {
  time = "\"id\":\"{id}\",\"at\":\"{at}\""
  "\{{time},\"revision\":{revision},\"card\":\"{card}\",\"grade\":\"{grade}\"}\n"
}
