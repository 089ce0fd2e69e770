// How well a learner knows one card, and how answers and merges change that.
import json { Json }
import time { Date }

const top_level = 9
pub type Level = Int where 0 <= it <= top_level

// The days until the next practice, for each level.
const days_to_wait: [Int; 10] = [0, 1, 3, 7, 14, 30, 60, 120, 240, 365]

// A day that leaves room in the calendar for the longest wait.
pub type StudyDay = Date where it.year < 9999

pub type Grade = again | hard | good | easy

// The progress on a card that has been studied. An unlearned card has none.
pub data Memory { level: Level, due: Date }
pub Memory is Json

table next_level(grade: Grade, level: Level) -> Level {
  :again | _ => 0
  :hard  | _ => level
  :good  | _ => min(level + 1, top_level)
  :easy  | _ => min(level + 2, top_level)
}

// The progress after one answer. An unlearned card is answered from level 0.
pub fn answered(before: Memory?, grade: Grade, day: StudyDay) -> Memory {
  // A card that was forgotten comes back the same day, and none is put off for more than a year.
  claim if grade is :again {
    result.level == 0 and time.days_between(day, result.due) == 0
  }

  claim 0 <= time.days_between(day, result.due) <= 365
  claim never panics

  level = next_level(grade, before?.level else 0)
  due = day.plus_days(days_to_wait[level]) else panic("a StudyDay leaves room for a year")
  Memory { level, due }
}

// Whether `memory` is at no higher a level than `other`, and is due no later.
pub spec fn is_no_stronger(memory: Memory, other: Memory?) -> Bool {
  other is some(known) and memory.level <= known.level and memory.due <= known.due
}

// The progress of a card that's made from these sources: their lowest level and their earliest
// date. It's unlearned if any of them is, or if there are none.
pub fn weakest(sources: [Memory?]) -> Memory? {
  claim (result is none) == (sources.is_empty() or sources.any(source => source is none))
  claim if result is some(memory) {
    (every source in sources { is_no_stronger(memory, source) })
      and (any source in sources { source?.level == memory.level })
      and (any source in sources { source?.due == memory.due })
  }

  if sources.is_empty() { return none }
  var memory = try sources[0]
  for source in sources {
    other = try source
    if other.level < memory.level { memory.level = other.level }
    if other.due < memory.due { memory.due = other.due }
  }

  memory
}
