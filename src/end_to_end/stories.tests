// What the tests of generated visits share.
import time { Date }
import server/scenarios { read_file, write_file }
import ../main { log_name, retired_name }
import ../model { Event, Model }

// A generated deck and log that grow between a learner's visits.
pub data Story { world: Model, lines_delivered: Size = 0 }

// Plays what happens before the next visit, publishes a revision, and delivers both.
pub fn Story.go_on(edit self, events: [Event]) -> List<Text> {
  for event in events { @world.play(event) }
  @world.publish()
  @deliver()
}

// Writes the deck as it now stands, and returns the lines that haven't been logged yet.
pub fn Story.deliver(edit self) -> List<Text> {
  write_file("deck.json", @world.deck_json())
  lines = copy @world.log[@lines_delivered..]
  @lines_delivered = @world.log.size
  lines
}

// The log that a study app adds to. One that it opened before the last update has been retired.
pub fn app_log(has_old_log_open: Bool) -> Str {
  if has_old_log_open and read_file(retired_name) is not none { retired_name } else { log_name }
}

// Generated reviews are all in March 2020.
pub type MarchDay = Int where 1 <= it <= 28

pub fn in_march(day: MarchDay) -> Date { Date { year: 2020, month: 3, day } }
