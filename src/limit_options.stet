// Chooses an update's daily limit, from its options and the limit that was saved.
import system
import time { Date }
import zone
import ./planning { Limit, PerDay }

// What the command line says of the daily limit.
pub data LimitOptions { per_day: LimitChange?, today: Date? }

// What `--per-day` asks for.
pub type LimitChange = off | at_most(PerDay)

pub LimitChange is Shown {
  fn text(self) -> Text {
    if self is :at_most(per_day) { "{per_day}" } else { "off" }
  }
}

pub LimitChange is FromText {
  misfit = "must be 1 to 10000, or off"

  fn read(text: Str) -> LimitChange? {
    if text == "off" { return :off }
    :at_most(try PerDay.of(try text.parse_digits(10)))
  }
}

// The number is remembered, and the day never is. The time zone is only read if it's needed.
pub fn next_limit(saved: Limit?, options: LimitOptions, now: Moment) -> Limit? {
  claim if succeeds {
    match options.per_day {
      none => result?.per_day == saved?.per_day
      some(:off) => result is none
      some(:at_most(number)) => result?.per_day == number
    }
  }

  claim if succeeds and result is some(limit) and options.today is some(today) {
    limit.today == today
  }

  per_day = match options.per_day {
    none => try saved?.per_day
    some(:off) => return none
    some(:at_most(number)) => number
  }

  Limit { per_day, today: options.today else zone.local(system.time_zone()).to_local(now).date }
}
