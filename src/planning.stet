// Spreads a learner's cards over the coming days, so that no day has more than they can manage.
// A plan is made from earned dates, and nothing is ever worked out from a plan.
import time { Date }
import ./deck_file { CardId }
import ./refusal { refusal }
import ./reviews { Review }
import ./schedule { Memory }

pub type PerDay = Int where 1 <= it <= 10_000

// At most `per_day` cards a day, from `today` on.
pub data Limit { per_day: PerDay, today: Date }

// What `--per-day` asks for.
pub type LimitChange = off | at_most(PerDay)

pub LimitChange is Shown {
  fn text(self) -> Text {
    if self is :at_most(per_day) { "{per_day}" } else { "off" }
  }
}

pub LimitChange is FromText {
  misfit = "must be 1 to 10000, or off"

  fn read(text: Str) -> LimitChange? {
    if text == "off" { return :off }
    :at_most(try PerDay.of(try text.parse_digits(10)))
  }
}

// The same cards at the same levels, with the dates that they earned and those that they're given.
pub data Plan { limit: Limit, earned: Map<CardId, Memory>, planned: Map<CardId, Memory> }

// A card that needs a place. `earned` is the number of its earned date.
data Waiting { level: Int, earned: time.DayNumber, card: CardId }

pub fn plan(earned: Map<CardId, Memory>, reviews: [Review], limit: Limit) -> Plan {
  queue = queue_of(earned, limit.today)
  places_today = max(limit.per_day - count_studied(reviews, limit.today), 0)
  days = give_days(queue, limit.today.day_number(), places_today, limit.per_day)
  var planned = earned
  for at, waiting in queue {
    day = time.DayNumber.of(days[at]) else fail refusal(
      "at {limit.per_day.with_commas()} a day, the plan would run past 9999-12-31"
    )
    planned[waiting.card].due = Date.from_day_number(day)
  }

  Plan { limit, earned, planned }
}

// The planned date of each card that has to wait past both today and its earned date.
pub fn Plan.put_off(self) -> List<Date> {
  @planned.filter_map((card, memory) => {
    if memory.due > @limit.today and memory.due > @earned[card].due { memory.due } else { none }
  })
}

// How many different cards have a review on this day.
fn count_studied(reviews: [Review], day: Date) -> Size {
  var cards = Set<CardId>()
  for review in reviews {
    if review.at.day == day { cards.add(review.card) }
  }

  cards.size
}

// The cards that need a place, in the order that they get one.
fn queue_of(earned: Map<CardId, Memory>, today: Date) -> List<Waiting> {
  var queue = List<Waiting>()
  for card, memory in earned {
    is_just_forgotten = memory.level == 0 and memory.due == today
    if not is_just_forgotten {
      queue.push(Waiting { level: memory.level, earned: memory.due.day_number(), card })
    }
  }

  queue.sorted_by(waiting => (waiting.level, waiting.earned, waiting.card))
}

// Each card in turn takes the first day that has room for it. That comes to the same as filling
// the days one by one, since the order of the cards is the same on every day.
fn give_days(queue: [Waiting], today: Int, places_today: Int, per_day: PerDay) -> List<Int> {
  var days = List<Int>(), taken = Map<Int, Int>(), day = today
  for at, waiting in queue {
    // Within a level the earned dates rise, so the search can go on from where it last stopped.
    if at > 0 and queue[at - 1].level != waiting.level { day = today }
    day = max(day, waiting.earned)
    while (taken.get(day) else 0) >= if day == today { places_today } else { per_day } { day += 1 }
    taken.increment(day)
    days.push(day)
  }

  days
}
