// Spreads a learner's cards over the coming days, so that no day has more than they can manage.
// A plan is made from earned dates, and nothing is ever worked out from a plan.
part planning_proofs

import time { Date }
import ./calendar { first_day_number, last_day_number }
import ./deck_file { CardId }
import ./refusal { refusal }
import ./reviews { Review }
import ./schedule { Memory }

pub type PerDay = Int where 1 <= it <= 10_000

// At most `per_day` cards a day, from `today` on.
pub data Limit { per_day: PerDay, today: Date }

// The same cards at the same levels, with the dates that they earned and those that they're given.
pub data Plan { limit: Limit, earned: Map<CardId, Memory>, planned: Map<CardId, Memory> }

// A card that needs a place. Here and in Places, a day is given by its number.
data Waiting { level: Int, earned: time.DayNumber, card: CardId }

data Places { today: time.DayNumber, left_today: Int, per_day: PerDay }

pub fn plan(earned: Map<CardId, Memory>, reviews: [Review], limit: Limit) -> Plan {
  claim if succeeds { result.limit == limit and identical(result.earned, earned) }
  claim if succeeds { is_plan(result.planned, earned, reviews, limit) }

  // It's only refused if no plan fits in the calendar.
  claim every other: Map<CardId, Memory> {
    every same: Map<CardId, Memory> {
      if same == earned and is_plan(other, same, reviews, limit) { succeeds }
    }
  }

  queue = queue_of(earned, limit.today)
  places = Places {
    today: limit.today.day_number(),
    left_today: max(limit.per_day - count_studied(reviews, limit.today), 0),
    per_day: limit.per_day,
  }

  days = give_days(queue, places)
  prove every other: Map<CardId, Memory> {
    every same: Map<CardId, Memory> {
      if same == earned and is_plan(other, same, reviews, limit) {
        every day in days { first_day_number <= day <= last_day_number }
      }
    }
  } by {
    has_these_days(other, same, earned, reviews, limit, queue, days)
  }

  var planned = earned
  for at, waiting in queue {
    invariant has_days(planned, earned, queue[..at], days[..at])

    day = time.DayNumber.of(days[at]) else fail refusal(
      "at {limit.per_day.with_commas()} a day, the plan would run past 9999-12-31"
    )
    planned[waiting.card].due = Date.from_day_number(day)
  }

  prove is_queue(queue, earned, limit.today)
    and are_days(days, queue, places_of(reviews, limit))
    and has_days(planned, earned, queue, days)
  Plan { limit, earned, planned }
}

// The planned date of each card that has to wait past both today and its earned date.
pub fn Plan.put_off(self) -> List<Date> {
  @planned.filter_map((card, memory) => {
    if memory.due > @limit.today and memory.due > @earned[card].due { memory.due } else { none }
  })
}

// How many different cards have a review on this day.
fn count_studied(reviews: [Review], day: Date) -> Size {
  claim result == studied_on(reviews, day)

  var cards = Set<CardId>()
  for at, review in reviews {
    invariant cards.size == studied_on(reviews[..at], day)
    invariant every card: CardId { cards.has(card) == was_studied(card, reviews[..at], day) }

    if review.at.day == day { cards.add(review.card) }
  }

  cards.size
}

// The cards that need a place, in the order that they get one.
fn queue_of(earned: Map<CardId, Memory>, today: Date) -> List<Waiting> {
  claim is_queue(result, earned, today)

  cards = earned.keys().filter(card => earned[card].level > 0 or earned[card].due != today)
  var queue = cards.map(card => Waiting {
    level: earned[card].level,
    earned: earned[card].due.day_number(),
    card,
  })

  queue.sort_by(waiting => (waiting.level, waiting.earned, waiting.card))
  prove are_waiting(queue, earned, today)
  queue
}

// Each card in turn takes the first day that has room for it. That comes to the same as filling
// the days one by one, since the order of the cards is the same on every day.
fn give_days(queue: [Waiting], places: Places) -> List<Int> {
  proved require is_in_order(queue)
  claim are_days(result, queue, places)

  var days = List<Int>(), taken = Map<Int, Int>(), day: Int = places.today
  for at, waiting in queue {
    invariant are_days(days, queue[..at], places)
    invariant every any_day: Int { (taken.get(any_day) else 0) == times(any_day, days) }
    invariant day >= places.today
    invariant if at == 0 {
      day == places.today
    } else {
      are_full(max(places.today, queue[at - 1].earned), day, days, places)
    }

    // Within a level the earned dates rise, so the search can go on from where it last stopped.
    if at > 0 and queue[at - 1].level != waiting.level { day = places.today }
    day = max(day, waiting.earned)
    while (taken.get(day) else 0)
        >= if day == places.today { places.left_today } else { places.per_day } {
      invariant day >= max(places.today, waiting.earned)
      invariant are_full(max(places.today, waiting.earned), day, days, places)

      day += 1
    }

    taken.increment(day)
    days.push(day)
  }

  days
}
