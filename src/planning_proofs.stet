// What a plan is, and proofs that there's just one, and that it keeps its promises to the learner.
part of planning

spec fn is_just_forgotten(memory: Memory, today: Date) -> Bool {
  memory.level == 0 and memory.due == today
}

spec fn was_studied(card: CardId, reviews: [Review], day: Date) -> Bool {
  any review in reviews { review.card == card and review.at.day == day }
}

// Each card counts at its first review of the day.
spec fn studied_on(reviews: [Review], day: Date) -> Int {
  claim result >= 0

  last = reviews.last() else return 0
  earlier = reviews[..reviews.size - 1]
  studied_on(earlier, day) + Int(last.at.day == day and not was_studied(last.card, earlier, day))
}

spec fn places_of(reviews: [Review], limit: Limit) -> Places {
  Places {
    today: limit.today.day_number(),
    left_today: max(limit.per_day - studied_on(reviews, limit.today), 0),
    per_day: limit.per_day,
  }
}

spec fn Places.on(self, day: Int) -> Int {
  if day == @today { @left_today } else { @per_day }
}

spec fn goes_before(one: Waiting, other: Waiting) -> Bool {
  one.level < other.level
    or (one.level == other.level
      and (one.earned < other.earned or (one.earned == other.earned and one.card < other.card)))
}

spec fn is_in_order(queue: [Waiting]) -> Bool {
  every j in 0..queue.size {
    every i in 0..j { goes_before(queue[i], queue[j]) }
  }
}

// Whether these are just the cards that need a place.
spec fn are_waiting(queue: [Waiting], earned: Map<CardId, Memory>, today: Date) -> Bool {
  (every card, memory in earned {
    is_just_forgotten(memory, today) or any waiting in queue { waiting.card == card }
  })
    and every waiting in queue {
      earned.get(waiting.card) is some(memory)
        and not is_just_forgotten(memory, today)
        and waiting.level == memory.level
        and waiting.earned == memory.due.day_number()
    }
}

spec fn is_queue(queue: [Waiting], earned: Map<CardId, Memory>, today: Date) -> Bool {
  is_in_order(queue) and are_waiting(queue, earned, today)
}

spec fn times(day: Int, days: [Int]) -> Int { days.count(each => each == day) }

spec fn are_full(from: Int, until: Int, days: [Int], places: Places) -> Bool {
  every day in from..until { times(day, days) >= places.on(day) }
}

// Each card has the first day, from today and its earned date, that those before it didn't fill.
spec fn are_days(days: [Int], queue: [Waiting], places: Places) -> Bool {
  days.size == queue.size and every at, day in days {
    first = max(places.today, queue[at].earned)
    first <= day
      and are_full(first, day, days[..at], places)
      and times(day, days[..at]) < places.on(day)
  }
}

// The queue's cards have these days, and nothing else differs from what was earned.
spec fn has_days(
  planned: Map<CardId, Memory>,
  earned: Map<CardId, Memory>,
  queue: [Waiting],
  days: [Int],
) -> Bool {
  days.size == queue.size
    and (every at, waiting in queue {
      planned.get(waiting.card) is some(memory)
        and memory.level == waiting.level
        and memory.due.day_number() == days[at]
    })
    and every card: CardId {
      planned.get(card) == earned.get(card) or any waiting in queue { waiting.card == card }
    }
}

// Whether `planned` is the plan for these earned cards, after these reviews and with this limit.
pub spec fn is_plan(
  planned: Map<CardId, Memory>,
  earned: Map<CardId, Memory>,
  reviews: [Review],
  limit: Limit,
) -> Bool {
  any queue: List<Waiting> {
    any days: List<Int> {
      is_queue(queue, earned, limit.today)
        and are_days(days, queue, places_of(reviews, limit))
        and has_days(planned, earned, queue, days)
    }
  }
}

proof fn is_in_both(
  waiting: Waiting,
  a: [Waiting],
  b: [Waiting],
  earned: Map<CardId, Memory>,
  same: Map<CardId, Memory>,
  today: Date,
) {
  require same == earned, are_waiting(a, earned, today), are_waiting(b, same, today), a.has(waiting)
  claim b.has(waiting)

  prove same.get(waiting.card) is some(memory) and not is_just_forgotten(memory, today)
  prove any other in b { other.card == waiting.card }
}

proof fn only_one_queue(
  a: [Waiting],
  b: [Waiting],
  earned: Map<CardId, Memory>,
  same: Map<CardId, Memory>,
  today: Date,
) {
  require same == earned, is_queue(a, earned, today), is_queue(b, same, today)
  claim a == b

  prove every waiting in a { b.has(waiting) } by { is_in_both(waiting, a, b, earned, same, today) }
  prove every waiting in b { a.has(waiting) } by { is_in_both(waiting, b, a, same, earned, today) }

  same_order(a, b)
}

proof fn same_order(a: [Waiting], b: [Waiting]) {
  require is_in_order(a), is_in_order(b)
  require every waiting in a { b.has(waiting) }
  require every waiting in b { a.has(waiting) }
  decreases a.size
  claim a == b

  if a.size > 0 and b.size > 0 { same_order(a[..a.size - 1], b[..b.size - 1]) }
}

proof fn only_one_way(a: [Int], b: [Int], queue: [Waiting], places: Places, count: Size) {
  require are_days(a, queue, places), are_days(b, queue, places), count <= queue.size
  decreases count
  claim a[..count] == b[..count]

  if count > 0 { only_one_way(a, b, queue, places, count - 1) }
}

proof fn has_these_days(
  planned: Map<CardId, Memory>,
  same: Map<CardId, Memory>,
  earned: Map<CardId, Memory>,
  reviews: [Review],
  limit: Limit,
  queue: [Waiting],
  days: [Int],
) {
  require same == earned, is_plan(planned, same, reviews, limit)
  require is_queue(queue, earned, limit.today), are_days(days, queue, places_of(reviews, limit))
  claim has_days(planned, earned, queue, days)

  prove every its_queue: List<Waiting> {
    every its_days: List<Int> {
      if is_queue(its_queue, same, limit.today)
          and are_days(its_days, its_queue, places_of(reviews, limit))
          and has_days(planned, same, its_queue, its_days) {
        has_days(planned, earned, queue, days)
      }
    }
  } by {
    only_one_queue(queue, its_queue, earned, same, limit.today)
    only_one_way(days, its_days, queue, places_of(reviews, limit), queue.size)
  }
}

// The order of a map's cards makes no difference, so a plan is still one when it's read back.
pub proof fn order_is_no_matter(
  planned: Map<CardId, Memory>,
  same_planned: Map<CardId, Memory>,
  earned: Map<CardId, Memory>,
  same: Map<CardId, Memory>,
  reviews: [Review],
  limit: Limit,
) {
  claim if same_planned == planned and same == earned and is_plan(planned, earned, reviews, limit) {
    is_plan(same_planned, same, reviews, limit)
  }

  prove every queue: List<Waiting> {
    every days: List<Int> {
      if same_planned == planned
          and same == earned
          and is_queue(queue, earned, limit.today)
          and has_days(planned, earned, queue, days) {
        is_queue(queue, same, limit.today) and has_days(same_planned, same, queue, days)
      }
    }
  }
}

// The same earned cards, reviews, limit and today have just one plan.
pub proof fn plans_agree(
  one: Map<CardId, Memory>,
  other: Map<CardId, Memory>,
  earned: Map<CardId, Memory>,
  same: Map<CardId, Memory>,
  reviews: [Review],
  limit: Limit,
) {
  require same == earned, is_plan(one, earned, reviews, limit), is_plan(other, same, reviews, limit)
  claim one == other

  prove every queue: List<Waiting> {
    every days: List<Int> {
      if is_queue(queue, earned, limit.today)
          and are_days(days, queue, places_of(reviews, limit))
          and has_days(one, earned, queue, days) {
        one == other
      }
    }
  } by {
    has_these_days(other, same, earned, reviews, limit, queue, days)
  }
}

// The cards that need a place.
spec fn to_place(earned: Map<CardId, Memory>, today: Date) -> [CardId] {
  earned.keys()
    .filter(card => earned.get(card) is some(memory) and not is_just_forgotten(memory, today))
}

// How many cards the plan gives this day, apart from those just forgotten.
spec fn given(
  day: Int,
  planned: Map<CardId, Memory>,
  earned: Map<CardId, Memory>,
  today: Date,
) -> Int {
  to_place(earned, today)
    .count(card => planned.get(card) is some(memory) and memory.due.day_number() == day)
}

// These say what must never happen to the learner, whatever order the cards are taken in.
spec fn is_fair(
  planned: Map<CardId, Memory>,
  earned: Map<CardId, Memory>,
  places: Places,
  today: Date,
) -> Bool {
  // No day has more cards than places, and no unlearned card has a date.
  (every day: Int { given(day, planned, earned, today) <= places.on(day) })
    and (every card, _ in planned { earned.has(card) })
    // Each studied card keeps its level and gets a day that isn't too early. It waits only through
    // days that are full, and not at all if it was just forgotten.
    and every card, was in earned {
      first = max(places.today, was.due.day_number())
      planned.get(card) is some(now)
        and now.level == was.level
        and now.due.day_number() >= first
        and (not is_just_forgotten(was, today) or now.due == today)
        and every day in first..now.due.day_number() {
          given(day, planned, earned, today) == places.on(day)
        }
    }
}

proof fn days_are_filled_in_turn(days: [Int], queue: [Waiting], places: Places) {
  require are_days(days, queue, places), places.left_today >= 0
  decreases days.size
  claim every day: Int { times(day, days) <= places.on(day) }
  claim every at, day in days {
    are_full(max(places.today, queue[at].earned), day, days, places)
  }

  if days.size > 0 {
    days_are_filled_in_turn(days[..days.size - 1], queue[..days.size - 1], places)
  }
}

proof fn is_there_once(cards: [CardId], card: CardId) {
  require cards.all_distinct(each => each)
  claim cards.count_of(card) == Int(cards.has(card))
}

proof fn given_is_times(
  day: Int,
  planned: Map<CardId, Memory>,
  earned: Map<CardId, Memory>,
  today: Date,
  queue: [Waiting],
  days: [Int],
) {
  require is_queue(queue, earned, today), has_days(planned, earned, queue, days)
  claim given(day, planned, earned, today) == times(day, days)

  cards = queue.map(waiting => waiting.card)
  needed = to_place(earned, today)

  prove needed.all_distinct(each => each)
  prove every card in cards + needed { cards.count_of(card) == needed.count_of(card) } by {
    is_there_once(cards, card)
  }

  prove is_permutation(cards, needed)
  prove cards.count(card => planned.get(card) is some(memory) and memory.due.day_number() == day)
    == times(day, days)
}

pub proof fn a_plan_is_fair(
  planned: Map<CardId, Memory>,
  earned: Map<CardId, Memory>,
  reviews: [Review],
  limit: Limit,
) {
  require is_plan(planned, earned, reviews, limit)

  spec places = places_of(reviews, limit)
  claim is_fair(planned, earned, places, limit.today)

  prove every queue: List<Waiting> {
    every days: List<Int> {
      if is_queue(queue, earned, limit.today)
          and are_days(days, queue, places)
          and has_days(planned, earned, queue, days) {
        is_fair(planned, earned, places, limit.today)
      }
    }
  } by {
    days_are_filled_in_turn(days, queue, places)
    prove every day: Int { given(day, planned, earned, limit.today) == times(day, days) } by {
      given_is_times(day, planned, earned, limit.today, queue, days)
    }
  }
}
