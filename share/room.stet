// How many more loads can move, and how an offer uses that room. The page previews an offer with
// the same code that the server makes it with.
import json { Json }
import time { Date }
import ./plan { DailyLoads, TotalLoads }
import ./schedule { Schedule, is_in_date_order, loads_on, total_of }

// What's free at one site, or at two at once.
pub type Room { pub readonly by_day: Schedule, pub readonly in_all: Size }
  claim is_in_date_order(@by_day)

pub Room is Json

pub fn Room.new(take by_day: Schedule, in_all: Size) -> Room {
  proved require is_in_date_order(by_day)

  Room { by_day, in_all }
}

pub fn Room.on(self, day: Date) -> Int { loads_on(@by_day, day) }

pub fn Room.holds(self, schedule: Schedule) -> Bool {
  total_of(schedule) <= @in_all and schedule.all((day, loads) => loads <= @on(day))
}

// A day counts only if both sites have room on it, and only for the smaller amount.
pub fn Room.shared_with(self, other: Room) -> Room {
  claim result.in_all == min(@in_all, other.in_all)
  claim every day: Date { result.on(day) == min(@on(day), other.on(day)) }
  claim every wanted: Schedule {
    result.holds(wanted) == (@holds(wanted) and other.holds(wanted))
  }

  var by_day = Schedule()
  for day, free in @by_day {
    invariant is_in_date_order(by_day)
    invariant every kept, _ in by_day { @by_day.has(kept) and not _rest.has(kept) }
    invariant every done: Date {
      if not _rest.has(done) { loads_on(by_day, done) == min(@on(done), other.on(done)) }
    }

    prove every kept, _ in by_day { kept < day }
    if other.by_day.get(day) is some(other_free) { by_day[day] = min(free, other_free) }
  }

  Room { by_day, in_all: min(@in_all, other.in_all) }
}

// The most loads that this room could take.
pub fn Room.most(self) -> Int { min(@in_all, total_of(@by_day)) }

// What a manager asks for: up to `per_day` loads a day between two dates, and perhaps no more than
// `at_most` in all.
pub data Terms { per_day: DailyLoads, first_day: Date, last_day: Date, at_most: TotalLoads? = none }
  where first_day <= last_day, "The last day can't be before the first."

// Takes the earliest days first, each as full as the terms and the room allow.
pub fn Room.spread(self, terms: Terms) -> Schedule {
  claim never panics
  claim @holds(result) and total_of(result) <= (terms.at_most else @in_all)
  claim every day, loads in result {
    terms.first_day <= day <= terms.last_day and loads <= terms.per_day
  }

  // No day is left short unless a total has run out.
  claim total_of(result) == min(@in_all, terms.at_most else @in_all) or every day, free in @by_day {
    if terms.first_day <= day <= terms.last_day { result.get(day) == min(free, terms.per_day) }
  }

  // Nor is one left short for the sake of a later day.
  claim every later, _ in result {
    every day, free in @by_day {
      if terms.first_day <= day < later { result.get(day) == min(free, terms.per_day) }
    }
  }

  limit = min(Int(@in_all), terms.at_most else @in_all)
  var schedule = Schedule(), left = limit
  for day, free in @by_day {
    invariant schedule.size <= @by_day.size - _rest.size()
    invariant left >= 0 and left + total_of(schedule) == limit
    invariant every taken, loads in schedule { not _rest.has(taken) and loads <= @on(taken) }
    invariant left == 0 or every earlier, was_free in @by_day {
      if not _rest.has(earlier) and terms.first_day <= earlier <= terms.last_day {
        schedule.get(earlier) == min(was_free, terms.per_day)
      }
    }

    if day < terms.first_day or day > terms.last_day { continue }
    loads = DailyLoads.of(min(min(free, terms.per_day), left)) else break
    schedule[day] = loads
    left -= loads
  }

  schedule
}

// Terms that take all of this room, or none if there isn't any.
pub fn Room.fullest_terms(self) -> Terms? {
  claim (result is none) == (@most() == 0)
  claim if result is some(terms) {
    terms.at_most is none
      and @by_day.has(terms.first_day)
      and @by_day.has(terms.last_day)
      and @by_day.values().has(terms.per_day)
      and every day, free in @by_day {
        terms.first_day <= day <= terms.last_day and free <= terms.per_day
      }
  }

  if @most() == 0 { return none }
  days = @by_day.keys()
  Terms { per_day: try @by_day.values().max(), first_day: try days.min(), last_day: try days.max() }
}

// ## The figure that's shown for a match is exact

pub proof fn no_schedule_beats_most(dig: Room, fill: Room, schedule: Schedule) {
  require dig.holds(schedule) and fill.holds(schedule)
  claim if dig.shared_with(fill) returns shared { total_of(schedule) <= shared.most() }

  if dig.shared_with(fill) returns shared {
    smaller_days_give_smaller_total(schedule, shared.by_day)
  }
}

pub proof fn an_offer_can_reach_most(room: Room, terms: Terms) {
  require terms.at_most is none
  require every day, free in room.by_day {
    terms.first_day <= day <= terms.last_day and free <= terms.per_day
  }

  claim if room.spread(terms) returns schedule { total_of(schedule) == room.most() }

  if room.spread(terms) returns schedule {
    smaller_days_give_smaller_total(schedule, room.by_day)
    if total_of(schedule) < room.in_all { smaller_days_give_smaller_total(room.by_day, schedule) }
  }
}

pub proof fn most_is_the_largest_total(room: Room) {
  claim every other: Schedule {
    if room.holds(other) { total_of(other) <= room.most() }
  }

  claim any best: Schedule { room.holds(best) and total_of(best) == room.most() }

  prove every other: Schedule {
    if room.holds(other) { total_of(other) <= room.most() }
  } by {
    smaller_days_give_smaller_total(other, room.by_day)
  }

  if room.fullest_terms() is some(terms) {
    an_offer_can_reach_most(room, terms)
    best = room.spread(terms)
    prove room.holds(best) and total_of(best) == room.most()
  } else {
    prove room.holds(Schedule()) and total_of(Schedule()) == room.most()
  }
}

proof fn smaller_days_give_smaller_total(small: Schedule, large: Schedule) {
  require every day, loads in small { loads <= loads_on(large, day) }
  claim total_of(small) <= total_of(large)
  decreases small.size

  if small.size > 0 {
    day = small.key_at(0)
    smaller_days_give_smaller_total(without(small, day), without(large, day))
  }
}

spec fn without(schedule: Schedule, day: Date) -> Schedule {
  var rest = copy schedule
  rest.swap_remove(day)
  rest
}
