// What a site can handle, and what has been agreed for it. A Diary that's overbooked can't be
// made, saved or read back, which is what keeps rule 1 of NOTES.md.
import time { Date }
import ../share/plan { DailyLoads, DayLimit, Plan, Weekday }
import ../share/room { Room }
import ../share/schedule { Schedule, is_in_date_order, loads_on, total_of }

// `special_days` has the days whose limit isn't the plan's usual one, such as holidays.
pub data Limits { plan: Plan, special_days: Map<Date, DayLimit> = Map() }

pub fn Limits.on(self, day: Date) -> DayLimit {
  spec is_in_dates = @plan.first_day <= day <= @plan.last_day
  claim if not is_in_dates { result == 0 }
  claim if is_in_dates and @special_days.has(day) { result == @special_days[day] }
  claim if is_in_dates and not @special_days.has(day) {
    result == if @plan.weekdays.has(Weekday.of(day)) { @plan.loads_per_day } else { 0 }
  }

  if day < @plan.first_day or day > @plan.last_day { return 0 }
  @special_days.get(day) else @usual_on(day)
}

pub fn Limits.usual_on(self, day: Date) -> DayLimit {
  if @plan.weekdays.has(Weekday.of(day)) { @plan.loads_per_day } else { 0 }
}

// The loads of each agreed deal, by its id.
pub type Bookings = Map<Text, Schedule>

pub data Diary { limits: Limits, bookings: Bookings = Map() } where excess(limits, bookings) is none

// The rule as the brief has it. It covers every date there is, so it can be proved but not run.
pub spec fn is_within(limits: Limits, bookings: Bookings) -> Bool {
  bookings.values().sum(total_of) <= limits.plan.total_loads and every day: Date {
    bookings.values().sum(schedule => loads_on(schedule, day)) <= limits.on(day)
  }
}

pub proof fn no_diary_is_overbooked(diary: Diary) { claim is_within(diary.limits, diary.bookings) }

// A limit that's too low for what has been agreed.
pub type Excess = on_day(day: Date, booked: Int) | in_all(booked: Int)

fn excess(limits: Limits, bookings: Bookings) -> Excess? {
  claim (result is none) == is_within(limits, bookings)

  total = sum_in_all(bookings)
  if total > limits.plan.total_loads { return :in_all(total) }
  by_day = sums_by_day(bookings)
  day = try by_day.keys().first_where(day => by_day[day] > limits.on(day))
  :on_day(day, by_day[day])
}

// Every diary that's made is tested, so this takes one pass, however many deals share a day.
fn sums_by_day(bookings: Bookings) -> Map<Date, Int> {
  claim every day: Date { (result.get(day) else 0) == sum_on(bookings, day) }

  var sums = Map<Date, Int>()
  for at in 0..bookings.size {
    invariant every day: Date {
      (sums.get(day) else 0) == bookings.values()[..at].sum(schedule => loads_on(schedule, day))
    }

    add_loads(edit sums, bookings.value_at(at))
  }

  sums
}

fn add_loads(edit sums: Map<Date, Int>, schedule: Schedule) {
  claim every day: Date {
    (sums.get(day) else 0) == ((old sums).get(day) else 0) + loads_on(schedule, day)
  }

  for day, loads in schedule {
    invariant every other: Date {
      (sums.get(other) else 0)
        == ((old sums).get(other) else 0)
          + if _rest.has(other) { 0 } else { loads_on(schedule, other) }
    }

    sums.get_or_insert(day, 0) += loads
  }
}

// This is called for every day, so it doesn't use `values`, which would copy each schedule.
fn sum_on(bookings: Bookings, day: Date) -> Int {
  claim result == bookings.values().sum(schedule => loads_on(schedule, day))

  var total = 0
  for _, schedule in bookings { total += loads_on(schedule, day) }
  total
}

fn sum_in_all(bookings: Bookings) -> Int { bookings.values().sum(total_of) }

pub fn Diary.booked_on(self, day: Date) -> Int { sum_on(@bookings, day) }
pub fn Diary.booked_in_all(self) -> Int { sum_in_all(@bookings) }

pub fn Diary.has_loads_after(self, today: Date) -> Bool {
  claim result == any day: Date { day > today and @booked_on(day) > 0 }

  @bookings.any((_, schedule) => schedule.any((day, _) => day > today))
}

pub fn Diary.free_on(self, day: Date) -> Int {
  claim result >= 0
  claim result + @bookings.values().sum(schedule => loads_on(schedule, day)) == @limits.on(day)

  @limits.on(day) - @booked_on(day)
}

pub fn Diary.left(self) -> Int {
  claim result >= 0 and result + @bookings.values().sum(total_of) == @limits.plan.total_loads

  @limits.plan.total_loads - @booked_in_all()
}

// Whether these loads could be agreed today, on top of what has been.
pub spec fn Diary.could_take(self, wanted: Schedule, today: Date) -> Bool {
  booked = @bookings.values()
  booked.sum(total_of) + total_of(wanted) <= @limits.plan.total_loads
    and every day, loads in wanted {
      day > today and booked.sum(schedule => loads_on(schedule, day)) + loads <= @limits.on(day)
    }
}

// What could still be agreed. Today and earlier days are settled, so they have no room.
pub fn Diary.room(self, today: Date) -> Room {
  claim every wanted: Schedule { result.holds(wanted) == @could_take(wanted, today) }
  claim result.in_all == @left()
  claim every day: Date {
    result.on(day) == if day > today { @free_on(day) } else { 0 }
  }

  var by_day = Schedule()
  days = @limits.plan.days()
  for at, day in days {
    invariant is_in_date_order(by_day)
    invariant every kept, _ in by_day { time.days_between(@limits.plan.first_day, kept) < at }
    invariant every other: Date {
      loads_on(by_day, other)
        == if other > today and days[..at].has(other) { @free_on(other) } else { 0 }
    }

    if day > today and DailyLoads.of(@free_on(day)) is some(free) { by_day[day] = free }
  }

  Room(by_day, @left())
}

// ## Booking loads

pub fn Diary.has_room_for(self, schedule: Schedule) -> Bool {
  total_of(schedule) <= @left() and schedule.all((day, loads) => loads <= @free_on(day))
}

pub type Limit = daily | total

// A limit that some loads would break, with the room that's left under it.
pub type Lack = on_day(day: Date, room: Int) | in_all(room: Int)

// Why these loads don't fit, if they don't. If they break both limits, it gives `first`.
pub fn Diary.lack_of_room(self, wanted: Schedule, first: Limit) -> Lack? {
  claim (result is none) == @has_room_for(wanted)

  left = @left()
  in_all: Lack? = if total_of(wanted) > left { :in_all(left) } else { none }
  if first is :total and in_all is not none { return in_all }
  day = wanted.keys().first_where(day => loads_on(wanted, day) > @free_on(day)) else return in_all
  :on_day(day, @free_on(day))
}

pub fn Diary.with_booking(self, deal_id: Str, wanted: Schedule) -> Diary {
  require @has_room_for(wanted)
  claim identical(result.limits, @limits) and identical(result.bookings.get(deal_id), some(wanted))
  claim every id: Text {
    id == deal_id or identical(result.bookings.get(id), @bookings.get(id))
  }

  var bookings = copy @bookings
  bookings[deal_id] = wanted
  prove sum_in_all(bookings) <= sum_in_all(@bookings) + total_of(wanted)
  prove every day: Date {
    sum_on(bookings, day) <= sum_on(@bookings, day) + loads_on(wanted, day)
  }

  // So the test that a Diary gets as it's made can't fail here.
  prove is_within(@limits, bookings)
  Diary { limits: @limits, bookings }
}

// `kept` is a part of what the deal had, so it fits.
pub fn Diary.with_booking_cut(self, deal_id: Str, kept: Schedule) -> Diary {
  claim identical(result.limits, @limits) and identical(result.bookings.get(deal_id), some(kept))
  claim every id: Text {
    id == deal_id or identical(result.bookings.get(id), @bookings.get(id))
  }

  var bookings = copy @bookings
  bookings[deal_id] = kept
  Diary { limits: @limits, bookings }
}

// Has the room that a deal could take in place of its present loads.
pub fn Diary.without(self, deal_id: Str) -> Diary {
  claim identical(result.limits, @limits)
  claim every id: Text {
    id == deal_id or identical(result.bookings.get(id), @bookings.get(id))
  }

  claim if @bookings.get(deal_id) is some(own) {
    result.left() == @left() + total_of(own)
      and every day: Date { result.free_on(day) == @free_on(day) + loads_on(own, day) }
  }

  @with_booking_cut(deal_id, Schedule())
}

// ## Changing the limits
// These fail with an Excess if what has been agreed wouldn't fit.

// A settled day that began with loads keeps the limit that it had, so a site can slow down after a
// busy week. A diary has no trace of the days whose loads were then recorded as 0, and may yet be
// put back, so `emptied` has to name them.
pub fn Diary.with_plan(self, plan: Plan, today: Date, emptied: Set<Date>) -> Diary {
  claim if succeeds {
    result.limits.plan == plan and identical(result.bookings, @bookings)
  }

  claim if succeeds {
    every day: Date {
      if day <= today and @booked_on(day) > 0 { result.limits.on(day) == @limits.on(day) }
    }
  }

  claim if succeeds {
    every day in emptied {
      if day <= today and plan.first_day <= day <= plan.last_day and @limits.on(day) > 0 {
        result.limits.on(day) == @limits.on(day)
      }
    }
  }

  claim if succeeds {
    every day, limit in @limits.special_days {
      if plan.first_day <= day <= plan.last_day { result.limits.on(day) == limit }
    }
  }

  var special_days = copy @limits.special_days
  settled = @limits.plan.first_day.through(min(today, @limits.plan.last_day))
  for at, day in settled {
    invariant every other: Date {
      special_days.get(other)
        == if settled[..at].has(other) and (@booked_on(other) > 0 or emptied.has(other)) {
          some(@limits.on(other))
        } else {
          @limits.special_days.get(other)
        }
    }

    if @booked_on(day) > 0 or emptied.has(day) { special_days[day] = @limits.on(day) }
  }

  special_days.retain((day, _) => plan.first_day <= day <= plan.last_day)
  @with_limits(Limits { plan, special_days })
}

pub fn Diary.with_day_limit(self, day: Date, limit: DayLimit) -> Diary {
  claim if succeeds {
    result.limits.plan == @limits.plan and identical(result.bookings, @bookings)
  }

  claim if succeeds {
    every other: Date {
      result.limits.on(other)
        == if other == day and @limits.plan.days().has(day) { limit } else { @limits.on(other) }
    }
  }

  claim if succeeds and limit == 0 { result.limits.special_days.get(day) == 0 }

  // Giving a day the usual limit is how it goes back to following the plan. A 0 is always kept,
  // since the plan may come to include that weekday.
  var limits = copy @limits
  if limit > 0 and limit == limits.usual_on(day) {
    limits.special_days.swap_remove(day)
  } else {
    limits.special_days[day] = limit
  }

  @with_limits(limits)
}

pub proof fn a_closed_day_stays_closed(
  diary: Diary,
  day: Date,
  plan: Plan,
  today: Date,
  emptied: Set<Date>,
) {
  claim if diary.with_day_limit(day, 0) returns closed
      and closed.with_plan(plan, today, emptied) returns edited {
    edited.limits.on(day) == 0
  }
}

fn Diary.with_limits(self, limits: Limits) -> Diary {
  claim succeeds == is_within(limits, @bookings)
  claim if succeeds {
    identical(result.limits, limits) and identical(result.bookings, @bookings)
  }

  if excess(limits, @bookings) is some(problem) { fail problem }
  Diary { limits, bookings: @bookings }
}
