// How many loads move on each day.
import time { Date }
import ./plan { DailyLoads, DayLimit }

// A day with no loads has no entry.
pub type Schedule = Map<Date, DailyLoads>

pub fn loads_on(schedule: Schedule, day: Date) -> Int {
  claim if schedule.has(day) { result == schedule[day] } else { result == 0 }

  schedule.get(day) else 0
}

pub fn total_of(schedule: Schedule) -> Int { schedule.values().sum(loads => Int(loads)) }

pub fn is_in_date_order(schedule: Schedule) -> Bool {
  claim result == every j in 0..schedule.size {
    every i in 0..j { schedule.key_at(i) < schedule.key_at(j) }
  }

  schedule.keys().is_sorted()
}

// The part of a schedule that's on or before `last`.
pub fn up_to(schedule: Schedule, last: Date) -> Schedule {
  claim every day: Date {
    loads_on(result, day) == if day <= last { loads_on(schedule, day) } else { 0 }
  }

  claim total_of(result) <= total_of(schedule)

  var part = copy schedule
  part.retain((day, _) => day <= last)
  part
}

// New loads for some days. A 0 takes its day out of the schedule.
pub type Figures = Map<Date, DayLimit>

pub fn with_figures(schedule: Schedule, figures: Figures) -> Schedule {
  claim every day: Date {
    loads_on(result, day) == if figures.has(day) { figures[day] } else { loads_on(schedule, day) }
  }

  var changed = copy schedule
  for day, figure in figures {
    invariant every other: Date {
      loads_on(changed, other)
        == if figures.has(other) and not _rest.has(other) {
          figures[other]
        } else {
          loads_on(schedule, other)
        }
    }

    if DailyLoads.of(figure) is some(loads) {
      changed[day] = loads
    } else {
      changed.swap_remove(day)
    }
  }

  changed
}

// Leaves out the figures that the schedule already has.
pub fn alterations(schedule: Schedule, figures: Figures) -> Figures {
  claim every day: Date {
    result.get(day)
      == if figures.get(day) == loads_on(schedule, day) { none } else { figures.get(day) }
  }

  figures.filter((day, figure) => figure != loads_on(schedule, day))
}
