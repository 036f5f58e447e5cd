// The dates and sites that tests share. A scene starts on Monday, March 1, 2027.
import time { Date }
import ../share/plan { DailyLoads, DayLimit, Plan, TotalLoads, monday_to_friday }
import ../share/posting { Posting }
import ../share/room { Terms }
import ../share/schedule { Figures, Schedule }
import ../share/soil { Soil }

pub fn march(day: Int) -> Date { Date.of(2027, 3, day) else panic("March has no such day") }

// Each pair is a day of March and its loads.
pub fn in_march(days: [(Int, Int)]) -> Schedule {
  Map.of(days, ((day, loads)) => (march(day), DailyLoads(loads)))
}

pub fn figures_for(days: [(Int, Int)]) -> Figures {
  Map.of(days, ((day, loads)) => (march(day), DayLimit(loads)))
}

pub fn terms_for(per_day: Int, first: Int = 1, last: Int = 31) -> Terms {
  Terms { per_day, first_day: march(first), last_day: march(last) }
}

// Works from Monday to Friday, between two days in March.
pub fn plan_for(first: Int, last: Int, per_day: DailyLoads, total: TotalLoads) -> Plan {
  Plan {
    first_day: march(first),
    last_day: march(last),
    weekdays: monday_to_friday,
    loads_per_day: per_day,
    total_loads: total,
  }
}

pub fn posting_for(name: Str, plan: Plan, soil: Soil = :clay) -> Posting {
  Posting { name, location: "{name} Lane", soil, notes: "", plan }
}

// Has 100 loads of clay, and can load 12 a day from Tuesday the 2nd to Friday the 12th.
pub fn basin() -> Posting { posting_for("Basin", plan_for(2, 12, 12, 100)) }

// The same, but it works on the levee's days and at its pace, so the two match for 80 loads.
pub fn late_basin() -> Posting { posting_for("Basin", plan_for(8, 19, 10, 100)) }

// Needs 80 loads, and can tip 10 a day from Monday the 8th to Friday the 19th.
pub fn levee() -> Posting { posting_for("Levee", plan_for(8, 19, 10, 80)) }

// Works from Monday the 8th to Friday the 26th, at 12 a day.
pub fn three_week_site(name: Str, total: TotalLoads) -> Posting {
  posting_for(name, plan_for(8, 26, 12, total))
}
