// When a site works, and how many truckloads it can move. A form shows the message that follows
// each `where`.
import time { Date }

pub type DailyLoads = Int where 1 <= it <= 999, "Enter from 1 to 999 loads."
pub type DayLimit = Int where 0 <= it <= 999, "Enter from 0 to 999 loads."
pub type TotalLoads = Int where 1 <= it <= 100_000, "Enter from 1 to 100,000 loads."

pub table Weekday | label: Str {
  monday          | "Mon"
  tuesday         | "Tue"
  wednesday       | "Wed"
  thursday        | "Thu"
  friday          | "Fri"
  saturday        | "Sat"
  sunday          | "Sun"
}

pub fn Weekday.of(day: Date) -> Weekday { Weekday.all[day.weekday() - 1] }

pub type Weekdays = List<Weekday> where 1 <= it.size <= 7, "Choose the days that the site works."

pub const monday_to_friday: List<Weekday> = [:monday, :tuesday, :wednesday, :thursday, :friday]

// Matching goes through a site's days one by one, so there's a limit to how many it can have.
const max_days = 731

pub data Plan {
  first_day: Date,
  last_day: Date,
  weekdays: Weekdays,
  loads_per_day: DailyLoads,
  total_loads: TotalLoads,
}
  where first_day <= last_day, "The last day can't be before the first.",
    time.days_between(first_day, last_day) < max_days, "The dates can span two years at most."

pub fn Plan.days(self) -> List<Date> { @first_day.through(@last_day) }

// The figures that a consultant's review of a fill covers.
pub data Extent { total_loads: TotalLoads, last_day: Date }

pub fn Plan.extent(self) -> Extent { Extent { total_loads: @total_loads, last_day: @last_day } }
