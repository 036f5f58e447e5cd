// How dates and amounts are written, on the page and in the server's refusals.
import time { Date }
import ./plan { Weekday }

pub fn loads(count: Int) -> Text { count.with_noun("load", "loads") }
pub fn days(count: Int) -> Text { count.with_noun("day", "days") }

// For an amount that isn't enough, as in "only 3 loads" or "no loads".
pub fn too_few(count: Int) -> Text {
  if count == 0 { "no loads" } else { "only {loads(count)}" }
}

pub fn short_month(day: Date) -> Text { time.month_names[day.month - 1].first_bytes(3) }

// As in "Mar 2".
pub fn short_date(day: Date) -> Text { "{short_month(day)} {day.day}" }

// As in "Mar 2, 2027".
pub fn full_date(day: Date) -> Text { "{short_date(day)}, {day.year}" }

// As in "Tue, Mar 2".
pub fn day_name(day: Date) -> Text { "{Weekday.of(day).label}, {short_date(day)}" }

// As in "Mar 2 – Mar 12, 2027".
pub fn span(first: Date, last: Date) -> Text {
  end = full_date(last)
  if first == last { return end }
  if first.year == last.year { return "{short_date(first)} – {end}" }
  "{full_date(first)} – {end}"
}

// As in "Mon–Fri" or "Mon, Wed, Fri".
pub fn weekdays(chosen: [Weekday]) -> Text {
  worked = Weekday.all.filter(day => chosen.has(day))
  if worked.size == Weekday.all.size { return "Every day" }
  if worked.size > 2 and Int(worked[worked.size - 1]) - Int(worked[0]) == worked.size - 1 {
    return "{worked[0].label}–{worked[worked.size - 1].label}"
  }

  worked.map(day => day.label).join(", ")
}

expect weekdays([:friday, :monday, :wednesday]) == "Mon, Wed, Fri"
expect weekdays([:tuesday, :wednesday, :thursday]) == "Tue–Thu"
expect loads(1) == "1 load" and loads(1200) == "1,200 loads"
