// How dates and amounts are written on every screen.
import locale
import time { Date }
import ../../share/plan { Weekday }

pub fn loads(count: Int) -> Text {
  if count == 1 { "1 load" } else { "{count.with_commas()} loads" }
}

// As in "Mar 2".
pub fn short_date(day: Date) -> Text { locale.date(day, :month_and_day) }

// As in "Tue, Mar 2".
pub fn day_name(day: Date) -> Text { "{locale.date(day, :short_weekday)}, {short_date(day)}" }

// As in "Mar 2 – Mar 12, 2027".
pub fn span(first: Date, last: Date) -> Text {
  if first == last { return locale.date(first) }
  start = if first.year == last.year { short_date(first) } else { locale.date(first) }
  "{start} – {locale.date(last)}"
}

// As in "Mon–Fri" or "Mon, Wed, Fri".
pub fn weekdays(chosen: [Weekday]) -> Text {
  days = Weekday.all.filter(day => chosen.has(day))
  if days.size == Weekday.all.size { return "Every day" }
  if days.size > 2 and Int(days[days.size - 1]) - Int(days[0]) == days.size - 1 {
    return "{days[0].label}–{days[days.size - 1].label}"
  }

  days.map(day => day.label).join(", ")
}

expect weekdays([:friday, :monday, :wednesday]) == "Mon, Wed, Fri"
expect weekdays([:tuesday, :wednesday, :thursday]) == "Tue–Thu"
