// A site's days by month, each filled as far as its loads are agreed.
import icons { Icon }
import locale
import time { Date }
import ../../share/plan { Weekday }
import ../../share/words
import ../../src/sites { SiteDay }

const months_shown = 2

pub view Calendar(days: List<SiteDay>, today: Date, can_pick: Bool, on.pick: Date) {
  // This counts months from today's, so the calendar opens on the days that matter.
  var turned = 0
  live months =
    days.filter(it => it.day.day == 1 or it.day == days[0].day).map(it => it.day.with_day(1))
  live last_start = max(0, @months.size - months_shown)
  live home = min(@months.count(month => month < today.with_day(1)), @last_start)
  live start = (@home + @turned).clamp(0, @last_start)

  <div class="calendar">
    for month in @months[@start..min(@start + months_shown, @months.size)] key "{month}" {
      <Month first={month} days={days} today={today} can_pick={can_pick} on.pick={on.pick(value)}/>
    }
  </div>
  <div class="row">
    <small class="muted">
      "Each day shows the loads agreed, out of the most that it can handle."
      if can_pick { " Choose a day to close it, or give it its own limit." }
    </small>
    if @last_start > 0 {
      <button
        class="icon end"
        aria-label="Earlier month"
        disabled={@start == 0}
        on.click={@turned = @start - 1 - @home}
      >
        <Icon name={icons.chevron_left}/>
      </button>
      <button
        class="icon"
        aria-label="Later month"
        disabled={@start == @last_start}
        on.click={@turned = @start + 1 - @home}
      >
        <Icon name={icons.chevron_right}/>
      </button>
    }
  </div>
}

view Month(first: Date, days: List<SiteDay>, today: Date, can_pick: Bool, on.pick: Date) {
  <div class="month">
    <h3>{locale.date(first, :month_and_year)}</h3>
    for weekday in Weekday.all { <small aria-hidden="true">{weekday.label}</small> }
    for date in first.through(first.with_day(31)) key "{date}" {
      <div
        class="cell"
        class.settled={date <= today}
        class.today={date == today}
        style.grid-column="{date.weekday()}"
      >
        if days.get(time.days_between(days[0].day, date)) is some(figures) {
          if can_pick and date > today {
            <button
              class="plain day"
              class.working={figures.limit > 0}
              aria-label={describe(figures)}
              on.click={on.pick(date)}
            >
              <DayFace figures={figures}/>
            </button>
          } else {
            <div
              class="day"
              class.working={figures.limit > 0}
              role="img"
              aria-label={describe(figures)}
            >
              <DayFace figures={figures}/>
            </div>
          }
        } else {
          <span class="outside" aria-hidden="true">"{date.day}"</span>
        }
      </div>
    }
  </div>
}

view DayFace(figures: SiteDay) {
  <span class="date">"{figures.day.day}"</span>
  if figures.limit > 0 {
    <span class="count"><b>"{figures.booked}"</b>"/{figures.limit}"</span>
    <span class="level" style.height="{figures.booked * 100 / figures.limit}%"></span>
  }
}

fn describe(figures: SiteDay) -> Text {
  name = words.day_name(figures.day)
  if figures.limit == 0 { return "{name}: not working" }
  "{name}: {figures.booked} of {words.loads(figures.limit)} agreed"
}
