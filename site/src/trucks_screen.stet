// A week of agreed loads, to print for the gate or download.
import browser
import csv
import icons { Icon }
import time { Date }
import ../../share/words
import ../../src/trucks { Haul, Week }
import ./shell { Shell }
import ./tags { SoilTag }

const stopped = "Approval withdrawn on this day"

view TrucksScreen(day: Date? = none) at "/trucks" in Shell {
  live week = await Server.trucks.week(day)
  live sunday = later(@week.monday, 6)

  <title>"Trucks"</title>
  <header>
    <hgroup>
      <h1>"Trucks"</h1>
      <p>
        "{words.span(@week.monday, @sunday)} · {words.loads(@week.hauls.sum(haul => haul.loads))} agreed"
      </p>
    </hgroup>
    <nav class="row" aria-label="Weeks">
      <a class="button icon" aria-label="Week before" href="/trucks?day={later(@week.monday, -7)}">
        <Icon name={icons.chevron_left}/>
      </a>
      <a class="button" href="/trucks">"This week"</a>
      <a class="button icon" aria-label="Week after" href="/trucks?day={later(@week.monday, 7)}">
        <Icon name={icons.chevron_right}/>
      </a>
      <button disabled={@week.hauls.is_empty()} on.click={download(@week)}>
        <Icon name={icons.download}/>"Download"
      </button>
    </nav>
  </header>
  <ol class="week">
    for date in @week.monday.through(@sunday) key "{date}" {
      <Day
        day={date}
        is_today={date == @week.today}
        hauls={@week.hauls.filter(haul => haul.day == date)}
      />
    }
  </ol>
}

view Day(day: Date, is_today: Bool, hauls: List<Haul>) {
  <li class.today={is_today}>
    <h2>
      {words.day_name(day)}
      <small>
        if hauls.is_empty() { "No trucks" } else { {words.loads(hauls.sum(haul => haul.loads))} }
      </small>
    </h2>
    <div class="hauls">
      for haul in hauls key haul.deal_id {
        <a class="haul" href="/deals/{haul.deal_id}">
          <b>"{haul.loads}"</b>
          <span class="two-lines">
            <span>"{haul.dig.name} → {haul.fill.name}"</span>
            <small><SoilTag soil={haul.soil}/></small>
            if haul.lost_approval { <span class="status danger">{stopped}</span> }
          </span>
        </a>
      }
    </div>
  </li>
}

fn later(day: Date, days: Int) -> Date { day.plus_days(days) else day }

fn download(week: Week) {
  var sheet =
    csv.Writer.for_people(',', [:general, :words, :words, :words, :words, :words, :general])
  sheet.write_row(["Date", "From", "From location", "To", "To location", "Soil", "Loads", "Note"])
  for haul in week.hauls {
    (dig, fill) = (haul.dig, haul.fill)
    sheet.write_row([
      "{haul.day}",
      dig.name,
      dig.location,
      fill.name,
      fill.location,
      "{haul.soil.label}",
      "{haul.loads}",
      if haul.lost_approval { stopped } else { "" },
    ])
  }

  // Excel needs the first character to read the file as UTF-8.
  Files.download(File(["\u{feff}{sheet.take_text()}"], "trucks-{week.monday}.csv"))
}
