// Every match for a manager's sites, or for a consultant, every match there is.
import extra/data_table
import ../../share/words
import ../../src/matches
import ./shell { Shell }
import ./tags { SiteName, SoilTag }

fn columns() -> List<data_table.Column> {
  [
    data_table.column("dig.name", "From", cell_class: "wrap", also_shows: ["dig.manager"]),
    data_table.column("fill.name", "To", cell_class: "wrap", also_shows: ["fill.manager"]),
    data_table.column("soil", "Soil"),
    data_table.column("first_day", "Shared days"),
    data_table.column("loads", "Most loads"),
  ]
}

view MatchesScreen() at "/matches" in Shell {
  live matches = await Server.matches.list()
  live table = data_table.table(@matches, it => "{it.dig.id} {it.fill.id}", columns())

  <title>"Matches"</title>
  <header>
    <hgroup>
      <h1>"Matches"</h1>
      <p>
        "Sites with approved soil and days in common, after the deals that they've already agreed."
      </p>
    </hgroup>
    <data_table.Search table={@table}/>
  </header>
  <data_table.Table table={@table} label="Matches" empty="There are no matches yet.">
    view cell(found, field) {
      match field {
        "dig.name" => <SiteName site={found.dig}/>
        "fill.name" => <SiteName site={found.fill}/>
        "soil" => <SoilTag soil={found.soil}/>
        "first_day" => <div class="two-lines">
          <span>{words.days(found.days)}</span>
          <small>{words.span(found.first_day, found.last_day)}</small>
        </div>
        else => <a class="row-link" href="/matches/{found.dig.id}/{found.fill.id}">
          <strong>{words.loads(found.loads)}</strong>
        </a>
      }
    }
  </data_table.Table>
  <data_table.Footer table={@table}/>
}
