// Every match for a manager's sites, or for a consultant, every match there is.
import router
import extra/data_table
import ../../share/words
import ../../src/matches
import ../../src/sites { SiteSummary }
import ./shell { Shell }
import ./tags { SiteName, SoilTag }

fn columns() -> List<data_table.Column> {
  [
    data_table.column("dig.name", "From", cell_class: "wrap", also_shows: ["dig.manager"]),
    data_table.column("fill.name", "To", cell_class: "wrap", also_shows: ["fill.manager"]),
    data_table.column("soil", "Soil"),
    data_table.column("first_day", "Shared days"),
    data_table.column("loads", "Most loads"),
  ]
}

view MatchesScreen() at "/matches" in Shell {
  live matches = await Server.matches.list()
  live board = await Server.sites.board()
  live table = data_table.table(@matches, it => "{it.dig.id} {it.fill.id}", columns())

  <title>"Matches"</title>
  <header>
    <hgroup>
      <h1>"Matches"</h1>
      <p>
        "Sites with approved soil and days in common, after the deals that they've already agreed."
      </p>
    </hgroup>
    <data_table.Search table={@table}/>
  </header>
  <data_table.Table table={@table} label="Matches" empty="There are no matches yet.">
    view cell(found, field) {
      match field {
        "dig.name" => <SiteName site={found.dig}/>
        "fill.name" => <SiteName site={found.fill}/>
        "soil" => <SoilTag soil={found.soil}/>
        "first_day" => <div class="two-lines">
          <span>{words.days(found.days)}</span>
          <small>{words.span(found.first_day, found.last_day)}</small>
        </div>
        else => <a class="row-link" href="/matches/{found.dig.id}/{found.fill.id}">
          <strong>{words.loads(found.loads)}</strong>
        </a>
      }
    }
  </data_table.Table>
  <data_table.Footer table={@table}/>
  <section>
    <h2>"Compare any two sites"</h2>
    <form class="compare" on.submit={compare(form)}>
      <SitePicker
        label="Dirt available"
        name="dig_id"
        sites={@board.filter(it => it.kind is :dig)}
      />
      <SitePicker label="Dirt wanted" name="fill_id" sites={@board.filter(it => it.kind is :fill)}/>
      <button>"Compare"</button>
    </form>
  </section>
}

fn compare(dig_id: Text, fill_id: Text) { router.push("/matches/{dig_id}/{fill_id}") }

view SitePicker(label: Str, sites: List<SiteSummary>, ...select) {
  <div>
    <label>
      {label}
      <select required ...>
        <option value="">"Choose a site"</option>
        for site in sites.sorted_by(it => it.posting.name.lower_ascii()) {
          <option value={site.id}>{site.posting.name}</option>
        }
      </select>
    </label>
  </div>
}
