// Every site that's looking for a match.
import fields
import time { Date }
import extra/data_table { DataTable }
import ../../share/posting { Kind }
import ../../share/soil { Soil }
import ../../share/words
import ../../src/sites { SiteSummary }
import ./posting_screens { PostButtons }
import ./shell { Shell }
import ./soil_column { soil_column }
import ./tags { KindTag, SoilTag }

data Row {
  id: Text,
  name: Text,
  location: Text,
  manager: Text,
  kind: Kind,
  soil: Soil,
  approval: Text,
  first_day: Date,
  last_day: Date,
  weekdays: Text,
  loads_per_day: Int,
  loads_left: Int,
}

Row is fields.Fields

fn Row.new(site: SiteSummary) -> Row {
  plan = site.posting.plan
  Row {
    id: site.id,
    name: site.posting.name,
    location: site.posting.location,
    manager: site.manager,
    kind: site.kind,
    soil: site.posting.soil,
    approval: approval_of(site),
    first_day: plan.first_day,
    last_day: plan.last_day,
    weekdays: words.weekdays(plan.weekdays),
    loads_per_day: plan.loads_per_day,
    loads_left: site.left,
  }
}

// A fill's row has the class that it asks for, and this says what the consultant made of that.
fn approval_of(site: SiteSummary) -> Text {
  if site.kind is :dig { return "" }
  soils = site.review?.decision.soils else return "Awaiting review"
  if not soils.has(site.posting.soil) { return "Not approved" }
  if soils.size == 1 { "Approved" } else { "Approved, and {soils.size - 1} more" }
}

fn columns() -> List<data_table.Column> {
  kinds = Kind.all.map(kind => data_table.FilterOption { value: kind.name, label: kind.label })
  [
    data_table.column("name", "Site", cell_class: "wrap", also_shows: ["location", "manager"]),
    data_table.column("kind", "Kind", options: kinds),
    soil_column("soil", "Soil", has_filter: true),
    data_table.column("first_day", "Working dates"),
    data_table.column("loads_per_day", "Loads a day"),
    data_table.column("loads_left", "Loads left"),
  ]
}

view BoardScreen() at "/board" in Shell {
  live board = await Server.sites.board()
  live table = data_table.table(
    @board.map(site => Row(site)),
    row => row.id,
    columns(),
    default_sort: "first_day",
  )

  <title>"The board"</title>
  <header>
    <hgroup>
      <h1>"The board"</h1>
      <p>"Every site that has soil to remove, or needs fill."</p>
    </hgroup>
    <PostButtons/>
  </header>
  <DataTable table={@table} label="Sites" empty="No sites are on the board yet.">
    view cell(row, field) {
      match field {
        "name" => <div class="two-lines">
          <a class="row-link" href="/sites/{row.id}">{row.name}</a>
          <small>"{row.location} · {row.manager}"</small>
        </div>
        "kind" => <KindTag kind={row.kind}/>
        "soil" => <div class="two-lines">
          <SoilTag soil={row.soil}/><small>{row.approval}</small>
        </div>
        "first_day" => <div class="two-lines">
          <span>{words.span(row.first_day, row.last_day)}</span><small>{row.weekdays}</small>
        </div>
        else => "{@table.cell_text(row, field)}"
      }
    }
  </DataTable>
}
