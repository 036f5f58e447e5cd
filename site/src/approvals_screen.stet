// What each fill on the board may take. Those that wait for a review come first, even from off it.
import fields
import extra/data_table
import ../../share/soil { Soil }
import ../../src/sites { SiteSummary }
import ./review { ReviewAgain, ReviewDialog }
import ./shell { Shell }
import ./soil_column { soil_column }
import ./tags { SoilTag }

data Row {
  id: Text,
  name: Text,
  location: Text,
  asks_for: Soil,
  may_take: Text,
  is_up_to_date: Bool,
}

Row is fields.Fields

fn Row.new(site: SiteSummary) -> Row {
  posting = site.posting
  Row {
    id: site.id,
    name: posting.name,
    location: posting.location,
    asks_for: posting.soil,
    may_take: (site.review?.decision.soils else []).map(soil => soil.label).join(", "),
    is_up_to_date: site.wait is none,
  }
}

fn columns() -> List<data_table.Column> {
  [
    data_table.column("name", "Receiving site", cell_class: "wrap", also_shows: ["location"]),
    soil_column("asks_for", "Asks for"),
    data_table.column("may_take", "May take", sortable: false, cell_class: "wrap"),
    data_table.column("is_up_to_date", "Review"),
  ]
}

view ApprovalsScreen() at "/approvals" in Shell {
  live listed = await Server.sites.fills()
  live fills = Map.of(@listed, site => (site.id, site))
  live table = data_table.table(
    @fills.values().map(site => Row(site)),
    row => row.id,
    columns(),
    default_sort: "is_up_to_date",
  )
  var reviewing: Text = ""

  <title>"Approvals"</title>
  <header>
    <hgroup>
      <h1>"Approvals"</h1>
      <p>"A site is only matched with the soil classes that a consultant has approved for it."</p>
    </hgroup>
    <div><data_table.Search table={@table}/></div>
  </header>
  <data_table.Table
    table={@table}
    label="Receiving sites"
    empty="No receiving sites are on the board."
  >
    view cell(row, field) {
      site = @fills.get(row.id) else return
      match field {
        "name" => <div class="two-lines">
          <a href="/sites/{row.id}">{row.name}</a><small>{row.location}</small>
        </div>
        "asks_for" => <SoilTag soil={row.asks_for}/>
        "may_take" => <Approved site={site}/>
        else => if site.may_review {
          <button
            class="small"
            class.primary={not row.is_up_to_date}
            aria-label="Review {row.name}"
            on.click={@reviewing = row.id}
          >
            if row.is_up_to_date { "Change" } else { "Review" }
          </button>
        }
      }
    }
  </data_table.Table>
  <data_table.Footer table={@table}/>
  if @fills.get(@reviewing) is some(site) { <ReviewDialog site={site} on.close={@reviewing = ""}/> }
}

view Approved(site: SiteSummary) {
  if site.review is some(review) {
    <div class="row">
      for soil in review.decision.soils { <SoilTag soil={soil}/> }
      if review.decision.soils.is_empty() { <span class="status danger">"Nothing"</span> }
    </div>
    <ReviewAgain site={site}/>
  } else {
    <span class="status warning">"Not reviewed yet"</span>
  }
}
