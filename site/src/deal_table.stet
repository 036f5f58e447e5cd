// Lists of deals, and the screen that has them all.
import extra/data_table
import ../../share/stage { Stage }
import ../../share/words
import ../../src/deals { DealSummary }
import ./shell { Shell }
import ./soil_column { soil_column }
import ./tags { SiteName, SoilTag, StageBadge }

fn columns() -> List<data_table.Column> {
  stages = Stage.all.map(stage => data_table.FilterOption { value: stage.name, label: stage.label })
  [
    data_table.column("dig.name", "From", cell_class: "wrap", also_shows: ["dig.manager"]),
    data_table.column("fill.name", "To", cell_class: "wrap", also_shows: ["fill.manager"]),
    soil_column("soil", "Soil"),
    data_table.column("first_day", "Dates"),
    data_table.column("loads", "Loads"),
    data_table.column("stage", "Status", options: stages),
  ]
}

view DealsScreen() at "/deals" in Shell {
  live deals = await Server.deals.list()

  <title>"Deals"</title>
  <hgroup>
    <h1>"Deals"</h1>
    <p>"Offers and agreements. An offer holds no room until it's accepted."</p>
  </hgroup>
  <DealTable deals={@deals} has_toolbar={true}/>
}

pub view DealTable(deals: List<DealSummary>, has_toolbar: Bool = false) {
  live table = data_table.table(
    deals.sorted_by(deal => deal.first_day?.day_number() else Int.max_value()),
    deal => deal.id,
    columns(),
    default_sort: "stage",
  )

  if has_toolbar { <data_table.Toolbar table={@table}/> }
  <data_table.Table
    table={@table}
    label="Deals"
    class="deals"
    empty="There are no deals yet. Each one starts from a match."
  >
    view cell(deal, field) {
      match field {
        "dig.name" => <SiteName site={deal.dig}/>
        "fill.name" => <SiteName site={deal.fill}/>
        "soil" => <SoilTag soil={deal.soil}/>
        "first_day" => <div class="two-lines">
          if (deal.first_day, deal.last_day) is (some(first), some(last)) {
            <span>{words.span(first, last)}</span>
            <small>"Up to {deal.per_day} a day"</small>
          } else {
            <span class="muted">"No days"</span>
          }
        </div>
        "stage" => <div class="two-lines">
          <a
            class="row-link"
            href="/deals/{deal.id}"
            aria-label="{deal.dig.name} to {deal.fill.name}: {deal.stage.label}"
          >
            <StageBadge stage={deal.stage}/>
          </a>
          if deal.standing != deal.stage { <small>{deal.standing.label}</small> }
        </div>
        else => "{@table.cell_text(deal, field)}"
      }
    }
  </data_table.Table>
  if has_toolbar or @table.page_count > 1 { <data_table.Footer table={@table}/> }
}
