// A table of matches.
import extra/data_table
import ../../share/posting { Kind }
import ../../share/words
import ../../src/matches { Match }
import ./soil_column { soil_column }
import ./tags { SiteName, SoilTag }

fn columns(own_side: Kind?) -> List<data_table.Column> {
  all: List<data_table.Column> = [
    data_table.column("dig.name", "From", cell_class: "wrap", also_shows: ["dig.manager"]),
    data_table.column("fill.name", "To", cell_class: "wrap", also_shows: ["fill.manager"]),
    soil_column("soil", "Soil"),
    data_table.column("first_day", "Shared days"),
    data_table.column("loads", "Could exchange"),
  ]

  side = own_side else return all
  all.filter(column => column.field != "{side.name}.name")
}

// On one site's page, `own_side` is that site's kind, whose column is left out.
pub view MatchTable(matches: List<Match>, empty: Str, own_side: Kind? = none) {
  live table = data_table.table(matches, it => "{it.dig.id} {it.fill.id}", columns(own_side))
  live largest = matches.map(it => it.loads).max() else 1

  if own_side is none { <data_table.Toolbar table={@table}/> }
  <data_table.Table table={@table} label="Matches" class="matches" empty={empty}>
    view cell(found, field) {
      match field {
        "dig.name" => <SiteName site={found.dig} shows_location={own_side is not none}/>
        "fill.name" => <SiteName site={found.fill} shows_location={own_side is not none}/>
        "soil" => <div class="two-lines">
          <SoilTag soil={found.soil}/>
          if not found.is_asked_for { <small>"Approved, but not first choice"</small> }
        </div>
        "first_day" => <div class="two-lines">
          <span>{words.days(found.days)}</span>
          <small>{words.span(found.first_day, found.last_day)}</small>
        </div>
        else => <div class="two-lines amount">
          <a class="row-link" href="/matches/{found.dig.id}/{found.fill.id}">
            {words.loads(found.loads)}
          </a>
          <span class="meter" aria-hidden="true">
            <span style.width="{found.loads * 100 / @largest}%"></span>
          </span>
        </div>
      }
    }
  </data_table.Table>
  if own_side is none or @table.page_count > 1 { <data_table.Footer table={@table}/> }
}
