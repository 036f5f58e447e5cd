// The sites that consultants have taken off the board.
import extra/data_table
import ../../src/sites { SiteLink }

fn columns() -> List<data_table.Column> {
  [
    data_table.column("name", "Site", cell_class: "wrap"),
    data_table.column("location", "Location", cell_class: "wrap"),
    data_table.column("manager", "Manager", cell_class: "wrap"),
  ]
}

pub view HeldTable(sites: List<SiteLink>) {
  live table = data_table.table(sites, site => site.id, columns(), default_sort: "name")

  if sites.size > data_table.Query {}.page_size { <data_table.Toolbar table={@table}/> }
  <data_table.Table table={@table} label="Held sites" class="held">
    view cell(site, field) {
      match field {
        "name" => <a class="row-link" href="/sites/{site.id}">{site.name}</a>
        else => "{@table.cell_text(site, field)}"
      }
    }
  </data_table.Table>
  if @table.page_count > 1 { <data_table.Footer table={@table}/> }
}
