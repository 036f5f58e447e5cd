// A table's column for a soil class.
import extra/data_table { Column, FilterOption }
import ../../share/soil { Soil }

// The search only knows a class by its label if the column lists the labels as options.
pub fn soil_column(field: Str, label: Str, has_filter: Bool = false) -> Column {
  options = Soil.all.map(soil => FilterOption { value: soil.name, label: soil.label })
  Column { ..data_table.column(field, label, options: options), filter: has_filter }
}
