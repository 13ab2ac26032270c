// Columns for the tables that have a row for each treatment, which stay in the treatments' order.
import extra/data_table { Column }

pub fn heading(field: Str, label: Str) -> Column {
  data_table.column(field, label, sortable: false)
}

pub fn figure(field: Str, label: Str) -> Column {
  data_table.column(field, label, sortable: false, numeric: true)
}
