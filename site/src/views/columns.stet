// Columns for the tables that have a row for each treatment, which stay in the treatments' order.
import extra/data_table { Column }

pub fn heading(field: Str, label: Str) -> Column {
  data_table.column(field, label, sortable: false, cell_class: "wrap")
}

// It's only as wide as its heading needs, and any texts that have to be shown whole, so that a row
// of figures fits beside the keypad.
pub fn figure(field: Str, label: Str, whole: [Text] = []) -> Column {
  longest = whole.map(text => text.char_count()).max() else 0
  width = max((28 + 7 * label.char_count()).clamp(80, 160), 24 + 9 * longest)
  data_table.column(field, label, sortable: false, width: width, numeric: true)
}
