// Columns for the tables that have a row for each treatment, which stay in the treatments' order.
import extra/data_table { Column }
import ../rules/statistics
import ../words

// A column's width is estimated from its texts, in pixels. A heading's letters are smaller than a
// figure's, and one that's too long for the widest column takes more lines.
const heading_padding = 28
const heading_letter_width = 7
const narrowest_for_heading = 80
const widest_for_heading = 160
const figure_padding = 24
const figure_letter_width = 9

pub fn heading(field: Str, label: Str) -> Column {
  data_table.column(field, label, sortable: false, cell_class: "wrap")
}

// It's only as wide as its heading needs, and any texts that have to be shown whole, so that a row
// of figures fits beside the keypad.
pub fn figure(field: Str, label: Str, whole: [Text] = []) -> Column {
  for_heading = heading_padding + heading_letter_width * label.char_count()
  longest = whole.map(text => text.char_count()).max() else 0
  for_figures = figure_padding + figure_letter_width * longest
  width = max(for_heading.clamp(narrowest_for_heading, widest_for_heading), for_figures)
  data_table.column(field, label, sortable: false, width: width, numeric: true)
}

// What the "vs" column says in a row, given each row's time. They're compared with the first.
pub fn change_from_first(times: [F64?], row: Size) -> Text {
  if row == 0 { return "–" }
  words.percent_change(statistics.percent_longer(times[row], times[0]))
}
