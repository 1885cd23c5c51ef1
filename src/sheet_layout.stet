// The words and the layout that the sheet's writer and its reader have to agree on.

pub const title = "SPOUT SETTINGS FOR THE NEXT SHIFT"
pub const mark = "<- TURN from "
pub const value_label = "Day's value: "

// Both of the sheet's tables begin with a column of names and a column of figures.
pub table Table | name_heading: Str | figure_heading: Str | third_heading: Str {
  spouts        | "Spout"           | "kg/h"              | "Set to"
  products      | "Product"         | "Protein"           | "Limits"
}

pub fn Table.first_headings(self) -> List<Text> { [@name_heading, @figure_heading, @third_heading] }

// What `unicode.format_table` puts between columns.
pub const gap = "  "

const before_time = "Printed "
const after_time = ". Check every spout."

pub fn time_line(printed_at: Str) -> Text { "{before_time}{printed_at}{after_time}" }

pub fn is_time_line(line: Str) -> Bool {
  line.starts_with(before_time) and line.ends_with(after_time)
}

const before_warning = "WARNING: "
const after_warning = "."

pub fn warning_line(problem: Str) -> Text { "{before_warning}{problem}{after_warning}" }

pub fn is_warning_line(line: Str) -> Bool {
  line.starts_with(before_warning) and line.ends_with(after_warning)
}
