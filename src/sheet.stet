// Writes the sheet of spout settings that's handed to the next shift.
import unicode
import ./by_name { Settings, settings_of }
import ./earlier { Earlier }
import ./figures
import ./mill { Mill }
import ./sheet_layout { Table, mark, time_line, title, value_label, warning_line }

// What a sheet says, apart from its time and its marks.
pub data Sheet { settings: Settings, body: Text }

pub fn Sheet.of(mill: Mill) -> Sheet {
  Sheet { settings: settings_of(mill), body: body(mill, Earlier.new(Map(), Map())) }
}

pub fn page(mill: Mill, earlier: Earlier, printed_at: Str) -> Text {
  "{title}\n{time_line(printed_at)}\n\n{body(mill, earlier)}"
}

fn body(mill: Mill, earlier: Earlier) -> Text {
  "{warnings(mill)}{spouts(mill, earlier)}\n"
    + "Expected in a day of {figures.hours(mill.hours)} hours\n{products(mill)}\n"
    + "{value_label}{figures.money(mill.day_value())}\n"
}

fn warnings(mill: Mill) -> Text {
  var text = ""
  for lane, product in mill.products {
    problem = match mill.status(lane) {
      :outside_limits => "is outside its limits, and is valued as feed"
      :short => "is short of its order"
      :passes | :empty => continue
    }

    text.add(warning_line("{product.name} {problem}") + "\n")
  }

  if text.is_empty() { text } else { "{text}\n" }
}

fn spouts(mill: Mill, earlier: Earlier) -> Text {
  var rows: List<List<Text>> = [Table.spouts.first_headings()]
  for stream in mill.streams {
    product = mill.products[stream.lane].name
    var row: List<Text> = [stream.name, figures.flow(stream.flow), product]
    if earlier.turn_from(stream.name, product) is some(before) { row.push("{mark}{before}") }
    rows.push(row)
  }

  unicode.format_table(rows, [:left, :right])
}

fn products(mill: Mill) -> Text {
  var rows: List<List<Text>> = [
    Table.products.first_headings() + ["Ash", "Limits", "Tonnes", "Order", "Value"],
  ]
  for lane, product in mill.products {
    blend = mill.blends[lane]
    rows.push([
      product.name,
      figures.protein(blend, product),
      figures.limits(product.protein),
      figures.ash(blend, product),
      figures.limits(product.ash),
      figures.tonnes(blend, product, mill.hours),
      figures.order(product),
      figures.money(mill.lane_value(lane)),
    ])
  }

  unicode.format_table(rows, [:left, :right, :left, :right, :left, :right, :right, :right])
}
