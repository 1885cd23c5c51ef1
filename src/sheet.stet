// The sheet of spout settings that's handed to the next shift.
import unicode { name_key }
import ./figures
import ./mill { Mill }

// `was` has the settings from before the miller's changes, so that those spouts stand out.
pub fn settings(mill: Mill, was: Map<Text, Text>, printed_at: Str) -> Text {
  "SPOUT SETTINGS FOR THE NEXT SHIFT\nPrinted {printed_at}. Check every spout.\n\n"
    + "{warnings(mill)}{spouts(mill, was)}\n"
    + "Expected in a day of {figures.hours(mill.hours)} hours\n{products(mill)}\n"
    + "Day's value: {figures.money(mill.day_value())}\n"
}

fn warnings(mill: Mill) -> Text {
  var text = ""
  for lane, product in mill.products {
    match mill.status(lane) {
      :outside_limits =>
        text.add("WARNING: {product.name} is outside its limits, and is valued as feed.\n")
      :short => text.add("WARNING: {product.name} is short of its order.\n")
      :passes | :empty => {}
    }
  }

  if text.is_empty() { text } else { "{text}\n" }
}

fn spouts(mill: Mill, was: Map<Text, Text>) -> Text {
  var rows: List<List<Text>> = [["Spout", "kg/h", "Set to"]]
  for stream in mill.streams {
    product = mill.products[stream.lane].name
    var row: List<Text> = [stream.name, figures.flow(stream.flow), product]
    if was.get(name_key(stream.name)) is some(before) and name_key(before) != name_key(product) {
      row.push("<- TURN from {before}")
    }

    rows.push(row)
  }

  unicode.format_table(rows, [:left, :right])
}

fn products(mill: Mill) -> Text {
  var rows: List<List<Text>> = [
    ["Product", "Protein", "Limits", "Ash", "Limits", "Tonnes", "Order", "Value"],
  ]
  for lane, product in mill.products {
    blend = mill.blends[lane]
    rows.push([
      product.name,
      figures.protein(blend, product),
      figures.limits(product.protein),
      figures.ash(blend, product),
      figures.limits(product.ash),
      figures.tonnes(blend, product, mill.hours),
      figures.order(product),
      figures.money(mill.lane_value(lane)),
    ])
  }

  unicode.format_table(rows, [:left, :right, :left, :right, :left, :right, :right, :right])
}
