// The sheet of spout settings that's handed to the next shift.
import unicode { display_width, name_key }
import ./earlier { Earlier }
import ./figures
import ./mill { Mill, Settings }

pub const title = "SPOUT SETTINGS FOR THE NEXT SHIFT"

const after_time = ". Check every spout."
const mark = "<- TURN from "
const lane_heading = "Set to"

// What `unicode.format_table` puts between columns.
const gap = "  "

// What a sheet says, apart from its time and its marks.
pub data Sheet { settings: Settings, body: Text }

pub fn Sheet.of(mill: Mill) -> Sheet {
  Sheet { settings: mill.settings(), body: body(mill, Earlier.new(Map(), Map())) }
}

// What's in spouts.txt. A sheet is frozen because the interface's state is copied at every key.
pub type SheetFile = missing | unreadable | not_a_sheet | holds(Frozen<Sheet>)

pub fn SheetFile.settings(self) -> Settings {
  if self is :holds(found) { found.value.settings } else { Map() }
}

pub fn settings(mill: Mill, earlier: Earlier, printed_at: Str) -> Text {
  "{title}\nPrinted {printed_at}{after_time}\n\n{body(mill, earlier)}"
}

fn body(mill: Mill, earlier: Earlier) -> Text {
  "{warnings(mill)}{spouts(mill, earlier)}\n"
    + "Expected in a day of {figures.hours(mill.hours)} hours\n{products(mill)}\n"
    + "Day's value: {figures.money(mill.day_value())}\n"
}

fn warnings(mill: Mill) -> Text {
  var text = ""
  for lane, product in mill.products {
    match mill.status(lane) {
      :outside_limits =>
        text.add("WARNING: {product.name} is outside its limits, and is valued as feed.\n")
      :short => text.add("WARNING: {product.name} is short of its order.\n")
      :passes | :empty => {}
    }
  }

  if text.is_empty() { text } else { "{text}\n" }
}

fn spouts(mill: Mill, earlier: Earlier) -> Text {
  var rows: List<List<Text>> = [["Spout", "kg/h", lane_heading]]
  for stream in mill.streams {
    product = mill.products[stream.lane].name
    var row: List<Text> = [stream.name, figures.flow(stream.flow), product]
    if earlier.turn_from(stream.name, product) is some(before) { row.push("{mark}{before}") }
    rows.push(row)
  }

  unicode.format_table(rows, [:left, :right])
}

fn products(mill: Mill) -> Text {
  var rows: List<List<Text>> = [
    ["Product", "Protein", "Limits", "Ash", "Limits", "Tonnes", "Order", "Value"],
  ]
  for lane, product in mill.products {
    blend = mill.blends[lane]
    rows.push([
      product.name,
      figures.protein(blend, product),
      figures.limits(product.protein),
      figures.ash(blend, product),
      figures.limits(product.ash),
      figures.tonnes(blend, product, mill.hours),
      figures.order(product),
      figures.money(mill.lane_value(lane)),
    ])
  }

  unicode.format_table(rows, [:left, :right, :left, :right, :left, :right, :right, :right])
}

// Reads what `settings` wrote, or returns none if this isn't a whole sheet. A name may have spaces,
// figures or a mark's own words in it, so the tables are cut by the widths of their columns.
pub fn read(page: Str) -> Sheet? {
  lines = page.lines()
  paragraphs = lines.split_where(line => line.is_empty())
  [first, time] = paragraphs[0] else return none
  if first != title or not time.starts_with("Printed ") or not time.ends_with(after_time) {
    return none
  }

  at = try paragraphs.find_where(rows => rows.first() is some(row) and row.starts_with("Spout"))
  [spout_table, products_part, [value, ..], ..] = paragraphs[at..] else return none
  if products_part.is_empty() or not value.starts_with("Day's value: ") { return none }
  rows = try read_spouts(spout_table, try read_table(products_part[1..], "Protein"))

  var unmarked = paragraphs.map(paragraph => paragraph.join("\n"))
  unmarked[at] = spout_table[0] + rows.map(row => "\n{row.start}{gap}{row.rest}").join("")
  Sheet {
    settings: Map.of(rows, row => (name_key(row.name()), row.rest)),
    body: unmarked[1..].join("\n\n") + "\n",
  }
}

// `start` is a row's first two cells, which are a name and a figure, and `rest` is the others.
data Row { start: Text, rest: Text }

fn Row.name(self) -> Text { @start.cut_last(' ').0.trim_end() }

// Returns the rows below the headings. Each figure ends in the same column as its heading.
fn read_table(lines: [Str], figure_heading: Str) -> List<Row>? {
  (before, some(_)) = (try lines.first()).cut_text(figure_heading) else return none
  var rows = List<Row>()
  for line in lines[1..] {
    (start, rest) = cut_at_column(line, before.size + figure_heading.size)
    rows.push(Row { start, rest: try rest.strip_prefix(gap) })
  }

  rows
}

// Returns the spouts' rows without their marks. The marks have no heading, so the lanes' column is
// taken to be the narrowest that has room for each product with flour, and has a product in each
// row.
fn read_spouts(lines: [Str], product_rows: [Row]) -> List<Row>? {
  rows = try read_table(lines, "kg/h")
  names = Set.of(product_rows.map(row => row.name()))
  with_flour = product_rows.filter(row => not row.start.ends_with("-"))
  least = lane_column_width(with_flour.map(row => row.name()))
  widths = Set.of(names.map(name => max(display_width(name), least)))
  for width in widths.keys().sorted() {
    unmarked = without_marks(rows, width, names) else continue
    if lane_column_width(unmarked.map(row => row.rest)) == width { return unmarked }
  }

  none
}

fn lane_column_width(lanes: [Text]) -> Int {
  max(lanes.map(lane => display_width(lane)).max() else 0, lane_heading.size)
}

fn without_marks(rows: [Row], lane_width: Int, lanes: Set<Text>) -> List<Row>? {
  var unmarked = List<Row>()
  for row in rows {
    (padded, rest) = cut_at_column(row.rest, lane_width + gap.size)
    lane = padded.trim_end()
    if not lanes.has(lane) or not (rest.is_empty() or rest.starts_with(mark)) { return none }
    unmarked.push(Row { start: row.start, rest: lane })
  }

  unmarked
}

fn cut_at_column(line: Str, column: Int) -> (Str, Str) {
  at = unicode.truncate(line, column, ellipsis: "").size
  (line[..at], line[at..])
}
