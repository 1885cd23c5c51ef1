// Reads a mill from its two CSV files.
import csv
import unicode
import ./mill { Lane, Mill, Stream }
import ./product { Limits, Product }
import ./units { Flow, Hours, Hundredths, Percent, Price, TenThousandths, Thousandths, Tonnes }

pub const grades_file = "grades.csv"
pub const streams_file = "streams.csv"

const grade_columns: List<Text> = [
  "name", "price", "protein_min", "protein_max", "ash_min", "ash_max", "order",
]

const stream_columns: List<Text> = ["name", "flow", "protein", "ash", "reach", "lane"]

// The message says which file and line.
pub data BadTable { message: Text }

// `number` is the one that a spreadsheet shows.
data Row { file: Text, number: Size, headings: List<Text>, cells: List<Text> }

pub fn read_mill(grades_text: Str, streams_text: Str, hours: Hours) -> Mill {
  var built = read_grades(grades_text, hours), names = Set<Text>()
  lanes = Map.of_pairs(
    List.filled_by(
      built.products.size,
      lane => (unicode.name_key(built.products[lane].name), Lane(lane)),
    )
  )
  for row in read_rows(streams_file, streams_text, stream_columns) {
    // allow(slow-guard): it only looks through one spout's reach.
    built.add_stream(row.stream(row.new_name(edit names), lanes))
  }

  built
}

// Returns the table that `saved` was read from, with the lanes of `arranged`. Only the cells that
// differ are written, so the miller's other columns and formatting stay as they are.
pub fn with_lanes(streams_text: Str, saved: Mill, arranged: Mill) -> Text {
  var changes = List<csv.Change>()
  for at, row in read_rows(streams_file, streams_text, stream_columns) {
    lane = arranged.streams[at].lane
    if lane == saved.streams[at].lane { continue }
    changes.push(:set(row.number, row.position("lane"), arranged.products[lane].name))
  }

  csv.with_changes(streams_text, csv.Writer.for_programs(','), changes) catch _ {
    panic("the text has just been read, and has these rows")
  }
}

fn read_grades(text: Str, hours: Hours) -> Mill {
  var grades = List<Product>(), feed: Product? = none, names = Set<Text>()
  for row in read_rows(grades_file, text, grade_columns) {
    found = row.product(row.new_name(edit names))
    if unicode.name_key(found.name) != "feed" {
      grades.push(found)
    } else if found == Product { name: found.name, price: found.price } {
      feed = found
    } else {
      fail row.problem("feed takes whatever is left, so it can't have limits or an order")
    }
  }

  last = feed
    else fail BadTable { message: "{grades_file}: it needs a row named Feed, with its price" }
  Mill.new(grades, last.name, last.price, hours)
}

fn read_rows(file: Str, text: Str, columns: [Text]) -> List<Row> {
  var rows = List<Row>()
  {
    // A named reader would refuse the miller's other columns if two had the same heading.
    var reader = csv.reader(text, ',')
    headings = if reader.next() { reader.row.map(name => name.trim().lower_ascii()) } else { [] }
    check_headings(file, headings, columns)

    while reader.next() {
      if reader.row.all(cell => cell.is_blank()) { continue }
      if reader.row.size != headings.size {
        fail csv.ParseError { line: reader.line, kind: :wrong_cell_count }
      }

      rows.push(Row { file, number: reader.row_number, headings, cells: reader.row })
    }
  } catch csv.ParseError(e) {
    fail BadTable { message: "{file}, line {e.line}: {e.kind.message()}" }
  }

  rows
}

// Every column has to be there, so that a misspelled heading can't switch off a limit.
fn check_headings(file: Str, headings: [Text], columns: [Text]) {
  for column in columns {
    count = headings.count(heading => heading == column)
    if count == 0 {
      fail BadTable { message: "{file}: it needs a column named {column}" }
    }

    if count > 1 {
      fail BadTable { message: "{file}: more than one column is named {column}" }
    }
  }
}

fn Row.problem(self, what: Str) -> BadTable {
  BadTable { message: "{@file}, row {@number}: {what}" }
}

fn Row.position(self, column: Str) -> Size {
  @headings.find_where(heading => heading == column) else panic("read_rows checks the columns")
}

fn Row.cell(self, column: Str) -> Str { unicode.trim(@cells[@position(column)]) }

fn Row.new_name(self, edit taken: Set<Text>) -> Text {
  name = @cell("name")
  if name.is_empty() { fail @problem("the name is blank") }
  if name.char_list().any(char => char.is_unsafe_to_print()) {
    fail @problem("the name has a control character")
  }

  if not taken.add(unicode.name_key(name)) { fail @problem("the name {name} is used twice") }
  name
}

fn Row.product(self, name: Str) -> Product {
  if name.has('|') {
    fail @problem("a grade's name can't have a |, which separates lanes in a reach")
  }

  Product {
    name,
    price: @price(),
    protein: @limits("protein_min", "protein_max"),
    ash: @limits("ash_min", "ash_max"),
    order: if @cell("order").is_empty() { 0 } else { @order() },
  }
}

fn Row.limits(self, low_column: Str, high_column: Str) -> Limits {
  low: Percent = if @cell(low_column).is_empty() { 0 } else { @percent(low_column) }
  high: Percent = if @cell(high_column).is_empty() { 100 } else { @percent(high_column) }
  if low > high { fail @problem("{low_column} is above {high_column}") }
  Limits { low, high }
}

fn Row.stream(self, name: Str, lanes: Map<Text, Lane>) -> Stream {
  var reach = List<Lane>()
  for part in @cell("reach").split('|') { reach.push_unique(@lane_named(part, "reach", lanes)) }
  lane = @lane_named(@cell("lane"), "lane", lanes)
  if not reach.has(lane) {
    fail @problem("{name} is set to {@cell("lane")}, which isn't in its reach")
  }

  Stream {
    name,
    flow: @flow(),
    protein: @percent("protein"),
    ash: @percent("ash"),
    reach: reach.sorted(),
    lane,
  }
}

fn Row.lane_named(self, name: Str, column: Str, lanes: Map<Text, Lane>) -> Lane {
  lanes.get(unicode.name_key(name))
    else fail @problem("{column} has \"{name}\", which isn't in {grades_file}")
}

fn Row.bad_number(self, column: Str, range: Str, places: Int) -> BadTable {
  @problem("{column} must be {range}, with up to {places} decimals, not \"{@cell(column)}\"")
}

fn Row.flow(self) -> Flow {
  if Thousandths.read(@cell("flow")) is some(number) and Flow.of(number) is some(flow) {
    return flow
  }

  fail @bad_number("flow", "0 to 1000000 kg an hour", 3)
}

fn Row.percent(self, column: Str) -> Percent {
  if TenThousandths.read(@cell(column)) is some(number) and Percent.of(number) is some(percent) {
    return percent
  }

  fail @bad_number(column, "0 to 100 percent", 4)
}

fn Row.price(self) -> Price {
  if Hundredths.read(@cell("price")) is some(number) and Price.of(number) is some(price) {
    return price
  }

  fail @bad_number("price", "0 to 1000000000 a tonne", 2)
}

fn Row.order(self) -> Tonnes {
  if Thousandths.read(@cell("order")) is some(number) and Tonnes.of(number) is some(order) {
    return order
  }

  fail @bad_number("order", "0 to 1000000 tonnes", 3)
}
