// A mill's two tables as a spreadsheet has them, where lanes go by name. Tests edit one and write
// it out as CSV, with none of the program's own code for that.
import ./mill { Mill }
import ./product { Product }
import ./units { Flow, Percent }

pub data StreamRow {
  name: Text,
  flow: Flow,
  protein: Percent,
  ash: Percent,
  reach: List<Text>,
  lane: Text,
}

pub data Workbook { grades: List<Product>, streams: List<StreamRow> }

pub fn Workbook.of(mill: Mill) -> Workbook {
  streams = mill.streams.map(stream => StreamRow {
    name: stream.name,
    flow: stream.flow,
    protein: stream.protein,
    ash: stream.ash,
    reach: stream.reach.map(lane => mill.products[lane].name),
    lane: mill.products[stream.lane].name,
  })

  Workbook { grades: mill.products, streams }
}

pub table OtherColumn | heading: Str {
  unnamed             | ""
  unit                | "unit"
  loud_unit           | " UNIT"
  lane_before         | "lane before"
}

// Ways to write the same table.
pub data Layout {
  first_column: u8 = 0,
  has_byte_order_mark: Bool = false,
  has_crlf: Bool = false,
  has_blank_rows: Bool = false,
  has_notes: Bool = false,
  other_columns: List<OtherColumn> = [],
  has_last_newline: Bool = true,
}

pub fn Workbook.grades_text(self, layout: Layout = Layout {}) -> Text {
  var rows: List<List<Text>> = [
    ["name", "price", "protein_min", "protein_max", "ash_min", "ash_max", "order"],
  ]
  for grade in @grades {
    Product { name, price, protein, ash, order } = grade
    rows.push([
      name,
      "{price}",
      "{protein.low}",
      "{protein.high}",
      "{ash.low}",
      "{ash.high}",
      "{order}",
    ])
  }

  layout.written(rows)
}

pub fn Workbook.streams_text(self, layout: Layout = Layout {}) -> Text {
  var rows: List<List<Text>> = [["name", "flow", "protein", "ash", "reach", "lane"]]
  for row in @streams {
    rows.push([row.name, "{row.flow}", "{row.protein}", "{row.ash}", row.reach.join("|"), row.lane])
  }

  layout.written(rows)
}

fn Layout.written(self, rows: [List<Text>]) -> Text {
  var lines = List<Text>()
  for at, row in rows {
    var cells = row.map(cell => quoted(cell))
    if @has_notes { cells.push(quoted("note {at},\non two lines")) }
    for other in @other_columns {
      cells.push(if at == 0 { other.heading } else { "%" })
    }

    first = @first_column % cells.size
    lines.push((cells[first..] + cells[..first]).join(","))
    if @has_blank_rows {
      lines.push(if at % 2 == 0 { "" } else { ",".repeat(cells.size - 1) })
    }
  }

  newline = if @has_crlf { "\r\n" } else { "\n" }
  start = if @has_byte_order_mark { "\u{feff}" } else { "" }
  "{start}{lines.join(newline)}{if @has_last_newline { newline } else { "" }}"
}

fn quoted(cell: Str) -> Text {
  if cell.has(',') or cell.has('"') { `"` + cell.replace(`"`, `""`) + `"` } else { cell }
}
