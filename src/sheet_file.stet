// Reads spouts.txt, which the miller may have edited. `read` takes the settings from a whole sheet,
// and `is_doubled` looks at every line for a second sheet or a second row.
import unicode { display_width, name_key }
import ./by_name { Settings }
import ./figures
import ./sheet { Sheet }
import ./sheet_layout { Table, gap, is_time_line, is_warning_line, mark, title, value_label }

// What's in spouts.txt. A sheet is frozen because the interface's state is copied at every key.
pub type SheetFile =
  | missing
  | unreadable
  | not_a_sheet
  // It has more than one sheet, or lists a spout twice. Its settings are only for marks.
  | doubled(Frozen<Settings>)
  | holds(Frozen<Sheet>)

pub fn SheetFile.of(page: Str) -> SheetFile {
  found = read(page)
  if is_doubled(page) { return :doubled(Frozen.of(found?.settings else Map())) }
  if found is some(whole) { :holds(Frozen.of(whole)) } else { :not_a_sheet }
}

// What the file adds to the earlier settings.
pub fn SheetFile.settings(self) -> Settings {
  match self {
    :holds(found) => found.value.settings
    :doubled(found) => found.value
    :missing | :unreadable | :not_a_sheet => Map()
  }
}

// `start` is a row's first two cells, which are a name and a figure, and `rest` is the others.
data Row { start: Text, rest: Text }

fn Row.name(self) -> Text { @start.cut_last(' ').0.trim_end() }

fn cut_at_column(line: Str, column: Int) -> (Str, Str) {
  at = unicode.truncate(line, column, ellipsis: "").size
  (line[..at], line[at..])
}

// How a table's rows are cut. Each figure ends in the same column as its heading.
data Columns { figure_end: Int }

fn Columns.of(kind: Table, headings: Str) -> Columns? {
  (before, some(_)) = headings.cut_text(kind.figure_heading) else return none
  Columns { figure_end: before.size + kind.figure_heading.size }
}

fn Columns.row(self, line: Str) -> Row? {
  (start, rest) = cut_at_column(line, @figure_end)
  Row { start, rest: try rest.strip_prefix(gap) }
}

fn Columns.rows(self, lines: [Str]) -> List<Row>? {
  var rows = List<Row>()
  for line in lines { rows.push(try @row(line)) }

  rows
}

// Returns the position of the first line that begins like this table's headings, and its columns.
fn find_table(kind: Table, lines: [Str]) -> (Size, Columns)? {
  headings = as_typed(kind.first_headings().join(" ")).trim_end()
  at = try lines.find_where(line => match kind {
    :spouts => line.starts_with(kind.name_heading)
    // One word won't do here, since the spouts come first and may be named anything.
    :products => as_typed(line).starts_with(headings)
  })

  (at, try Columns.of(kind, lines[at]))
}

// Reads what `sheet.page` wrote, or returns none if this isn't a whole sheet. A name may have
// spaces, figures or a mark's own words in it, so the tables are cut by the widths of their
// columns.
fn read(page: Str) -> Sheet? {
  lines = page.lines()
  paragraphs = lines.split_where(line => line.is_empty())
  [first, time] = paragraphs[0] else return none
  if first != title or not is_time_line(time) { return none }

  // In a whole sheet the spouts' table opens a paragraph, and the products' is in the next one.
  (at, columns) = try find_table(:spouts, paragraphs.map(paragraph => paragraph.first() else ""))
  [spout_table, products_part, [value, ..], ..] = paragraphs[at..] else return none
  [_caption, product_headings, ..] = products_part else return none
  if not value.starts_with(value_label) { return none }
  product_columns = try Columns.of(:products, product_headings)
  product_rows = try product_columns.rows(products_part[2..])
  rows = try unmarked_rows(try columns.rows(spout_table[1..]), product_rows)

  var unmarked = paragraphs.map(paragraph => paragraph.join("\n"))
  unmarked[at] = spout_table[0] + rows.map(row => "\n{row.start}{gap}{row.rest}").join("")
  Sheet {
    settings: Map.of(rows, row => (name_key(row.name()), row.rest)),
    body: unmarked[1..].join("\n\n") + "\n",
  }
}

// Returns the spouts' rows without their marks. The marks have no heading, so the lanes' column is
// taken to be the narrowest that has room for each product with flour, and has a product in each
// row.
fn unmarked_rows(rows: [Row], product_rows: [Row]) -> List<Row>? {
  names = Set.of(product_rows.map(row => row.name()))
  with_flour = product_rows.filter(row => not row.start.ends_with(figures.no_figure))
  least = lane_column_width(with_flour.map(row => row.name()))
  widths = Set.of(names.map(name => max(display_width(name), least)))
  for width in widths.keys().sorted() {
    unmarked = cut_off_marks(rows, width, names) else continue
    if lane_column_width(unmarked.map(row => row.rest)) == width { return unmarked }
  }

  none
}

fn lane_column_width(lanes: [Text]) -> Int {
  max(lanes.map(lane => display_width(lane)).max() else 0, Table.spouts.third_heading.size)
}

fn cut_off_marks(rows: [Row], lane_width: Int, lanes: Set<Text>) -> List<Row>? {
  var unmarked = List<Row>()
  for row in rows {
    (padded, rest) = cut_at_column(row.rest, lane_width + gap.size)
    lane = padded.trim_end()
    if not lanes.has(lane) or not (rest.is_empty() or rest.starts_with(mark)) { return none }
    unmarked.push(Row { start: row.start, rest: lane })
  }

  unmarked
}

// Returns whether the page has more than one sheet, or lists a spout twice. It needn't be a whole
// sheet, since a row that's added by hand may be anywhere, and out of line.
fn is_doubled(page: Str) -> Bool {
  var lines = page.lines().filter(line => not is_warning_line(line))
  lanes = remove_products(edit lines)
  spout_table = find_table(:spouts, lines)

  var spouts = Set<Text>(), others = List<Str>()
  for line in lines {
    if spout_table is some((_, columns))
        and columns.row(line) is some(row)
        and is_figure(last_word(row.start)) {
      if not spouts.add(name_key(row.name())) { return true }
    } else {
      others.push(line.trim())
    }
  }

  names = spouts.map(name => as_typed(name))
  others.count(line => line.trim_prefix("\u{feff}") == title) > 1
    or others.count(is_time_line) > 1
    or others.any(line => is_typed_row(as_typed(line.cut_text(mark).0), names, lanes))
}

// Removes the products' rows, since a product may have a spout's name. Returns their names, as
// typed.
fn remove_products(edit lines: List<Str>) -> List<Text> {
  (at, columns) = find_table(:products, lines) else return []
  var names = List<Text>(), is_in_table = true
  for line in lines.split_off(at + 1) {
    if line.is_empty() { is_in_table = false }
    if is_in_table and columns.row(line) is some(row) and is_figure(last_word(row.rest)) {
      names.push(as_typed(row.name()))
    } else {
      lines.push(line)
    }
  }

  names
}

// Returns whether the line is a spout and a lane, or begins with a spout, a flow and a lane.
fn is_typed_row(line: Str, spouts: [Text], lanes: [Text]) -> Bool {
  spouts.any(spout => {
    rest = line.strip_prefix(spout) else return false
    (flow, some(setting)) = rest.cut(' ') else return false
    lanes.any(lane => rest == lane or (is_figure(flow) and setting.starts_with(lane)))
  })
}

// The text without its case or its spacing: one space follows each word.
fn as_typed(text: Str) -> Text { name_key(text).words().map(word => "{word} ").join("") }

fn last_word(text: Str) -> Str { text.cut_last(' ').1 else text }

fn is_figure(word: Str) -> Bool {
  not word.is_empty() and word.bytes.all(byte => byte is '0'..='9' | ',' | '.')
}
