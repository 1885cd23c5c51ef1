import ./examples { Sketch, feed, page_of, rearranged, small_mill, white }
import ./mill { Lane, Mill, Stream }
import ./product { Product }
import ./units { Flow }

// Parts of names that could be taken for the sheet's own words, or whose width isn't their size.
const name_parts: List<Text> = [
  "Patent",
  "A",
  " ",
  "  ",
  "   ",
  "100",
  "-",
  "<- TURN from ",
  "  <- TURN from Feed",
  "Spout",
  "kg/h",
  "Set to",
  "Protein",
  "WARNING: ",
  "Day's value: ",
  "Mąka",
  "小麦",
  "\u{301}",
  "\u{200b}",
  "\u{a0}",
  "\u{feff}",
  "❤\u{fe0f}",
  "👩\u{200d}🌾",
]

data Name { parts: [u8; 4], size: u8 }

// It's one that the tables allow, given the names that are already taken.
fn Name.unique(self, edit taken: Set<Text>) -> Text {
  parts = @parts.first_items(1 + @size % 4).map(part => name_parts[part % name_parts.size])
  var name = Text(unicode.trim(parts.join("")))
  while name.is_empty() or not taken.add(name_key(name)) { name.add("x") }
  name
}

fn mill_named(sketch: Sketch, grades: [Name; 3], streams: [Name; 12]) -> Mill {
  var taken = Set<Text>()
  names = grades.map(name => name.unique(edit taken))
  plain = sketch.mill(grade_names: [names[0], names[1], names[2]])
  var named = Mill.new(copy plain.products[..3], "Feed", 200, 10)
  taken.clear()
  for at, stream in plain.streams {
    named.add_stream(Stream { ..stream, name: streams[at].unique(edit taken) })
  }

  named
}

// No reader could be sure of this mill's sheet, as a test below shows.
fn has_idle_lookalike(mill: Mill) -> Bool {
  mill.streams.any(stream => {
    name = mill.products[stream.lane].name
    mill.blends[stream.lane].flow == 0 and mill.products.any(other => {
      name.strip_prefix("{other.name}  ") is some(rest) and rest.trim_start().starts_with(mark)
    })
  })
}

test "a sheet reads back without its time and its marks, whatever its names" (
  sketch: Sketch,
  grades: [Name; 3],
  streams: [Name; 12],
  picks: [u8; 3],
) {
  opening = mill_named(sketch, grades, streams)
  mill = rearranged(opening, picks)
  expect read(page_of(mill, opening)) == Sheet.of(mill) or has_idle_lookalike(mill)
  expect not is_doubled(page_of(mill, opening))
}

test "a stream that's named like a grade, another's row or the title isn't listed twice" {
  name = each("Bran", "Fine wheat", title)
  var mill = Mill.new([Product { name, price: 500 }], "Feed", 200, 10)
  for spout in [Text(name), each("Other", "{name} 100 {name}", "{name.replace(" ", "  ")}.")] {
    mill.add_stream(Stream { ..examples.stream(spout, 100, 11, 0.4, 0), reach: [0] })
  }

  expect SheetFile.of(page_of(mill, mill)) is :holds(_)
}

// Two streams of this flow, in a mill whose second grade is named like the first with a mark.
fn lookalike_mill(flow: Flow, lanes: [Lane; 2]) -> Mill {
  names: List<Text> = ["White", "White   <- TURN from Feed"]
  var mill = Mill.new(names.map(name => Product { name, price: 500 }), "Feed", 200, 10)
  for at, lane in lanes {
    mill.add_stream(examples.stream("C{at}", flow, 11, 0.4, lane))
  }

  mill
}

test "a grade that's named like another's mark is told from it by its flour" {
  mill = lookalike_mill(100, [each(0..3), each(0..3)])
  expect read(page_of(mill, lookalike_mill(100, [each(0..3), each(0..3)]))) == Sheet.of(mill)
}

test "if that grade has no flour, the two sheets are the same text, which is read as the mark" {
  (marked, named) = (lookalike_mill(0, [white, white]), lookalike_mill(0, [1, white]))
  page = page_of(marked, lookalike_mill(0, [feed, white]))
  expect page == page_of(named, named) and read(page) == Sheet.of(marked)
}

test "a sheet that's cut short, or has lost a line, is never taken for the whole one" {
  mill = small_mill().after(:move(2, white))
  page = page_of(mill, small_mill())
  for size in 0..page.size - 1 {
    expect read(page[..size]) != Sheet.of(mill)
    if not page[..size].contains("Day's value") { expect read(page[..size]) is none }
  }

  lines = page.lines()
  for at in 0..lines.size {
    expect read((lines[..at] + lines[at + 1..]).join("\n")) != Sheet.of(mill)
  }
}

test "an editor's line endings and byte-order mark don't change a sheet" {
  page = page_of(small_mill(), small_mill().after(:move(1, white)))
  expect read("\u{feff}{page.replace("\n", "\r\n")}") == Sheet.of(small_mill())
}

test "a change to any other character than the time's makes it another sheet" {
  mill = small_mill().after(:move(2, white))
  page = page_of(mill, mill, printed_at: "")
  for at in 0..page.size {
    expect read("{page[..at]}#{page[at + 1..]}") != Sheet.of(mill)
  }
}
