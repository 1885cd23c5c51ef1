import system { FakeDisk }
import ./app { App }
import ./by_name { settings_of }
import ./examples {
  Sketch, corrections, page_of, rearranged, small_grades, small_mill, small_streams, white,
}
import ./workbook { Layout, Workbook }

with Fs, Disk, FileInfo, FileControl = FakeDisk.new()

fn put_tables(grades: Str, streams: Str) {
  io.make_folders("mill")
  io.save("mill/grades.csv", grades)
  io.save("mill/streams.csv", streams)
}

test "any arrangement reads back as it was saved, and only its lanes are written" (
  sketch: Sketch,
  layout: Layout,
  rounds: [[u8; 3]; 2],
) {
  var saved = sketch.mill(grade_names: ["=Fine, white", `12" mesh`, "Mąka"])
  grades = Workbook.of(saved).grades_text(layout)
  put_tables(grades, Workbook.of(saved).streams_text(layout))
  expect load("mill", 10) == saved

  for picks in rounds {
    arranged = rearranged(saved, picks)
    save("mill", saved, arranged)
    expect load("mill", 10) == arranged
    expect io.read_text("mill/grades.csv") == grades

    // A lane's cell keeps its quotes when it gets a name that needs none.
    written = io.read_text("mill/streams.csv").replace(`"Mąka"`, "Mąka").replace(`"Feed"`, "Feed")
    expect written == Workbook.of(arranged).streams_text(layout)
    saved = arranged
  }
}

fn save_a_move() {
  save("mill", small_mill(), small_mill().after(:move(1, white)))
}

fn refusal() -> Text {
  save_a_move() catch e { return e.message }
  "saved"
}

test "the least change to either table stops a save" {
  (was, now) = each(corrections)
  put_tables(small_grades.replace(was, now), small_streams.replace(was, now))
  expect refusal().starts_with("the tables have changed")
  expect io.read_text("mill/streams.csv") == small_streams.replace(was, now)
}

test "a table that has gone, or is no longer UTF-8, isn't written over" {
  put_tables(small_grades, small_streams)
  io.remove("mill/streams.csv")
  expect refusal().starts_with("the tables have changed") and not io.exists("mill/streams.csv")

  utf16: List<u8> = [0xff, 0xfe, 'n', 0]
  io.save("mill/streams.csv", utf16)
  expect refusal().starts_with("the tables have changed") and io.read("mill/streams.csv") == utf16
}

test "notes that were added meanwhile don't stop a save, and are kept" {
  noted = Layout { has_notes: true }
  put_tables(small_grades, Workbook.of(small_mill()).streams_text(noted))
  save_a_move()
  expect io.read_text("mill/streams.csv")
    == Workbook.of(small_mill().after(:move(1, white))).streams_text(noted)
}

test "a row isn't lost if the program that adds it opened the table before a save" {
  put_tables(small_grades, small_streams)
  logger = io.open_to_write("mill/streams.csv")
  answer = refusal()
  logger.add("Germ,40,25,4,Feed,Feed\n")
  expect io.read_text("mill/streams.csv") == "{small_streams}Germ,40,25,4,Feed,Feed\n"
  expect answer == "another program has streams.csv open. Close it there, and save again."
}

test "whatever is in the sheet's place, reading it gives an answer" {
  put_tables(small_grades, small_streams)
  expect read_sheet("mill") is :missing

  io.make_folders("mill/spouts.txt")
  expect read_sheet("mill") is :not_a_sheet
  io.remove("mill/spouts.txt")

  io.save("mill/spouts.txt", concat([
    each("", "hello", "{title}\n\n\n"),
    List.filled(each(0, 99), u8(0xff)),
  ]))
  expect read_sheet("mill") is :not_a_sheet

  Fs.denied = ["mill/spouts.txt"]
  expect read_sheet("mill") is :unreadable
}

fn gone_back(mill: Mill, page: Str) -> App {
  io.make_folders("mill")
  write_sheet("mill", page)
  var state = App.new(mill, read_sheet("mill"))
  state.notice.clear()
  state.go_back()
  state
}

fn check_that_g_cannot_tell(mill: Mill, page: Str) {
  state = gone_back(mill, page)
  expect state.notice.starts_with("Can't tell which setting is meant")
  expect state.mill == mill and state.has_old_sheet()
}

test "g follows neither of two sheets, and the first gives its earlier settings" (
  sketch: Sketch,
  other: Sketch?,
  picks: [[u8; 2]; 2],
) {
  mill = sketch.mill()
  (first, second) = (rearranged(mill, picks[0]), rearranged((other else sketch).mill(), picks[1]))
  for between in ["\n", "", "\n\nA note.\n\n", "\r\n\u{feff}"] {
    page = "{page_of(first, mill).trim_end()}{between}{page_of(second, mill)}"
    check_that_g_cannot_tell(mill, page)
    expect read_sheet("mill").settings() == settings_of(first)
  }
}

type Typing = as_printed | lower_case | single_spaces | flow_out_of_line | no_flow | with_a_remark

fn Typing.of(self, row: Str) -> Text {
  words = row.words().list()
  match self {
    :as_printed => row
    :lower_case => row.lower_ascii()
    :single_spaces => words.join(" ")
    :flow_out_of_line => row.replace(" {words[1]} ", "{words[1]}  ")
    :no_flow => row.replace(" {words[1]} ", " ".repeat(words[1].size + 2))
    :with_a_remark => "{row} from noon"
  }
}

test "g follows no sheet that has a second row for a spout, anywhere below its title" (
  sketch: Sketch,
  picks: [[u8; 2]; 2],
  spout: u8,
  typing: Typing,
) {
  mill = sketch.mill()
  if mill.streams.is_empty() { return }
  (page, other) =
    (page_of(rearranged(mill, picks[0]), mill), page_of(rearranged(mill, picks[1]), mill))
  name = mill.streams[spout % mill.streams.size].name
  row = other.lines().first_where(line => line.starts_with("{name} ")) else panic("it has no row")
  lines = page.lines()
  for at in 1..=lines.size {
    check_that_g_cannot_tell(
      mill,
      "{lines[..at].join("\n")}\n{typing.of(row)}\n{lines[at..].join("\n")}",
    )
  }
}

test "a note doesn't stop g, even if it speaks of a spout or a grade" {
  printed = small_mill().after(:move(1, white))
  note = each("B1 is stuck.", "B1 300 kg/h is low", "Bran feed is wet.", "Keep {title} dry.")
  page = "{page_of(printed, small_mill())}{each("", "\n")}{note}\n{note}\n"
  expect gone_back(small_mill(), page).mill == printed
}
