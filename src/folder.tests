import system { FakeDisk }
import ./examples {
  Sketch, corrections, rearranged, small_grades, small_mill, small_streams, white,
}
import ./workbook { Layout, Workbook }

with Fs, Disk, FileInfo, FileControl = FakeDisk.new()

fn put_tables(grades: Str, streams: Str) {
  io.make_folders("mill")
  io.save("mill/grades.csv", grades)
  io.save("mill/streams.csv", streams)
}

test "any arrangement reads back as it was saved, and only its lanes are written" (
  sketch: Sketch,
  layout: Layout,
  rounds: [[u8; 3]; 2],
) {
  var saved = sketch.mill(grade_names: ["=Fine, white", `12" mesh`, "Mąka"])
  grades = Workbook.of(saved).grades_text(layout)
  put_tables(grades, Workbook.of(saved).streams_text(layout))
  expect load("mill", 10) == saved

  for picks in rounds {
    arranged = rearranged(saved, picks)
    save("mill", saved, arranged)
    expect load("mill", 10) == arranged
    expect io.read_text("mill/grades.csv") == grades

    // A lane's cell keeps its quotes when it gets a name that needs none.
    written = io.read_text("mill/streams.csv").replace(`"Mąka"`, "Mąka").replace(`"Feed"`, "Feed")
    expect written == Workbook.of(arranged).streams_text(layout)
    saved = arranged
  }
}

fn save_a_move() {
  save("mill", small_mill(), small_mill().after(:move(1, white)))
}

fn refusal() -> Text {
  save_a_move() catch e { return e.message }
  "saved"
}

test "the least change to either table stops a save" {
  (was, now) = each(corrections)
  put_tables(small_grades.replace(was, now), small_streams.replace(was, now))
  expect refusal().starts_with("the tables have changed")
  expect io.read_text("mill/streams.csv") == small_streams.replace(was, now)
}

test "a table that has gone, or is no longer UTF-8, isn't written over" {
  put_tables(small_grades, small_streams)
  io.remove("mill/streams.csv")
  expect refusal().starts_with("the tables have changed") and not io.exists("mill/streams.csv")

  utf16: List<u8> = [0xff, 0xfe, 'n', 0]
  io.save("mill/streams.csv", utf16)
  expect refusal().starts_with("the tables have changed") and io.read("mill/streams.csv") == utf16
}

test "notes that were added meanwhile don't stop a save, and are kept" {
  noted = Layout { has_notes: true }
  put_tables(small_grades, Workbook.of(small_mill()).streams_text(noted))
  save_a_move()
  expect io.read_text("mill/streams.csv")
    == Workbook.of(small_mill().after(:move(1, white))).streams_text(noted)
}

test "a row isn't lost if the program that adds it opened the table before a save" {
  put_tables(small_grades, small_streams)
  logger = io.open_to_write("mill/streams.csv")
  answer = refusal()
  logger.add("Germ,40,25,4,Feed,Feed\n")
  expect io.read_text("mill/streams.csv") == "{small_streams}Germ,40,25,4,Feed,Feed\n"
  expect answer == "another program has streams.csv open. Close it there, and save again."
}

test "whatever is in the sheet's place, reading it gives an answer" {
  put_tables(small_grades, small_streams)
  expect read_sheet("mill") is :missing

  io.make_folders("mill/spouts.txt")
  expect read_sheet("mill") is :not_a_sheet
  io.remove("mill/spouts.txt")

  io.save("mill/spouts.txt", concat([
    each("", "hello", "{title}\n\n\n"),
    List.filled(each(0, 99), u8(0xff)),
  ]))
  expect read_sheet("mill") is :not_a_sheet

  Fs.denied = ["mill/spouts.txt"]
  expect read_sheet("mill") is :unreadable
}
