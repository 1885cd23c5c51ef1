// What g makes of a spouts.txt that has been added to, from the file on the disk to the notice.
import io
import system { FakeDisk }
import ./app { App }
import ./by_name { settings_of }
import ./examples { Sketch, page_of, rearranged, small_mill, white }
import ./folder { read_sheet, write_sheet }
import ./mill { Mill }
import ./sheet_layout { title }

with Fs, Disk, FileInfo, FileControl = FakeDisk.new()

fn gone_back(mill: Mill, page: Str) -> App {
  io.make_folders("mill")
  write_sheet("mill", page)
  var state = App.new(mill, read_sheet("mill"))
  state.clear_notice()
  state.go_back()
  state
}

fn check_that_g_cannot_tell(mill: Mill, page: Str) {
  state = gone_back(mill, page)
  expect state.fitted_notice(_ => true) is some(said)
    and said.starts_with("Can't tell which setting is meant")
  expect state.mill == mill and state.has_old_sheet()
}

test "g follows neither of two sheets in one file, and the first gives its earlier settings" (
  sketch: Sketch,
  other: Sketch?,
  picks: [[u8; 2]; 2],
) {
  mill = sketch.mill()
  (first, second) = (rearranged(mill, picks[0]), rearranged((other else sketch).mill(), picks[1]))
  for between in ["\n", "", "\n\nA note.\n\n", "\r\n\u{feff}"] {
    page = "{page_of(first, mill).trim_end()}{between}{page_of(second, mill)}"
    check_that_g_cannot_tell(mill, page)
    expect read_sheet("mill").settings() == settings_of(first)
  }
}

type Typing = as_printed | lower_case | single_spaces | flow_out_of_line | no_flow | with_a_remark

fn Typing.of(self, row: Str) -> Text {
  words = row.words().list()
  match self {
    :as_printed => row
    :lower_case => row.lower_ascii()
    :single_spaces => words.join(" ")
    :flow_out_of_line => row.replace(" {words[1]} ", "{words[1]}  ")
    :no_flow => row.replace(" {words[1]} ", " ".repeat(words[1].size + 2))
    :with_a_remark => "{row} from noon"
  }
}

test "g follows no sheet that has a second row for a spout, anywhere below its title" (
  sketch: Sketch,
  picks: [[u8; 2]; 2],
  spout: u8,
  typing: Typing,
) {
  mill = sketch.mill()
  if mill.streams.is_empty() { return }
  (page, other) =
    (page_of(rearranged(mill, picks[0]), mill), page_of(rearranged(mill, picks[1]), mill))
  name = mill.streams[spout % mill.streams.size].name
  row = other.lines().first_where(line => line.starts_with("{name} ")) else panic("it has no row")
  lines = page.lines()
  for at in 1..=lines.size {
    check_that_g_cannot_tell(
      mill,
      "{lines[..at].join("\n")}\n{typing.of(row)}\n{lines[at..].join("\n")}",
    )
  }
}

test "a note doesn't stop g, even if it speaks of a spout or a grade" {
  printed = small_mill().after(:move(1, white))
  note = each("B1 is stuck.", "B1 300 kg/h is low", "Bran feed is wet.", "Keep {title} dry.")
  page = "{page_of(printed, small_mill())}{each("", "\n")}{note}\n{note}\n"
  expect gone_back(small_mill(), page).mill == printed
}
