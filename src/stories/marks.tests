// Which spouts the sheet marks to be turned, and from which lanes.
import server/scenarios { read_file, set_disk_fault }
import ../examples { marks_on }
import ../main { at_the_sample_mill, at_the_small_mill }
import ./acts { Act }
import ./miller { leave, open_screen, out_of_date, press, sheet_text, type_and_wait }

test "a move that was printed and then undone is marked on every later sheet" with scenarios {
  at_the_sample_mill(() => {
    running = open_screen(hours: 24)
    for keys in ["s\rp\x1bup", "\x1bp"] {
      type_and_wait(running, keys)
      expect marks_on(sheet_text()) == ["Grader 1 380 Bakers <- TURN from Patent"]
    }
  })
}

test "a second sheet keeps the first one's marks" with scenarios {
  at_the_sample_mill(() => {
    type_and_wait(open_screen(hours: 24), "s\rp\x1bs\rp")
    expect marks_on(sheet_text())
      == ["Grader 1 380 Patent <- TURN from Bakers", "Duster 130 Clears <- TURN from Feed"]
    expect sheet_text().ends_with("Day's value: 120,909.60\n")
  })
}

test "a sheet from another copy of the program counts, and a reload notices it" with scenarios {
  at_the_small_mill(() => {
    running = open_screen()
    leave(open_screen(), "s\rp\x1bqy")
    if each(false, true) { press(running, "r", out_of_date) }
    press(running, "p", "Written to spouts.txt")
    expect marks_on(sheet_text()) == ["B1 300 Brown <- TURN from White"]
  })
}

fn spout_rows() -> List<Text> {
  rows = (read_file("mill/spouts.txt") else "").lines().map(line => line.words().list().join(" "))
  rows.filter(row => row.cut(' ').0 is "C1" | "B1" | "B2" | "Bran")
}

// Each spout's lane, or nothing if there's no sheet.
fn lanes_on_the_sheet() -> List<Text> { spout_rows().map(row => Text(row.words().list()[2])) }

fn lanes_in_the_table() -> List<Text> {
  text = read_file("mill/streams.csv") else panic("the table is there")
  text.lines()[1..].map(line => Text(line.split(',').list()[5]))
}

// `earlier` has the lanes of the table and of each sheet, oldest first.
fn check_marks(earlier: [List<Text>]) {
  expect lanes_on_the_sheet().size == 4
  for at, lane in lanes_on_the_sheet() {
    others = earlier.filter(lanes => not lanes.is_empty() and lanes[at] != lane)
    expect spout_rows()[at].cut_text(" <- TURN from ").1 == others.last().map(lanes => lanes[at])
  }
}

test "whatever has happened, each spout is marked from its latest earlier setting that differs" (
  steps: [(Act, Bool); 8],
) with scenarios {
  at_the_small_mill(() => {
    var running = open_screen(), earlier: List<List<Text>> = [lanes_in_the_table()]
    for (act, then_prints) in steps {
      act.play(edit running)
      if act is :restart { earlier = [lanes_in_the_table(), lanes_on_the_sheet()] }
      if then_prints { Act.print.play(edit running) }
      if then_prints or act is :print {
        check_marks(earlier)
        earlier.push(lanes_on_the_sheet())
      }
    }
  })
}

test "a failed print gives earlier settings just if it left its sheet" with scenarios {
  at_the_small_mill(() => {
    var running = open_screen()
    each(Act.reload, :print, :spoil_the_sheet).play(edit running)
    set_disk_fault(each(:full, :error_after(0), :error_after(1)))
    press(running, "s\rp", "Not printed")
    set_disk_fault(:ok)

    earlier = [lanes_in_the_table(), lanes_on_the_sheet()]
    press(running, "up", "Written to spouts.txt")
    check_marks(earlier)
  })
}
