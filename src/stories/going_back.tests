// Going back to the last sheet's settings with g.
import server/scenarios { read_file, run_command, write_file }
import ../examples { marks_on, sample_grades, sample_streams }
import ../main { at_the_sample_mill }
import ./miller {
  lane_showing, leave, open_screen, out_of_date, press, screen, sheet_text, type_and_wait,
}

// The sheet has Break 5 in Clears and Grader 2 in Bakers. The table has them in Feed and Clears.
fn print_without_saving() { leave(open_screen(hours: 24), "b2\rp\x1bqy") }

fn with_more_ash(row: Str) -> Text {
  var cells = row.split(',').map(cell => Text(cell))
  if cells[3].to_float() is some(ash) { cells[3] = (ash + 0.05).to_fixed(2) }
  cells.join(",")
}

const cannot_tell = "Can't tell which setting is meant"

test "g is one change to undo, unless it turns nothing" with scenarios {
  at_the_sample_mill(() => {
    running = open_screen(hours: 24)
    press(running, "p\x1bg", "Every stream is already as on the sheet.")
    press(running, "u", "There's nothing to undo.")
    press(running, "b\r", "Day's value 122,640.00")
    press(running, "g", "Turned 8 spouts. Every stream is now as on the sheet.")
    expect screen(running).contains("119,894.40") and not screen(running).contains("unsaved")
    press(running, "u", "Day's value 122,640.00")
    press(running, "u", "Day's value 119,894.40")
  })
}

test "g brings back a plan that was printed but not saved, and writes nothing" with scenarios {
  at_the_sample_mill(() => {
    print_without_saving()
    page = sheet_text()
    running = open_screen(hours: 24)
    press(running, "g", "Turned 2 spouts.")
    expect screen(running).contains("121,032.00") and screen(running).contains("unsaved")
    expect sheet_text() == page and read_file("mill/grades.csv") == sample_grades
    expect read_file("mill/streams.csv") == sample_streams

    press(running, "r", "Reloaded the tables.")
    expect screen(running).contains("121,032.00") and not screen(running).contains(out_of_date)
    leave(running, "wq")
  })
}

test "the spouts that g turned are marked like a plan's" with scenarios {
  at_the_sample_mill(() => {
    print_without_saving()
    press(open_screen(hours: 24), "gp", "Written to spouts.txt")
    expect marks_on(sheet_text())
      == ["Break 5 120 Clears <- TURN from Feed", "Grader 2 210 Bakers <- TURN from Clears"]
  })
}

test "after two prints, g follows the sheet that replaced the first" with scenarios {
  at_the_sample_mill(() => {
    running = open_screen(hours: 24)
    type_and_wait(running, "s\rp\x1bs\rp\x1buu")
    expect screen(running).contains("Day's value 119,894.40")
    press(running, "g", "Day's value 120,909.60")
    leave(running, "wq")
    expect read_file("mill/streams.csv")
      == sample_streams
        .replace("0.47,Patent|Bakers,Bakers", "0.47,Patent|Bakers,Patent")
        .replace("2.1,Clears|Feed,Feed", "2.1,Clears|Feed,Clears")
  })
}

test "g only follows another miller's sheet once it has been read" with scenarios {
  at_the_sample_mill(() => {
    running = open_screen(hours: 24)
    type_and_wait(running, "p\x1b")
    print_without_saving()
    press(running, "g", "already as on the sheet")
    press(running, "rg", "Day's value 121,032.00")
  })
}

test "g keeps the newer figures, even if the sheet's lanes then spoil grades" with scenarios {
  at_the_sample_mill(() => {
    running = open_screen(hours: 24)
    type_and_wait(running, "p\x1b")
    write_file("mill/streams.csv", sample_streams.lines().map(with_more_ash).join("\n"))
    press(running, "rb\r", "Day's value 119,025.60")
    press(running, "g", "Turned 5 spouts.")
    expect screen(running).contains("Day's value 59,884.80")
    statuses = screen(running).lines()[2].split_text("│").map(lane => lane.starts_with("off spec"))
    expect statuses == [true, true, true, false, false]
    press(running, "q", out_of_date)
  })
}

test "g finds streams by name, and names one that isn't on the sheet" with scenarios {
  at_the_sample_mill(() => {
    print_without_saving()
    renamed = sample_streams.replace("Break 5", "BREAK 5").replace("Grader 2", "Grader 2b")
    rows = renamed.lines()
    write_file("mill/streams.csv", "{rows[0]}\n{rows[1..].reversed().join("\n")}")

    running = open_screen(hours: 24)
    press(running, "g", "Turned 1 spout. Couldn't put back 1: Grader 2b.")
    expect screen(running).contains("Day's value 120,326.40")
    for name in ["BREAK 5", "Grader 2b"] { expect lane_showing(running, name) == "Clears" }
    press(running, "g", "Turned 0 spouts. Couldn't put back 1: Grader 2b.")
    press(running, "u", "Day's value 119,894.40")
  })
}

test "g leaves the streams whose grade on the sheet is gone" with scenarios {
  at_the_sample_mill(() => {
    print_without_saving()
    write_file("mill/grades.csv", sample_grades.replace("Clears", "Seconds"))
    write_file("mill/streams.csv", sample_streams.replace("Clears", "Seconds"))

    running = open_screen(hours: 24)
    press(running, "g", "Turned 1 spout.")
    shown = screen(running)
    expect shown.contains("Couldn't put back 5: Break 4, Break 5, Mids 6, Mids 7, Tailings.")
    expect shown.contains("Day's value 120,600.00") and shown.contains("│short     340/t│")
    expect lane_showing(running, "Grader 2") == "Bakers"
    expect lane_showing(running, "Break 5") == "Feed"
  })
}

test "g changes nothing if there's no sheet, or it isn't a whole one" with scenarios {
  at_the_sample_mill(() => {
    var running = open_screen(hours: 24)
    press(running, "g", "There's no sheet")
    leave(running, "q")

    write_file("mill/spouts.txt", "hello")
    running = open_screen(hours: 24)
    press(running, "g", "spouts.txt can't be read")
    expect screen(running).contains("Day's value 119,894.40")
  })
}

test "g refuses a file with two sheets, and the first still gives its marks" with scenarios {
  at_the_sample_mill(() => {
    leave(open_screen(hours: 24), "p\x1bb2\rwqy")
    write_file("mill/spouts.txt", sheet_text() + run_command("mill --print").stdout)

    running = open_screen(hours: 24)
    expect screen(running).contains(out_of_date)
    press(running, "g", cannot_tell)
    expect screen(running).contains("Day's value 121,032.00")
    press(running, "u", "There's nothing to undo.")
    press(running, "p", "Written to spouts.txt")
    expect marks_on(sheet_text())
      == ["Break 5 120 Clears <- TURN from Feed", "Grader 2 210 Bakers <- TURN from Clears"]
    press(running, "\x1bg", "Every stream is already as on the sheet.")
  })
}

test "g refuses a sheet that lists a spout twice, but not one with a note" with scenarios {
  at_the_sample_mill(() => {
    running = open_screen(hours: 24)
    type_and_wait(running, "p\x1b")
    bran = "Bran      2,050  Feed\n"
    write_file("mill/spouts.txt", sheet_text().replace(bran, "{bran}Grader 1    380  Patent\n"))
    press(running, "r", out_of_date)
    press(running, "g", cannot_tell)
    expect screen(running).contains("Day's value 119,894.40")

    type_and_wait(running, "p\x1b")
    expect marks_on(sheet_text()) == ["Grader 1 380 Bakers <- TURN from Patent"]
    write_file("mill/spouts.txt", "{sheet_text()}Sifter 3 is down.\n")
    press(running, "rg", "Every stream is already as on the sheet.")
  })
}

test "g refuses a second sheet or a second row even if they agree with the first" with scenarios {
  at_the_sample_mill(() => {
    running = open_screen(hours: 24)
    press(running, "p\x1bs\r", "Day's value 120,441.60")
    write_file("mill/spouts.txt", sheet_text() + each(sheet_text(), "grader 1 bakers\n"))
    press(running, "rg", cannot_tell)
    expect screen(running).contains("Day's value 120,441.60")
  })
}
