// Printing the sheet with p, and when that's refused.
import server/scenarios { read_file, set_disk_fault, write_file }
import ../examples { corrections, small_grades, small_streams }
import ../main { at_the_sample_mill, at_the_small_mill }
import ./miller {
  improved, open_screen, press, raise_the_ash_of_mids, screen, sheet_text, type_and_wait,
}

test "p writes the sheet and shows it, and a save or a reload doesn't lose which spouts to turn"
    with scenarios {
  at_the_small_mill(() => {
    running = open_screen()
    press(running, "s\rwrp", "Written to spouts.txt")
    expect screen(running).contains("<- TURN from Brown")
    page = read_file("mill/spouts.txt") else panic("there's no sheet")
    expect page.contains("B1       300  White   <- TURN from Brown\n") and page.count("TURN") == 1
    running.type_text("\rq")
    expect running.wait_for_exit(1s) == 0
  })
}

test "a change that was only previewed isn't printed, and a sheet that can't be written is reported"
    with scenarios {
  at_the_small_mill(() => {
    running = open_screen()
    press(running, "spsp", "Written to spouts.txt")
    expect read_file("mill/spouts.txt") is some(page) and page.contains("B1       300  Brown\n")
    set_disk_fault(:full)
    press(running, "\rs\rp", "Not printed")
    press(running, "q", "haven't been printed")
  })
}

test "p is refused after a figure changes, and prints the new figures once they're reloaded"
    with scenarios {
  at_the_sample_mill(() => {
    running = open_screen(hours: 24)
    raise_the_ash_of_mids()
    press(running, "p", "Not printed: the tables have changed since they were read. Press r")
    expect read_file("mill/spouts.txt") is none

    press(running, "rp", "Written to spouts.txt")
    expect sheet_text().contains("WARNING: Patent is outside its limits")
    expect sheet_text().contains("0.454  max 0.42")
    expect sheet_text().ends_with("Day's value: 91,082.40\n")
  })
}

test "the miller's own saves don't stop a print, and nor does a change that's not to a figure"
    with scenarios {
  at_the_small_mill(() => {
    running = open_screen()
    set_disk_fault(each(:ok, :full, :error_after(1)), optional: true)
    type_and_wait(running, "s\rw")
    set_disk_fault(:ok)
    write_file("mill/grades.csv", small_grades.replace("500", "500.00").replace("\n", ",note\r\n"))
    press(running, "{each("", "u")}p", "Written to spouts.txt")
  })
}

test "a print that races another miller's save says what it did, and the next one is refused"
    with scenarios {
  at_the_small_mill(() => {
    (printer, saver) = (open_screen(), open_screen())
    press(saver, "s\r", "unsaved")
    saver.type_text("w")
    type_and_wait(printer, "p")
    expect screen(printer).contains("Not printed") == (read_file("mill/spouts.txt") is none)
    expect read_file("mill/streams.csv") == improved(small_streams)
    press(printer, "\x1bp", "Not printed: the tables have changed")
  })
}

// The old sheet has to stay, and r has to work where the refusal says to press it.
fn check_that_p_is_refused(keys_before: Str, change_the_tables: fn()) {
  running = open_screen()
  press(running, "p\rs\rw", "Saved the lanes")
  type_and_wait(running, keys_before)
  before = sheet_text()
  change_the_tables()

  press(running, "p", "Not printed")
  expect screen(running).contains("Press r") and sheet_text() == before
  press(running, "r", "eloaded")
}

test "the least change to either table stops a print" with scenarios {
  at_the_small_mill(() => check_that_p_is_refused(each("", "q"), () => {
    (was, now) = each(corrections)
    write_file("mill/grades.csv", small_grades.replace(was, now))
    write_file("mill/streams.csv", improved(small_streams).replace(was, now))
  }))
}

test "a table that can't be read stops a print" with scenarios {
  at_the_small_mill(() => check_that_p_is_refused(each("", "q"), () => {
    file = each("mill/grades.csv", "mill/streams.csv")
    match each(0..3) {
      0 => scenarios.remove_file(file)
      1 => write_file(file, "name\n")
      else => write_file(file, [0xff, 0xfe, 'n', 0])
    }
  }))
}
