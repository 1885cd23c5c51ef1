// What q asks about work that isn't saved or printed.
import server/scenarios { read_file, set_disk_fault, write_file }
import ../examples { small_grades, small_streams }
import ../main { at_the_sample_mill, at_the_small_mill }
import ./miller {
  improved, open_screen, press, raise_the_ash_of_mids, screen, sheet_text, type_and_wait,
}

test "q asks about what isn't saved or printed, and ends once it is" with scenarios {
  at_the_small_mill(() => {
    running = open_screen()
    press(running, "s\rq", "The lanes haven't been saved.")
    press(running, "w", "Saved the lanes")
    expect screen(running).contains("These spout settings haven't been printed.")
    running.type_text("p")
    expect running.wait_for_exit(1s) == 0
    expect read_file("mill/streams.csv") == improved(small_streams)
    expect read_file("mill/spouts.txt") is some(page) and page.contains("TURN")
  })
}

test "leaving without saving changes no file" with scenarios {
  at_the_small_mill(() => {
    for (keys, code) in [("qy", 0), ("\x03", 130)] {
      running = open_screen()
      press(running, "s\r", "unsaved")
      running.type_text(keys)
      expect running.wait_for_exit(1s) == code
      expect running.terminal_output().contains("the lanes weren't saved") == (code == 130)
      expect read_file("mill/streams.csv") == small_streams and read_file("mill/spouts.txt") is none
    }
  })
}

test "a save that's refused on the way out can be reloaded, as its notice says" with scenarios {
  at_the_small_mill(() => {
    running = open_screen()
    write_file("mill/grades.csv", small_grades.replace("White,500", "White,600"))
    press(running, "s\rqw", "Press r to reload")
    press(running, "r", "Day's value 10,800.00")

    // The miller sees the new figures before being asked again.
    expect not screen(running).contains("Before you go")
    running.type_text("qwp")
    expect running.wait_for_exit(1s) == 0
    expect read_file("mill/streams.csv") == improved(small_streams)
  })
}

test "an undo makes the saved lanes and the sheet out of date, and Esc stays to mend that"
    with scenarios {
  at_the_small_mill(() => {
    running = open_screen()
    press(running, "s\rwp", "Written to spouts.txt")
    press(running, "\ruq", "These spout settings haven't been printed.")
    expect screen(running).contains("The lanes haven't been saved.")
    press(running, "\x1b", "pick up")
    press(running, "p", "Written to spouts.txt")
    expect sheet_text().contains("B1       300  Brown   <- TURN from White\n")
  })
}

test "q asks about a move that was undone after a failed save had written it" with scenarios {
  at_the_small_mill(() => {
    running = open_screen()
    set_disk_fault(:error_after(1))
    press(running, "s\rw", "Not saved")
    expect read_file("mill/streams.csv") == improved(small_streams)
    press(running, "uq", "The lanes haven't been saved.")
  })
}

test "q asks about a move that was undone after a failed print had written it" with scenarios {
  at_the_small_mill(() => {
    running = open_screen()
    set_disk_fault(:error_after(1))
    press(running, "s\rp", "Not printed")
    expect read_file("mill/spouts.txt") is some(page) and page.contains("TURN")
    press(running, "uq", "These spout settings haven't been printed.")
  })
}

test "q asks about a sheet once a refused print has shown that the tables have changed"
    with scenarios {
  at_the_sample_mill(() => {
    running = open_screen(hours: 24)
    has_sheet = each(false, true)
    if has_sheet { type_and_wait(running, "p\x1b") }
    raise_the_ash_of_mids()
    type_and_wait(running, "pq")
    expect (running.exit_code() is none) == has_sheet
  })
}

test "whichever write fails, the miller's lanes are kept, and q asks about each file that differs"
    with scenarios {
  at_the_small_mill(() => {
    running = open_screen()
    set_disk_fault(each(:full, :error_after(0), :error_after(1), :error_after(2)), optional: true)
    type_and_wait(running, "s\r{each("w", "p")}\x1b")
    set_disk_fault(:ok)

    is_undone = each(false, true)
    if is_undone { type_and_wait(running, "u") }
    type_and_wait(running, "{each("", "r", "w", "p")}\x1b")
    expect screen(running).contains(if is_undone { "9,200.00" } else { "9,500.00" })

    type_and_wait(running, "q")
    if not screen(running).contains("haven't been saved") {
      lanes = if is_undone { Text(small_streams) } else { improved(small_streams) }
      expect read_file("mill/streams.csv") == lanes
    }

    if not screen(running).contains("haven't been printed") {
      has_move = read_file("mill/spouts.txt") is some(page) and page.contains("300  White")
      expect has_move != is_undone
    }

    // Now that the disk works, both can be done.
    if running.exit_code() is none { running.type_text("wp") }
    expect running.wait_for_exit(1s) == 0
  })
}
