// Noticing that spouts.txt is out of date.
import server/scenarios { run_command, write_file }
import ../examples { marks_on }
import ../main { at_the_sample_mill, at_the_small_mill }
import ./acts { Act }
import ./miller {
  leave, open_screen, out_of_date, press, raise_the_ash_of_mids, screen, sheet_text, type_and_wait,
}

test "a reload that changes a printed figure says so, and q asks" with scenarios {
  at_the_sample_mill(() => {
    leave(open_screen(hours: 24), "p\x1brq")

    running = open_screen(hours: 24)
    type_and_wait(running, "p\x1b")
    raise_the_ash_of_mids()
    press(running, "r", out_of_date)
    press(running, "q", "Before you go")
  })
}

test "a move that was saved but not printed is noticed by the next run" with scenarios {
  at_the_sample_mill(() => {
    leave(open_screen(hours: 24), "p\x1bs\rwqy")
    before = sheet_text()
    expect marks_on(run_command("mill --print").stdout)
      == ["Grader 1 380 Patent <- TURN from Bakers"]
    expect sheet_text() == before

    running = open_screen(hours: 24)
    expect screen(running).contains(out_of_date)
    press(running, "q", "Before you go")
    leave(running, "p")
    expect marks_on(sheet_text()) == ["Grader 1 380 Patent <- TURN from Bakers"]
  })
}

test "a move that was printed but not saved is noticed by the next run" with scenarios {
  at_the_sample_mill(() => {
    leave(open_screen(hours: 24), "s\rp\x1bqy")
    running = open_screen(hours: 24)
    expect screen(running).contains(out_of_date)
    press(running, "p", "Written to spouts.txt")
    expect marks_on(sheet_text()) == ["Grader 1 380 Bakers <- TURN from Patent"]
  })
}

test "a move that was saved and printed leaves the next run nothing to do" with scenarios {
  at_the_sample_mill(() => {
    leave(open_screen(hours: 24), "s\rwp\x1bq")
    running = open_screen(hours: 24)
    expect not screen(running).contains("spouts.txt")
    leave(running, "q")
    printed = run_command("mill --print").stdout
    expect printed.contains("Grader 1    380  Patent\n") and marks_on(printed).is_empty()
  })
}

test "a spouts.txt that isn't a sheet is out of date, until p replaces it" with scenarios {
  at_the_sample_mill(() => {
    write_file("mill/spouts.txt", "hello")
    running = open_screen(hours: 24)
    expect screen(running).contains(out_of_date)
    leave(running, "p\x1bq")
    expect sheet_text().ends_with("119,894.40\n") and not sheet_text().contains("TURN")
  })
}

test "a sheet for a day of another length is out of date" with scenarios {
  at_the_small_mill(() => {
    leave(open_screen(hours: 16), "p\x1bq")
    expect screen(open_screen()).contains(out_of_date)
  })
}

fn without_time_or_marks(page: Str) -> List<Text> {
  lines = page.lines().filter(line => not line.starts_with("Printed"))
  lines.map(line => Text(line.cut_text("<-").0.trim_end()))
}

test "whatever has happened, q asks just when the sheet isn't what would be printed now" (
  acts: [Act; 6],
) with scenarios {
  at_the_small_mill(() => {
    var running = open_screen()
    Act.print.play(edit running)
    for act in acts { act.play(edit running) }
    is_said = screen(running).contains(out_of_date)

    // Once the lanes are saved, --print gives what p would, and q has nothing else to ask about.
    type_and_wait(running, "wq")
    wanted = run_command("mill --print --hours 10").stdout
    is_out_of_date = without_time_or_marks(sheet_text()) != without_time_or_marks(wanted)
    expect (running.exit_code() is none) == is_out_of_date
    if acts[5].keys == "r" or acts[5] is :restart { expect is_said == is_out_of_date }
  })
}
