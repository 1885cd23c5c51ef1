// Starting and stopping the real main, on a simulated machine. What it does between is in stories/.
import server/scenarios { CommandResult, read_file, run_command, write_file }
import ./examples { marks_on, sample_grades, sample_streams, small_grades, small_streams }
import ./stories/miller { open_screen }

// Only this file can name main, so the tests in stories/ start from these two as well.
pub fn at_the_small_mill(story: fn()) { at_a_mill(small_grades, small_streams, story) }
pub fn at_the_sample_mill(story: fn()) { at_a_mill(sample_grades, sample_streams, story) }

fn at_a_mill(grades: Str, streams: Str, story: fn()) {
  files: [(Str, [u8])] = [("mill/grades.csv", grades), ("mill/streams.csv", streams)]
  scenarios.run(main, autostart: false, files: files, story)
}

test "--print prints the settings, for a whole day unless it's told the hours" with scenarios {
  at_the_small_mill(() => {
    printed = run_command("mill --print --hours 10")
    expect printed.exit_code == 0 and printed.stdout.contains("B1       300  Brown\n")
    expect printed.stdout.ends_with("Day's value: 9,200.00\n")
    expect run_command("mill --print").stdout.ends_with("Day's value: 22,080.00\n")
    for hours in ["0", "24.01", "x"] { expect run_command("mill --hours {hours}").exit_code == 2 }
  })
}

test "--print for a short day warns of each order, marks nothing and writes no file"
    with scenarios {
  at_the_sample_mill(() => {
    page = run_command("mill --hours 7.5 --print").stdout
    expect page.contains("a day of 7.5 hours") and page.ends_with("Day's value: 37,467.00\n")
    for grade in ["Patent", "Bakers", "Biscuit", "Clears"] {
      expect page.contains("WARNING: {grade} is short of its order.\n")
    }

    expect marks_on(page).is_empty() and read_file("mill/spouts.txt") is none
    expect read_file("mill/streams.csv") == sample_streams
  })
}

test "a missing or mistaken table is reported" with scenarios {
  at_the_small_mill(() => {
    expect run_command("elsewhere").stderr.contains("elsewhere/grades.csv: no such file")
    write_file("mill/streams.csv", small_streams.replace("B2", "B1"))
    expect run_command("mill") == CommandResult {
      exit_code: 1,
      stderr: "flour-divider: streams.csv, row 4: the name B1 is used twice\n",
    }
  })
}

test "q quits, and Ctrl-C isn't a success" with scenarios {
  at_the_small_mill(() => {
    for (key, code) in [("q", 0), ("\x03", 130)] {
      running = open_screen()
      running.type_text(key)
      expect running.wait_for_exit(1s) == code
    }
  })
}

test "the terminal is put back after SIGTERM" with scenarios {
  at_the_small_mill(() => {
    running = open_screen()
    running.signal(:term)
    expect running.wait_for_exit(10s) == 143
    expect running.terminal_output().contains("\x1b[?1049l")  // This leaves the full screen.
  })
}

test "it says so if there's no terminal" with scenarios {
  at_the_small_mill(() => {
    ended = run_command("mill")
    expect ended.exit_code == 1 and ended.stderr.contains("can't use the terminal")
  })
}
