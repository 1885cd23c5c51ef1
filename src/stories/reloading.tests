// Reloading the tables with r, and what the screen says of it.
import server/scenarios { read_file, write_file }
import ../notice
import ../examples { sample_grades, sample_streams, small_streams }
import ../main { at_the_sample_mill, at_the_small_mill }
import ./miller {
  lane_showing, open_screen, press, reload_with, reloaded, screen, type_and_wait, with_lane,
}

test "a reload says what it couldn't read, or couldn't keep" with scenarios {
  at_the_small_mill(() => {
    running = open_screen()
    write_file("mill/streams.csv", "name\n")
    press(running, "s\rr", "Not reloaded: streams.csv: it needs a column named flow")
    expect screen(running).contains("9,500.00")
    write_file("mill/streams.csv", small_streams.replace("0.6,White|", "0.6,"))
    press(running, "r", "These can't go where you had put them: B1.")
    expect screen(running).contains("9,200.00")
  })
}

test "a reload names the spouts of a saved plan that an older table turns back" with scenarios {
  at_the_sample_mill(() => {
    running = open_screen(hours: 24)
    type_and_wait(running, "b\rwp\x1b")
    expect screen(running).contains("Day's value 122,640.00")
    older = sample_streams.replace("2050", "2060")
    expect reload_with(running, older)
      == "{reloaded} {notice.old_sheet} The table turned 8 spouts: Break 1, Break 4, Break 5,"
        + " Sizing 1, Sizing 2, Mids 1b, Mids 4, Duster."
    expect screen(running).contains("119,940.00") and not screen(running).contains("unsaved")
    expect reload_with(running, older) == "{reloaded} {notice.old_sheet}"
  })
}

test "another order, another case or the miller's own lane in the table turns nothing"
    with scenarios {
  at_the_sample_mill(() => {
    running = open_screen(hours: 24)
    type_and_wait(running, "s\r")
    write_file("mill/grades.csv", sample_grades.replace("Clears", "CLEARS"))
    edited = sample_streams.replace("2050", "2060").replace("Clears", "CLEARS")
    rows = edited.lines()
    streams = "{rows[0]}\n{rows[1..].reversed().join("\n")}"
    expect reload_with(running, streams) == reloaded
    expect screen(running).contains("120,487.20") and screen(running).contains("unsaved")
    expect reload_with(running, with_lane(streams, "Grader 1", "Patent")) == reloaded
    expect not screen(running).contains("unsaved")
  })
}

test "a reload names the newer lane that an unsaved move wins over" with scenarios {
  at_the_sample_mill(() => {
    running = open_screen(hours: 24)
    type_and_wait(running, " l\r")
    newer = with_lane(with_lane(sample_streams, "Sizing 2", "Biscuit"), "Duster", "Clears")
    write_file("mill/streams.csv", newer)
    press(running, "w", "Not saved")
    expect reload_with(running, newer)
      == "{reloaded} The table turned 1 spout: Duster."
        + " Your lane was kept for 1 stream: Sizing 2 (the table has Biscuit)."
    expect screen(running).contains("119,872.80") and screen(running).contains("unsaved")
    press(running, "w", "Saved the lanes")
    expect read_file("mill/streams.csv") == with_lane(newer, "Sizing 2", "Bakers")
  })
}

test "a renamed grade turns its spouts, is a newer lane for a move from it, and loses a move to it"
    with scenarios {
  at_the_sample_mill(() => {
    running = open_screen(hours: 24)
    type_and_wait(running, "b2\r")
    write_file("mill/grades.csv", sample_grades.replace("Clears", "Seconds"))
    expect reload_with(running, sample_streams.replace("Clears", "Seconds"))
      == "{reloaded} The table turned 4 spouts: Break 4, Mids 6, Mids 7, Tailings."
        + " Your lane was kept for 1 stream: Grader 2 (the table has Seconds)."
        + " These can't go where you had put them: Break 5."
    expect screen(running).contains("120,600.00") and screen(running).contains("unsaved")
  })
}

test "a reload may keep half of a swap, which u then takes back" with scenarios {
  at_the_sample_mill(() => {
    running = open_screen(hours: 24)
    press(running, " lj", "Swap Sizing 2 (Patent) with Break 1 (Bakers)")
    press(running, "\r", "Day's value 120,153.60")
    shorter = sample_streams.replace("0.52,Bakers|Clears|Patent", "0.52,Bakers|Clears")
    expect reload_with(running, shorter)
      == "{reloaded} These can't go where you had put them: Break 1."
    expect screen(running).contains("Day's value 119,404.80")
    for name in ["Sizing 2", "Break 1"] { expect lane_showing(running, name) == "Bakers" }
    press(running, "u", "Day's value 119,894.40")
    expect not screen(running).contains("unsaved")
  })
}
