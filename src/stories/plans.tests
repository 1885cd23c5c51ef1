// Taking a plan for the whole mill with b.
import server/scenarios { read_file }
import ../examples { marks_on, sample_streams }
import ../main { at_the_sample_mill }
import ./miller { leave, open_screen, press, screen, sheet_text }

test "README.md's first run goes as it's shown" with scenarios {
  at_the_sample_mill(() => {
    running = open_screen(hours: 24)
    expect screen(running).contains("Day's value 119,894.40")
    press(running, "b", "Would be 122,640.00 (+2,745.60)")
    press(running, "\r", "Day's value 122,640.00")
    expect screen(running).contains("unsaved")
    press(running, "w", "Saved the lanes")
    press(running, "p", "Written to spouts.txt")
    leave(running, "\x1bq")
    expect marks_on(sheet_text()).size == 8
    expect sheet_text().lines()[3..8] == [
      "Spout      kg/h  Set to",
      "Break 1     520  Patent   <- TURN from Bakers",
      "Break 2     640  Bakers",
      "Break 3     410  Bakers",
      "Break 4     230  Bakers   <- TURN from Clears",
    ]
  })
}

test "a plan is one change, which one u takes back" with scenarios {
  at_the_sample_mill(() => {
    running = open_screen(hours: 24)
    press(running, "b", "Would be 122,640.00 (+2,745.60)")
    expect screen(running).contains("best possible · 8 turns")
    expect screen(running).contains("0.0 t now, 0.0 t afterwards")
    press(running, "\rb", "already the best")
    press(running, "\x1bu", "Day's value 119,894.40")
    leave(running, "q")
  })
}

test "the sheet marks the spouts of the plan that was accepted, and no others" with scenarios {
  at_the_sample_mill(() => {
    running = open_screen(hours: 24)
    for (keys, value) in [("b2", "121,032.00"), ("3", "121,780.80"), ("0", "122,640.00")] {
      press(running, keys, "Would be {value}")
    }

    press(running, "\x1b", "Day's value 119,894.40")
    press(running, "b2\rp", "Written to spouts.txt")
    expect marks_on(sheet_text())
      == ["Break 5 120 Clears <- TURN from Feed", "Grader 2 210 Bakers <- TURN from Clears"]
  })
}

test "a plan's turns are saved like any others, and a reload makes them separate moves"
    with scenarios {
  at_the_sample_mill(() => {
    running = open_screen(hours: 24)
    press(running, "b2\rr", "Reloaded the tables.")
    expect screen(running).contains("Day's value 121,032.00")
    press(running, "uw", "Saved the lanes")
    expect read_file("mill/streams.csv")
      == sample_streams.replace("1.62,Clears|Feed,Feed", "1.62,Clears|Feed,Clears")
  })
}
