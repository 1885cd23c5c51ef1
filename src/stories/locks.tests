// Locking a spout with x, and what a reload does to the lock.
import server/scenarios
import ../examples { marks_on, sample_streams }
import ../main { at_the_sample_mill }
import ./miller {
  lane_showing, leave, open_screen, press, reload_with, reloaded, screen, sheet_text, type_and_wait,
  with_lane,
}

// Grader 1 is the fourth stream in Bakers.
const lock_grader_1 = "ljjjx"

// The cursor starts on it.
const lock_sizing_2 = "x"

fn without_sizing_2() -> Text {
  sample_streams.lines().filter(row => not row.starts_with("Sizing 2")).join("\n")
}

test "a locked spout isn't suggested or picked up, and q has nothing to ask" with scenarios {
  at_the_sample_mill(() => {
    running = open_screen(hours: 24)
    press(running, lock_grader_1, "Grader 1 locked")
    press(running, "s", "Suggestion 1 of 10")
    expect screen(running).contains("Move Duster from Feed to Clears")
    expect screen(running).contains("Would be 120,362.40 (+468.00)")
    press(running, "\x1bb1", "Turn Duster from Feed to Clears")
    press(running, "\x1bhh ", "Can't pick it up: Grader 1 is locked.")
    leave(running, "q")
  })
}

test "a lock stops u, lasts through a reload, and ends with the run" with scenarios {
  at_the_sample_mill(() => {
    running = open_screen(hours: 24)
    press(running, "s\rxu", "Can't undo: Grader 1 is locked.")
    press(running, "r", "Reloaded the tables.")
    expect screen(running).contains("\nGrader 1 locked")
    press(running, "u", "Can't undo: Grader 1 is locked.")
    press(running, "xu", "Day's value 119,894.40")
    leave(running, "xq")
    expect not screen(open_screen(hours: 24)).contains("locked")
  })
}

test "a reload says that a spout that it turned is locked" with scenarios {
  at_the_sample_mill(() => {
    running = open_screen(hours: 24)
    type_and_wait(running, lock_sizing_2)
    expect reload_with(running, with_lane(sample_streams, "Sizing 2", "Biscuit"))
      == "{reloaded} The table turned 1 spout: Sizing 2 (locked)."
    expect screen(running).contains("119,160.00") and screen(running).contains("Sizing 2 locked")
  })
}

test "a reload names a locked stream that's gone, and locks it again when it's back"
    with scenarios {
  at_the_sample_mill(() => {
    running = open_screen(hours: 24)
    type_and_wait(running, lock_sizing_2)
    without = without_sizing_2()
    edited = each(sample_streams.replace("Sizing 2", "Sizing 2a"), without)
    expect reload_with(running, edited) == "{reloaded} 1 stream that was locked is gone: Sizing 2."
    expect reload_with(running, edited) == reloaded and not screen(running).contains("lock")

    expect reload_with(running, sample_streams.replace("Sizing 2", "SIZING 2")) == reloaded
    expect screen(running).contains("SIZING 2 locked")
    press(running, "b", "best possible · 9 turns")
    press(running, "\r", "Day's value 122,596.80")
    expect lane_showing(running, "SIZING 2") == "Patent"

    // A reload takes the cursor back to it.
    type_and_wait(running, "urx")
    for streams in [without, Text(sample_streams)] {
      expect reload_with(running, streams) == reloaded and not screen(running).contains("lock")
    }
  })
}

test "a locked stream that comes back in another lane is new, so only the sheet speaks of it"
    with scenarios {
  at_the_sample_mill(() => {
    running = open_screen(hours: 24)
    type_and_wait(running, lock_sizing_2)
    expect reload_with(running, without_sizing_2())
      == "{reloaded} 1 stream that was locked is gone: Sizing 2."
    expect reload_with(running, with_lane(sample_streams, "Sizing 2", "Biscuit")) == reloaded
    expect screen(running).contains("119,160.00") and screen(running).contains("Sizing 2 locked")
    press(running, "p", "Written to spouts.txt")
    expect marks_on(sheet_text()) == ["Sizing 2 340 Biscuit <- TURN from Patent"]
  })
}
