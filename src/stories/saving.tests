// Saving the lanes with w, while other programs write the tables and the disk fails.
import file_details
import io
import sim
import server/scenarios {
  becomes_true, main_host, power_loss, read_file, set_disk_fault, write_file,
}
import ../examples { sample_streams, small_grades, small_streams }
import ../main { at_the_sample_mill, at_the_small_mill }
import ./miller { improved, open_screen, press, screen }

test "w saves the lanes, each time, and they last through a power cut" with scenarios {
  at_the_small_mill(() => {
    running = open_screen()
    press(running, "s\r", "unsaved")
    expect read_file("mill/streams.csv") == small_streams
    press(running, "w", "Saved the lanes")
    expect not screen(running).contains("unsaved")
    press(running, "u", "unsaved")
    press(running, "w", "Saved the lanes")
    expect read_file("mill/streams.csv") == small_streams

    press(running, "s\r", "unsaved")
    press(running, "w", "Saved the lanes")
    power_loss()
    expect read_file("mill/streams.csv") == improved(small_streams)
  })
}

test "newer figures aren't overwritten, and reloading them keeps the miller's moves"
    with scenarios {
  at_the_small_mill(() => {
    running = open_screen()
    newer = small_streams.replace("C1,1000", "C0,100,11,0.4,White,White\nC1,1000")
    write_file("mill/streams.csv", newer)
    press(running, "s\rw", "Not saved: the tables have changed")
    expect read_file("mill/streams.csv") == newer
    press(running, "r", "Day's value 10,000.00")
    press(running, "w", "Saved the lanes")
    expect read_file("mill/streams.csv") == improved(newer)

    write_file("mill/grades.csv", small_grades.replace("0.5", "0.4"))
    press(running, "uw", "Not saved: the tables have changed")
  })
}

test "a table that's a link is read, but nothing is saved through it" with scenarios {
  at_the_sample_mill(() => {
    write_file("mill/lab.csv", sample_streams)
    scenarios.remove_file("mill/streams.csv")
    main_host().run_function(() => {
      file_details.make_symlink("lab.csv", "mill/streams.csv") catch _ { panic("the name is free") }
    })

    running = open_screen(hours: 24)
    expect screen(running).contains("Day's value 119,894.40")
    press(running, "s\rw", "Not saved")
    expect screen(running).contains("120,441.60") and screen(running).contains("unsaved")
    expect read_file("mill/lab.csv") == sample_streams
    target = main_host().run_function(() => {
      file_details.link_target("mill/streams.csv") catch _ { panic("it's no longer a link") }
    })

    expect target == "lab.csv"
  })
}

test "after a full disk, the save can be tried again" with scenarios {
  at_the_small_mill(() => {
    running = open_screen()
    set_disk_fault(:full)
    press(running, "s\rw", "Not saved")
    expect read_file("mill/streams.csv") == small_streams and screen(running).contains("unsaved")
    set_disk_fault(:ok)
    press(running, "w", "Saved the lanes")
    expect read_file("mill/streams.csv") == improved(small_streams)
  })
}

test "whatever fails during a save, the table is the old one or the new one" with scenarios {
  at_the_small_mill(() => {
    running = open_screen()
    press(running, "s\r", "unsaved")
    _ = simulate(() => {
      running.type_text("w")
      scenarios.wait(10s)
    })

    kept = read_file("mill/streams.csv")
    expect kept == improved(small_streams)
      or (kept == small_streams and not screen(running).contains("Saved the lanes"))
  })
}

test "of two millers who save at once, one is saved and the other is told" with scenarios {
  at_the_small_mill(() => {
    millers = [open_screen(), open_screen()]
    press(millers[0], "s\r", "unsaved")
    press(millers[1], "lj l\r", "unsaved")
    for miller in millers { miller.type_text("w") }
    is_answered = becomes_true(10s, () => {
      millers.any(miller => screen(miller).contains("Saved the lanes"))
        and millers.any(miller => screen(miller).contains("Not saved: the tables have changed"))
    })

    expect is_answered
    other = small_streams.replace("0.9,White|Brown|Feed,Brown", "0.9,White|Brown|Feed,Feed")
    is_first = screen(millers[0]).contains("Saved the lanes")
    expect read_file("mill/streams.csv") == if is_first { improved(small_streams) } else { other }
  })
}

// Saves a move, and has someone else act just before the save's nth file operation. Returns the
// screen after that and what `act` returned, or none if the save has fewer operations.
fn save_while<T>(operation: Int, act: concurrent fn() -> T) -> (Text, T)? {
  running = open_screen()
  press(running, "s\r", "unsaved")
  (_, outcome) = sim.pause_at_file_operation(
    operation,
    1m,
    () => {
      running.type_text("w")
      scenarios.wait(10s)
    },
    _ => act(),
  )

  shown = screen(running)
  running.type_text("\x03")
  expect running.wait_for_exit(1s) == 130
  (shown, try outcome)
}

fn save_while_writing(operation: Int, file: Str, text: Str) -> Text? {
  (shown, _) = try save_while(operation, () => write_file(file, text))
  shown
}

test "grades that change while a save is getting its turn stop it" with scenarios {
  at_the_small_mill(() => {
    shown = save_while_writing(each(1..=4), "mill/grades.csv", small_grades.replace("0.5", "0.4"))
    expect shown is some(text) and text.contains("Not saved: the tables have changed")
    expect read_file("mill/streams.csv") == small_streams
  })
}

// What becomes of figures that are written during a save.
type Fate = stop_the_save | lost | follow_the_save

test "newer figures are kept, unless they come between a save's last look and its rename"
    with scenarios {
  at_the_small_mill(() => {
    newer = small_streams.replace("1000", "1001")
    var fates = List<Fate>()
    while save_while_writing(fates.size + 1, "mill/streams.csv", newer) is some(shown) {
      if read_file("mill/streams.csv") == newer {
        fates.push(if shown.contains("Not saved") { :stop_the_save } else { :follow_the_save })
      } else {
        expect read_file("mill/streams.csv") == improved(small_streams)
        fates.push(:lost)
      }

      write_file("mill/streams.csv", small_streams)
    }

    // A spreadsheet takes no lock, so `io.update` can't close this gap of five quick operations.
    expect fates.count(fate => fate is :lost) == 5
    fates.dedup()
    expect fates == [:stop_the_save, :lost, :follow_the_save]
  })
}

fn open_the_streams() -> io.File {
  main_host().run_function(() => {
    io.open_to_write("mill/streams.csv") catch _ { panic("the table is there") }
  })
}

test "a row that's added after a save is kept, unless the table was opened during the save"
    with scenarios {
  at_the_small_mill(() => {
    row = "Germ,40,25,4,Feed,Feed\n"
    var fates = List<Fate>()
    while save_while(fates.size + 1, open_the_streams) is some((shown, logger)) {
      main_host().run_function(() => logger.add(row) catch _ { panic("the disk has room") })
      is_refused = shown.contains("Not saved")
      lanes = if is_refused { Text(small_streams) } else { improved(small_streams) }
      if read_file("mill/streams.csv") == lanes + row {
        fates.push(if is_refused { :stop_the_save } else { :follow_the_save })
      } else {
        expect read_file("mill/streams.csv") == improved(small_streams)
        fates.push(:lost)
      }

      write_file("mill/streams.csv", small_streams)
    }

    // The save looks for other writers as it begins, since `io.update` doesn't let it look later.
    fates.dedup()
    expect fates == [:stop_the_save, :lost, :follow_the_save]
  })
}
