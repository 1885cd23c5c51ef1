// flour-divider FOLDER
//
// Arranges the streams of the mill that's described in FOLDER, and prints its spout settings.
import cli
import io
import screen_io { ScreenIo }
import system
import terminal
import zone
import extra/term_ui as ui
import ./app { App }
import ./folder
import ./mill { Mill, has_same_figures }
import ./printing { Printing }
import ./sheet
import ./sheet_file { SheetFile }
import ./units { Hours }
import ./view

// Nothing writes to a file but saving the lanes and printing the sheet.
claim never uses files except [files.read, folder.save, folder.write_sheet]

// Both go through `perform`, as reloading does, so its claims cover the whole program.
claim never uses folder.save except [perform]
claim never uses folder.write_sheet except [perform]
claim never uses App.mark_saved except [perform]
claim never uses App.mark_save_failed except [perform]
claim never uses App.mark_printed except [perform]
claim never uses App.note_sheet except [perform]
claim never uses App.reload except [perform]

// Divides a mill's flour streams among its grades. FOLDER has grades.csv and streams.csv.
data Options {
  folder: cli.File,
  hours: Hours = 24,  // how long the mill runs in a day
  print: Bool,        // print the saved spout settings, and exit
}

Options is cli.Cli { folder as "FOLDER" }

// How long the program has to finish after a signal such as SIGTERM.
const time_to_stop = 5s

// Esc and a quick second key are two keys, and the mouse is left for selecting text.
fn screen_options() -> ui.Options { ui.Options { uses_alt: false, uses_mouse: false } }

// A failure is only a notice, so that the arrangement isn't lost and the miller can try again.
fn perform(edit state: App, request: view.Request, home: Path, local: zone.Zone) {
  // What's saved or printed is the accepted arrangement, and never a preview.
  claim before folder.save(_, saved, arranged) {
    request is :save and saved == old state.saved and arranged == old state.mill
  }

  claim before sheet.page(printed, earlier, _) {
    printed == old state.mill and earlier.keeps_sheets_of(old state.printing.earlier)
  }

  claim before folder.write_sheet(_, page) {
    request is :print and last sheet.page returned made and made == page
  }

  // A sheet is only written once the tables have been read again, and found to have its figures.
  claim before folder.write_sheet(_, _) {
    last folder.load returned found
      and found == old state.saved
      and has_same_figures(old state.mill, found)
  }

  // Neither counts as done until the file has been written.
  claim before App.mark_saved(_) { folder.save returned _ }
  claim before App.mark_printed(_) { folder.write_sheet returned _ }
  claim if folder.save failed _ { not state.is_saved() }
  claim if folder.write_sheet failed _ { not state.is_printed() }

  // A failed save's lanes are only taken to be in the table if they have been read back.
  claim before App.mark_save_failed(_, is_in_table) {
    if is_in_table { last folder.load returned found and found == old state.mill }
  }

  // Only a reload changes the arrangement, and it's given the mill that has just been loaded.
  claim if request is not :reload { state.mill == old state.mill }
  claim before App.reload(_, fresh, _) {
    last folder.load(_, hours) returned found and found == fresh and hours == old state.mill.hours
  }

  claim before App.reload(_, _, sheet_file) {
    last folder.read_sheet returned found and identical(found, sheet_file)
  }

  match request {
    :save => {
      folder.save(home, state.saved, state.mill) catch e {
        state.mark_save_failed(is_in_table: folder.holds(home, state.mill))
        return state.tell(:not_saved(e.message))
      }

      state.mark_saved()
      state.tell(:saved)
    }
    :print => {
      // The sheet that this replaces may have come from another copy of the program.
      state.note_sheet(folder.read_sheet(home))
      page = sheet.page(state.mill, state.printing.earlier, time_stamp(local))
      folder.check_unchanged(home, state.saved) catch e {
        state.mark_print_refused()
        return state.tell(:not_printed(e.message))
      }

      folder.write_sheet(home, page) catch e {
        state.mark_print_failed(folder.read_sheet(home))
        return state.tell(:not_printed(e.message))
      }

      state.mark_printed()
      if state.mode is not :leaving { state.read("Written to {folder.sheet_file_name}", page) }
    }
    :reload => {
      fresh = folder.load(home, state.mill.hours) catch e {
        return state.tell(:not_reloaded(e.message))
      }

      state.reload(fresh, folder.read_sheet(home))
    }
  }
}

// Takes over the terminal, runs the view until it ends, and then puts the terminal back.
fn run_on_screen(edit app: App, home: Path, local: zone.Zone) -> ui.Ending {
  (ending, received) = terminal.full_screen(time_to_stop, screen => with ScreenIo = screen.io() {
    ui.run(edit app, screen_options(), (edit draft, edit provider) => with ui.View = edit provider {
      view.show(edit draft, (edit state, request) => perform(edit state, request, home, local))
    })
  })

  // If a signal stopped the program, it exits by that signal once main has returned.
  if received is some(signal) { Signals.exit_with_signal(signal) }
  ending
}

fn print_settings(mill: Mill, take sheet_file: SheetFile, local: zone.Zone) -> u8 {
  earlier = Printing.new(mill, sheet_file).earlier
  io.write_stdout(sheet.page(mill, earlier, time_stamp(local))) catch e {
    return io.report(1, "flour-divider: can't print: {e}")
  }

  0
}

fn time_stamp(local: zone.Zone) -> Text { local.format("%Y-%m-%d %H:%M", Clock.now()) }

fn main() -> u8 {
  options = cli.read<Options>("flour-divider") catch e { return cli.report(e) }
  local = zone.local(system.time_zone()) catch e { return io.report(1, "flour-divider: {e}") }
  loaded = folder.load(options.folder.path(), options.hours) catch e {
    return io.report(1, "flour-divider: {system.unquoted_line(e.message)}")
  }

  sheet_file = folder.read_sheet(options.folder.path())
  if options.print { return print_settings(loaded, sheet_file, local) }

  var app = App.new(loaded, sheet_file)
  ending = run_on_screen(edit app, options.folder.path(), local) catch e {
    return io.report(1, "flour-divider: can't use the terminal: {e}")
  }

  if ending is :interrupted and not app.is_saved() {
    Log.line("flour-divider: the lanes weren't saved")
  }

  match ending {
    :quit => 0
    :interrupted => 130  // as a shell reports Ctrl-C
  }
}
