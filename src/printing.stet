// What the program knows of the sheets that the crew may have, and so whether one is still due.
import ./by_name { Settings, settings_of }
import ./earlier { Earlier }
import ./mill { Mill }
import ./sheet { Sheet }
import ./sheet_file { SheetFile }

pub type Printing {
  // spouts.txt, as it was last read or written.
  pub readonly sheet_file: SheetFile,
  // What a sheet's marks are against.
  pub readonly earlier: Earlier,
  // The settings that were last printed, or else those at the start.
  pub readonly last_printed: Settings,
  // A print has failed since the last one that worked.
  pub readonly has_failed: Bool = false,
  // The tables are no longer the ones on the screen, so a sheet that matches it can't be trusted.
  was_refused: Bool = false,
}
  // The sheet that was last read or written gives the latest of the earlier settings.
  claim if @sheet_file is :holds(found) {
    @earlier.sheets.last() is some(last) and last.value == found.value.settings
  }

  claim if @sheet_file is :doubled(found) {
    @earlier.sheets.last() is some(last) and last.value == found.value
  }

pub fn Printing.new(mill: Mill, take sheet_file: SheetFile) -> Printing {
  in_table = settings_of(mill)
  Printing {
    earlier: Earlier.new(copy in_table, sheet_file.settings()),
    sheet_file,
    last_printed: in_table,
  }
}

// Returns whether spouts.txt differs, apart from its time and its marks, from this mill's sheet.
pub fn Printing.has_old_sheet(self, mill: Mill) -> Bool {
  match @sheet_file {
    :missing => false
    :unreadable | :not_a_sheet | :doubled(_) => true
    :holds(found) => found.value.body != Sheet.of(mill).body
  }
}

pub fn Printing.is_done(self, mill: Mill) -> Bool {
  if @has_failed { return false }
  if @sheet_file is :missing { return settings_of(mill) == @last_printed }
  not @was_refused and not @has_old_sheet(mill)
}

pub fn Printing.note_sheet(edit self, take found: SheetFile) {
  @earlier.add_sheet(found.settings())
  @sheet_file = found
}

pub fn Printing.note_print(edit self, mill: Mill) {
  @note_sheet(:holds(Frozen.of(Sheet.of(mill))))
  @last_printed = settings_of(mill)
  @has_failed = false
  @was_refused = false
}

pub fn Printing.note_refusal(edit self) { @was_refused = true }

// A print can fail after its sheet is in place. `found` is what it left, which may be that sheet if
// it can't be read.
pub fn Printing.note_failure(edit self, mill: Mill, take found: SheetFile) {
  @earlier.add_sheet(if found is :unreadable { settings_of(mill) } else { found.settings() })
  @sheet_file = found
  @has_failed = true
}

// A reload mends what a print was refused for, but not a print that failed.
pub fn Printing.note_reload(edit self, saved: Mill, fresh: Mill, take found: SheetFile) {
  @note_sheet(found)
  @was_refused = false

  // A spout that's new starts where the tables have it.
  @earlier.add_spouts(settings_of(saved), settings_of(fresh))
}
