// The mill's folder, which has its two tables and the sheet of spout settings.
import io
import ./mill { Mill }
import ./sheet_file { SheetFile }
import ./sheet_layout { title }
import ./tables { BadTable, grades_file, streams_file }
import ./units { Hours }

pub const sheet_file_name = "spouts.txt"

pub data FolderError { message: Text }

pub fn load(folder: Path, hours: Hours) -> Mill {
  explained(() => {
    grades = io.read_text("{folder}/{grades_file}")
    tables.read_mill(grades, io.read_text("{folder}/{streams_file}"), hours)
  })
}

// Returns whether the tables can be read, and describe this mill.
pub fn holds(folder: Path, mill: Mill) -> Bool {
  found = load(folder, mill.hours) catch _ { return false }
  found == mill
}

// Fails unless the tables can be read, and still describe `saved`.
pub fn check_unchanged(folder: Path, saved: Mill) {
  found = load(folder, saved.hours) catch e {
    fail FolderError {
      message: "the tables can't be read. Press r once this is mended: {e.message}",
    }
  }

  if found != saved { fail FolderError { message: changed().message } }
}

// `saved` is the mill that the folder is thought to hold. If it holds another, then `arranged` was
// judged on figures that are out of date, and it isn't saved.
pub fn save(folder: Path, saved: Mill, arranged: Mill) {
  claim before tables.with_lanes(text, from, to) {
    from == saved
      and to == arranged
      and last tables.read_mill(_, text, _) returned found
      and found == saved
  }

  claim if succeeds { io.update returned _ }
  claim never uses files except [files.read, io.update]

  explained(() => {
    // Whoever has the table open would go on writing to the file that the new one replaces.
    path: Path = "{folder}/{streams_file}"
    if io.is_open_for_writing(path) == true { fail in_use() }

    io.update(path, wait: 5s, contents => {
      // The grades are read only now, since they may change while this waits for its turn.
      grades = io.read_text("{folder}/{grades_file}")
      streams = (contents else fail changed()).utf8() else fail changed()
      if tables.read_mill(grades, streams, saved.hours) != saved { fail changed() }
      tables.with_lanes(streams, saved, arranged).into_bytes()
    })
  })
}

// Nothing may stop the program here, so it doesn't wait on a pipe, or read a file of any size that
// doesn't begin like a sheet.
pub fn read_sheet(folder: Path) -> SheetFile {
  path: Path = "{folder}/{sheet_file_name}"
  bytes = {
    details = io.stat(path) else return :missing
    if details.kind is not :file { return :not_a_sheet }
    start = io.open(path).read_exact(0, "\u{feff}{title}".size) else return :not_a_sheet
    if not start.contains(title) { return :not_a_sheet }
    io.read(path)
  } catch _ {
    return :unreadable
  }

  if bytes.utf8() is some(page) { SheetFile.of(page) } else { :not_a_sheet }
}

pub fn write_sheet(folder: Path, page: Str) {
  claim before io.save(_, written, _) { written == page.bytes }
  claim if succeeds { io.save returned _ }
  claim never uses files except [io.save]

  explained(() => io.save("{folder}/{sheet_file_name}", page))
}

fn changed() -> BadTable {
  BadTable { message: "the tables have changed since they were read. Press r to reload them." }
}

fn in_use() -> BadTable {
  BadTable { message: "another program has {streams_file} open. Close it there, and save again." }
}

fn explained<T>(work: fn() -> T fails BadTable | io.Error) -> T {
  work() catch e {
    fail match e {
      BadTable(bad) => FolderError { message: bad.message }
      io.Error(problem) => FolderError { message: "{problem.unquoted()}" }
    }
  }
}
