// The mill's folder, which has its two tables.
import io
import ./mill { Mill }
import ./tables { BadTable, grades_file, streams_file }
import ./units { Hours }

pub data FolderError { message: Text }

pub fn load(folder: Path, hours: Hours) -> Mill {
  tables.read_mill(
    io.read_text("{folder}/{grades_file}"),
    io.read_text("{folder}/{streams_file}"),
    hours,
  ) catch e {
    fail match e {
      BadTable(bad) => FolderError { message: bad.message }
      io.Error(problem) => FolderError { message: "{problem.unquoted()}" }
    }
  }
}
