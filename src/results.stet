// The folder that holds a run's results, and the remnant, which can be anywhere.
import io
import system { Setting }
import ./report
import ./survey { Snapshot }
import ./units { Units }

// A run's folder and tables stay open, so what it writes can't go to others that take their names.
// Nor can those be given the same identity.
pub type Results {
  path: Path,
  folder: io.Folder,
  history: io.Appender,
  binaries: io.Appender,
  escapes: io.Appender,
}

// Takes a new or empty folder for this run. If two runs try at once, only one can create the
// history.
pub fn start(path: Path, units: Units) -> Results {
  claim never uses files except [io.Folder.open_or_create, io.Folder.list_names, new_table]
  claim before new_table(_, _, _) {
    any io.Folder.list_names(_, listed) returned names { listed == "" and names.is_empty() }
  }

  claim if succeeds { new_table.calls.size == 3 and new_table never failed }

  folder = io.Folder.open_or_create(path)
  if not folder.list_names().is_empty() { fail io.error(path, :not_empty) }
  history = new_table(folder, "history.csv", report.history_header(units))
  binaries = new_table(folder, "binaries.csv", report.binaries_header(units))
  escapes = new_table(folder, "escapes.csv", report.escapes_header(units))
  Results { path, folder, history, binaries, escapes }
}

fn new_table(folder: io.Folder, name: Str, header: Str) -> io.Appender {
  claim never uses files except [io.Folder.save_new, io.Folder.open_appender]
  claim before io.Folder.open_appender(path: opened) { io.Folder.save_new(path: opened) returned _ }

  folder.save_new(name, header)
  folder.open_appender(name)
}

// The history's row goes last, so if a run is cut short, each snapshot that it lists is all there.
pub fn add(edit results: Results, snapshot: Snapshot, units: Units) {
  claim never uses files except [Results.check, io.Folder.save_new, append]

  // Nothing is saved until the folder has been found to be still this run's.
  claim before io.Folder.save_new(data: contents) {
    Results.check returned _ and contents == report.star_table(snapshot, units).bytes
  }

  claim before append(_, lines) {
    io.Folder.save_new returned _ and append never failed and match append.calls.size {
      0 => lines == report.binary_rows(snapshot, units)
      1 => lines == report.escape_rows(snapshot, units)
      2 => lines == report.history_row(snapshot, units)
      else => false
    }
  }

  claim if succeeds { append.calls.size == 3 and append never failed }

  table = report.star_table(snapshot, units)
  results.check()
  results.folder.save_new(report.file_name(snapshot), table)
  append(edit results.binaries, report.binary_rows(snapshot, units))
  append(edit results.escapes, report.escape_rows(snapshot, units))
  append(edit results.history, report.history_row(snapshot, units))

  // There may be no next snapshot to notice a swap during this one.
  results.check()
}

fn append(edit table: io.Appender, lines: Str) {
  claim never uses files except [io.Appender.add, io.Appender.sync]
  claim if succeeds {
    table.added == old table.added + lines.bytes and io.Appender.sync returned _
  }

  table.add(lines)
  table.sync()
}

// Fails unless the path still leads to this run's folder, with its tables as it left them.
fn Results.check(self) {
  claim never uses files except [files.read]

  if not (io.stat(@path) is some(found)
      and @folder.stat() is some(own)
      and found.is_same_file(own)
      and @has_intact("history.csv", @history)
      and @has_intact("binaries.csv", @binaries)
      and @has_intact("escapes.csv", @escapes)) {
    fail io.error(@path, :changed)
  }
}

fn Results.has_intact(self, name: Str, table: io.Appender) -> Bool {
  @folder.stat(name) is some(found)
    and found.is_same_file(table.file.stat())
    and found.size == table.size
}

// Whether the path ends in a name that some run could give to one of its results.
pub fn has_result_name(path: Str) -> Bool {
  name = path.split('/').list().last_where(part => part is not "" | ".") else return false
  if name is "history.csv" | "binaries.csv" | "escapes.csv" { return true }
  number = name.strip_prefix("snapshot-")?.strip_suffix(".csv") else return false
  not number.is_empty() and number.bytes.all(byte => byte.is_digit())
}

// Whether something is known to have the remnant's name. If it can't be looked at, the save will
// say why.
pub fn is_taken(file: Path) -> Bool {
  claim never uses files except [io.exists]

  io.exists(file) catch _ { false }
}

// The limits list just the file. That lets a run make the missing folders on the way to it, though
// `stet check` warns that it may not, and test/remnant.sh tries it. They don't let it look at
// what's already in a folder's place, so the save is tried first, to give the true reason for a
// failure.
pub fn save_remnant(file: Setting, table: Str) {
  claim never uses files except [io.make_folders, io.save_new]
  claim before io.save_new(_, contents, _) { contents == table.bytes }
  claim if succeeds { io.save_new returned _ }

  io.save_new("{file}", table) catch io.Error { reason: :missing, .. } {
    io.make_folders("{file.parent_folder()}")
    io.save_new("{file}", table)
  }
}
