// The folder that holds a run's results, and the remnant, which can be anywhere.
import io
import system { Setting }
import ./report
import ./survey { Snapshot }
import ./units { Units }

// The files that gain rows at each snapshot. They're created in this order.
table Table | file: Str {
  history   | "history.csv"
  binaries  | "binaries.csv"
  escapes   | "escapes.csv"
}

fn Table.header(self, units: Units) -> Text {
  match self {
    :history => report.history_header(units)
    :binaries => report.binaries_header(units)
    :escapes => report.escapes_header(units)
  }
}

fn Table.rows(self, snapshot: Snapshot, units: Units) -> Text {
  match self {
    :history => report.history_row(snapshot, units)
    :binaries => report.binary_rows(snapshot, units)
    :escapes => report.escape_rows(snapshot, units)
  }
}

// A snapshot's own file has its number between these.
const snapshot_prefix = "snapshot-"
const snapshot_suffix = ".csv"

fn snapshot_name(number: Str) -> Text { "{snapshot_prefix}{number}{snapshot_suffix}" }

fn is_snapshot_name(name: Str) -> Bool {
  number = name.strip_prefix(snapshot_prefix)?.strip_suffix(snapshot_suffix) else return false
  not number.is_empty() and number.bytes.all(byte => byte.is_digit())
}

// Whether the path ends in a name that some run could give to one of its results.
pub fn has_result_name(path: Str) -> Bool {
  name = path.split('/').list().last_where(part => part is not "" | ".") else return false
  Table.all.any(table => table.file == name) or is_snapshot_name(name)
}

// Those names, for a message.
pub fn result_names() -> Text {
  "{Table.all.map(table => table.file).join(", ")} or {snapshot_name("NUMBER")}"
}

// A run's folder and tables stay open, so what it writes can't go to others that take their names.
// Nor can those be given the same identity.
pub type Results {
  path: Path,
  folder: io.Folder,
  appenders: List<io.Appender>,  // one for each Table, in order
}

// Takes a new or empty folder for this run. If two runs try at once, only one can create the
// history.
pub fn start(path: Path, units: Units) -> Results {
  claim never uses files except [io.Folder.open_or_create, io.Folder.list_names, new_table]
  claim before new_table(_, _, _) {
    any io.Folder.list_names(_, listed) returned names { listed == "" and names.is_empty() }
  }

  claim if succeeds {
    new_table.calls.size == Table.all.size and new_table never failed
  }

  folder = io.Folder.open_or_create(path)
  if not folder.list_names().is_empty() { fail io.error(path, :not_empty) }
  var appenders = List<io.Appender>()
  for table in Table.all {
    appenders.push(new_table(folder, table.file, table.header(units)))
  }

  Results { path, folder, appenders }
}

fn new_table(folder: io.Folder, name: Str, header: Str) -> io.Appender {
  claim never uses files except [io.Folder.save_new, io.Folder.open_appender]
  claim before io.Folder.open_appender(path: opened) { io.Folder.save_new(path: opened) returned _ }

  folder.save_new(name, header)
  folder.open_appender(name)
}

// The history's row goes last, so if a run is cut short, each snapshot that it lists is all there.
pub fn add(edit results: Results, snapshot: Snapshot, units: Units) {
  claim never uses files except [Results.check, io.Folder.save_new, append]

  // Nothing is saved until the folder has been found to be still this run's.
  claim before io.Folder.save_new(data: contents) {
    Results.check returned _ and contents == report.star_table(snapshot, units).bytes
  }

  claim before append(_, lines) {
    io.Folder.save_new returned _ and append never failed and match append.calls.size {
      0 => lines == report.binary_rows(snapshot, units)
      1 => lines == report.escape_rows(snapshot, units)
      2 => lines == report.history_row(snapshot, units)
      else => false
    }
  }

  claim if succeeds { append.calls.size == Table.all.size and append never failed }

  star_lines = report.star_table(snapshot, units)
  results.check()
  results.folder.save_new(snapshot_name(snapshot.number.zero_pad(5)), star_lines)
  for table in Table.all {
    if table != :history {
      append(edit results.appenders[Int(table)], table.rows(snapshot, units))
    }
  }

  append(edit results.appenders[Int(Table.history)], Table.history.rows(snapshot, units))

  // There may be no next snapshot to notice a swap during this one.
  results.check()
}

fn append(edit appender: io.Appender, lines: Str) {
  claim never uses files except [io.Appender.add, io.Appender.sync]
  claim if succeeds {
    appender.added == old appender.added + lines.bytes and io.Appender.sync returned _
  }

  appender.add(lines)
  appender.sync()
}

// Fails unless the path still leads to this run's folder, with its tables as it left them.
fn Results.check(self) {
  claim never uses files except [files.read]

  if not (io.stat(@path) is some(found)
      and @folder.stat() is some(own)
      and found.is_same_file(own)
      and Table.all.all(table => @has_intact(table))) {
    fail io.error(@path, :changed)
  }
}

fn Results.has_intact(self, table: Table) -> Bool {
  appender = @appenders[Int(table)]
  @folder.stat(table.file) is some(found)
    and found.is_same_file(appender.file.stat())
    and found.size == appender.size
}

// Whether something is known to have the remnant's name. If it can't be looked at, the save will
// say why.
pub fn is_taken(file: Path) -> Bool {
  claim never uses files except [io.exists]

  io.exists(file) catch _ { false }
}

// The limits list just the file. That lets a run make the missing folders on the way to it, though
// `stet check` warns that it may not, and test/remnant.sh tries it. They don't let it look at
// what's already in a folder's place, so the save is tried first, to give the true reason for a
// failure.
pub fn save_remnant(file: Setting, table: Str) {
  claim never uses files except [io.make_folders, io.save_new]
  claim before io.save_new(_, contents, _) { contents == table.bytes }
  claim if succeeds { io.save_new returned _ }

  io.save_new("{file}", table) catch io.Error { reason: :missing, .. } {
    io.make_folders("{file.parent_folder()}")
    io.save_new("{file}", table)
  }
}
