// The folder that holds a run's results, and the remnant, which can be anywhere.
import io
import system { Setting }
import ./report
import ./survey { Snapshot }
import ./units { Units }

// Takes a new or empty folder for this run. If two runs try at once, only one can create the
// history.
pub fn start(folder: Path, units: Units) {
  claim never uses files except [io.make_folders, io.list_names, io.save_new]
  claim before io.save_new(_, _, _) {
    any io.list_names(listed) returned names { listed == folder and names.is_empty() }
  }

  claim if succeeds { io.save_new.calls.size == 3 and io.save_new never failed }

  io.make_folders(folder)
  if not io.list_names(folder).is_empty() { fail io.error(folder, :not_empty) }
  io.save_new("{folder}/history.csv", report.history_header(units))
  io.save_new("{folder}/binaries.csv", report.binaries_header(units))
  io.save_new("{folder}/escapes.csv", report.escapes_header(units))
}

// The history's row goes last, so if a run is cut short, each snapshot that it lists is all there.
pub fn add(folder: Path, snapshot: Snapshot, units: Units) {
  claim never uses files except [io.save_new, io.append_lines]
  claim before io.save_new(_, contents, _) { contents == report.star_table(snapshot, units).bytes }
  claim before io.append_lines(_, lines, _, _) {
    io.save_new returned _ and io.append_lines never failed and match io.append_lines.calls.size {
      0 => lines == report.binary_rows(snapshot, units).bytes
      1 => lines == report.escape_rows(snapshot, units).bytes
      2 => lines == report.history_row(snapshot, units).bytes
      else => false
    }
  }

  claim if succeeds {
    io.append_lines.calls.size == 3 and io.append_lines never failed
  }

  io.save_new("{folder}/{report.file_name(snapshot)}", report.star_table(snapshot, units))
  io.append_lines("{folder}/binaries.csv", report.binary_rows(snapshot, units))
  io.append_lines("{folder}/escapes.csv", report.escape_rows(snapshot, units))
  io.append_lines("{folder}/history.csv", report.history_row(snapshot, units))
}

// The limits list just the file. That lets a run make the missing folders on the way to it, though
// `stet check` warns that it may not, and test/remnant.sh tries it. They don't let it look at
// what's already in a folder's place, so the save is tried first, to give the true reason for a
// failure.
pub fn save_remnant(file: Setting, table: Str) {
  claim never uses files except [io.make_folders, io.save_new]
  claim before io.save_new(_, contents, _) { contents == table.bytes }
  claim if succeeds { io.save_new returned _ }

  io.save_new("{file}", table) catch io.Error { reason: :missing, .. } {
    io.make_folders("{file.parent_folder()}")
    io.save_new("{file}", table)
  }
}
