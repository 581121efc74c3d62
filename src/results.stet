// The folder that holds a run's results.
import io
import ./report
import ./survey { Snapshot }

// Takes a new or empty folder for this run. If two runs try at once, only one can create the
// history.
pub fn start(folder: Path) {
  io.make_folders(folder)
  if not io.list_names(folder).is_empty() { fail io.error(folder, :not_empty) }
  io.save_new("{folder}/history.csv", report.history_header)
  io.save_new("{folder}/binaries.csv", report.binaries_header)
  io.save_new("{folder}/escapes.csv", report.escapes_header)
}

// The history's row goes last, so if a run is cut short, each snapshot that it lists is all there.
pub fn add(folder: Path, snapshot: Snapshot) {
  io.save_new("{folder}/{report.file_name(snapshot)}", report.star_table(snapshot))
  io.append_lines("{folder}/binaries.csv", report.binary_rows(snapshot))
  io.append_lines("{folder}/escapes.csv", report.escape_rows(snapshot))
  io.append_lines("{folder}/history.csv", report.history_row(snapshot))
}
