import system { FakeDisk }
import ./helpers { star }
import ./stars { Star }
import ./survey { first_snapshot }

with Fs, Disk, FileInfo, FileControl = FakeDisk.new()

const lone_star: List<Star> = [star(1.0, [0.0; 3])]

// Writes one snapshot, which has a binary and an escape, and checks what's there after `mishap`.
fn expect_whole_or_unlisted(mishap: fn()) {
  cluster = [
    star(1.0, [0.0; 3]),
    star(1.0, [1.0, 0.0, 0.0]),
    star(0.001, [50.0, 0.0, 0.0], [9.0, 0.0, 0.0]),
  ]
  snapshot = first_snapshot(cluster, 20.0)
  expect snapshot.binaries.size == 1 and snapshot.changed.size == 1
  var succeeded = true
  {
    var results = start("run", :natural)
    add(edit results, snapshot, :natural)
  } catch _ {
    succeeded = false
  }

  mishap()
  history = io.read("run/history.csv") catch io.Error { reason: :missing, .. } { List<u8>() }
  if succeeded {
    expect history
      == (report.history_header(:natural) + report.history_row(snapshot, :natural)).bytes
  }

  if history.size > report.history_header(:natural).size {
    expect io.read_text("run/snapshot-00000.csv") == report.star_table(snapshot, :natural)
    expect io.read_text("run/binaries.csv")
      == report.binaries_header(:natural) + report.binary_rows(snapshot, :natural)
    expect io.read_text("run/escapes.csv")
      == report.escapes_header(:natural) + report.escape_rows(snapshot, :natural)
  }
}

test "after a power cut, a snapshot that the history lists is all there" {
  Disk.power_loss_after = each(0..45)
  expect_whole_or_unlisted(() => Disk.restart(each(0..4)))
}

test "after a write fails, a snapshot that the history lists is all there" {
  Fs.failing_changes = [each(0..45)]
  expect_whole_or_unlisted(() => { Fs.failing_changes = [] })
}

test "a snapshot's file is named by its number" {
  var results = start("run", :natural)
  add(edit results, Snapshot { ..first_snapshot(lone_star, 20.0), number: 7 }, :natural)
  expect io.list_names("run")
    == ["binaries.csv", "escapes.csv", "history.csv", "snapshot-00007.csv"]
}

test "a file that turns up under a snapshot's name is left alone" {
  var results = start("run", :natural)
  io.save("run/snapshot-00000.csv", "mine")
  expect add(edit results, first_snapshot(lone_star, 20.0), :natural) fails io.Error {
    reason: :exists,
    ..,
  }

  expect io.read_text("run/snapshot-00000.csv") == "mine"
  expect io.read_text("run/history.csv") == report.history_header(:natural)
}

test "nothing is added once a table has been removed, replaced, cut or added to" {
  var results = start("run", :natural)
  table: Path = "run/{each("history", "binaries", "escapes")}.csv"
  match each(0..4) {
    0 => io.remove(table)
    1 => io.save(table, io.read(table))
    2 => io.open_to_write(table).resize(0)
    else => io.open_to_write(table).add("another run's row\n")
  }

  before = copy Fs.files
  snapshot = first_snapshot(lone_star, 20.0)
  expect add(edit results, snapshot, :natural) fails io.Error { reason: :changed, .. }
  expect Fs.files == before
}

test "a run goes on if its old snapshots are removed, or another file is put beside them" {
  var results = start("run", :natural)
  add(edit results, first_snapshot(lone_star, 20.0), :natural)
  io.remove("run/snapshot-00000.csv")
  io.save("run/notes.txt", "mine")
  add(edit results, Snapshot { ..first_snapshot(lone_star, 20.0), number: 1, time: 1.0 }, :natural)
  expect io.read_text("run/history.csv").lines().size == 3
}

fn expect_whole_or_no_remnant(mishap: fn()) {
  var succeeded = true
  save_remnant("far/away/left.csv", "the stars") catch _ { succeeded = false }
  mishap()
  if succeeded or io.exists("far/away/left.csv") {
    expect io.read_text("far/away/left.csv") == "the stars"
  }
}

test "after a power cut, a remnant is whole, or else it's missing and its save failed" {
  Disk.power_loss_after = each(0..20)
  expect_whole_or_no_remnant(() => Disk.restart(each(0..4)))
}

test "after a write fails, a remnant is whole, or else it's missing and its save failed" {
  Fs.failing_changes = [each(0..20)]
  expect_whole_or_no_remnant(() => { Fs.failing_changes = [] })
}
