// A run has its folder to itself, and leaves other files alone.
import io
import sim
import server/scenarios { check_concurrent, read_file, run_command, write_file }
import ../main { complaint, falling_pair, files_in, lone_star, saved, unequal_pair, with_input }

test "a folder that has files in it is left alone" with scenarios {
  with_input(lone_star, () => {
    expect run_command("-i in.csv -o .")
      == complaint(3, "can't write the results: \".\": the folder isn't empty")
    expect saved("in.csv") == lone_star and read_file("history.csv") is none
  })
}

test "an earlier run's folder is left alone" with scenarios {
  with_input(unequal_pair, () => {
    expect run_command("-i in.csv --snapshots 0 -o run").exit_code == 0
    before = files_in("run")
    expect run_command("-i in.csv --snapshots 0 -o run")
      == complaint(3, "can't write the results: \"run\": the folder isn't empty")
    expect files_in("run") == before
  })
}

test "of two runs at once, only one gets the folder" with scenarios {
  with_input(lone_star, () => {
    check_concurrent(
      "-i in.csv -o run --snapshots 1",
      "-i in.csv -o run --snapshots 1 --interval 2",
    )
  })
}

type Swap = removed | moved | emptied

fn Swap.make(self) {
  match self {
    :removed => io.remove_tree("run")
    :moved => io.rename("run", "moved")
    :emptied => for name in io.list_names("run") { io.remove("run/{name}") }
  }
}

// The run is paused before each of its file operations in turn, once it has listed snapshot 0.
test "whenever a run's folder is swapped, it stops, and leaves what's there alone" with scenarios {
  set_time_limit(120s)
  (swap, has_second_run, operation) = (each(Swap.all), each(false, true), each(1..=300))
  with_input(falling_pair, () => {
    expect run_command("-n 3 -o other --snapshots 0").exit_code == 0
    (result, left) = sim.pause_at_file_operation(
      operation,
      1m,
      () => run_command("-i in.csv -o run --snapshots 2"),
      _ => {
        if (read_file("run/history.csv") else "").lines().size is not 2 | 3 { return none }
        swap.make()
        io.make_folders("run")
        if has_second_run {
          for (name, text) in files_in("other") { write_file("run/{name}", text) }
        }

        files_in("run")
      },
    )

    if operation == 300 { expect left is none }  // So no operation was left out.
    if left is some(some(files)) {
      expect result.exit_code == 3 and result.stderr.contains("can't write the results")

      // README.md's one gap: a folder that's emptied just as a snapshot is begun may still get it.
      var found = files_in("run")
      if swap == :emptied and found.size == files.size + 1 {
        found.retain(((name, _)) => name is not "snapshot-00001.csv" | "snapshot-00002.csv")
      }

      expect found == files
    }
  })
}
