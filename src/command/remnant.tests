// What --remnant saves, when it saves nothing, and the names that it can't have.
import io
import sim
import server/scenarios { CommandResult, read_file, run_command, write_file }
import ../helpers { FewStars, header, real_header, scattered }
import ../main {
  column, complaint, files_in, flyby, lone_star, refusal, saved, success, two_suns, unequal_pair,
  with_input,
}
import ../stars
import ../units { Units }

test "a remnant carries a run on, in its own units" with scenarios {
  two_leaving = """
    1e-30,0,0,2.5,0,0,12
    3e-30,-0.5,0,0,0,0,0
    1.5e-30,0,-3,0,0,-9,0
    2e-30,0.7,0,0,0.1,0,0
    1.25e-30,0,1.5,0,0,0.5,0
    """
  with_input(real_header + two_leaving, () => {
    expect run_command("--real-units -i in.csv --snapshots 2 --remnant left.csv -o first")
      == success(
        ["0 0 0.815 0 0.0e+00", "1 0 0.92 0 0.0e+00", "2 2 1.02 0 0.0e+00"],
        introduction: "Mass 8.75e-30 Msun, no tide.",
      )

    expect column("left.csv", "id") == ["2", "4", "5"]
    expect run_command("--real-units -i left.csv --snapshots 1 -o second") == success(
      ["0 0 0.843 0 0.0e+00", "1 0 0.904 0 0.0e+00"],
      introduction: "Mass 6.25e-30 Msun, no tide.",
    )

    expect column("second/snapshot-00000.csv", "id") == ["1", "2", "3"]
    expect refusal("-i left.csv").contains("--real-units")
  })
}

// The last star is as far away as the second, but it's bound.
const one_escaped =
  "{header}0.6,0.2,0,0,0,0.4,0\n0.01,0,0,30,0,0,1\n0.4,-0.3,0,0,0,-0.6,0\n0.02,0,40,0,0.1,0,0\n"

test "a remnant can come from snapshot 0, and go anywhere" with scenarios {
  file = each("left.csv", "first/left.csv", "first/next/left.csv", "far/away/left.csv")
  with_input(one_escaped, () => {
    expect run_command("-i in.csv --snapshots 0 --remnant {file} -o first")
      == success(["0 1 0.2 1 0.0e+00"])
    expect saved(file) == """
      id,mass,x,y,z,vx,vy,vz,escaped
      1,0.6,0.2,0,0,0,0.4,0,0
      3,0.4,-0.3,0,0,0,-0.6,0,0
      4,0.02,0,40,0,0.1,0,0,0

      """
    expect run_command("-i {file} --snapshots 0 -o second") == success(["0 0 0.2 1 0.0e+00"])
  })
}

test "a star that has come back is in the remnant, until it leaves again" with scenarios {
  (snapshots, ids) = each((0, "1"), (1, "1 2"), (4, "1 2"), (5, "1"))
  with_input(flyby, () => {
    expect run_command("-i in.csv -o run --snapshots {snapshots} --remnant left.csv").exit_code == 0
    expect column("left.csv", "id").join(" ") == ids
  })
}

fn expect_same_results(first: Str, second: Str) {
  for name in [
    "snapshot-00000", "snapshot-00001", "snapshot-00002", "history", "binaries", "escapes",
  ] {
    expect saved("{first}/{name}.csv") == saved("{second}/{name}.csv")
  }
}

test "a remnant has just the stars that remain, and changes nothing else" (
  count: FewStars,
  seed: Int,
  is_real: Bool,
) with scenarios {
  set_time_limit(120s)
  (flag, units) = if is_real { ("--real-units", Units.real) } else { ("", Units.natural) }
  var input = "id,{stars.columns(units)}\n"
  for index, star in scattered(count, seed) { input.add("{star.cells(index, units)}\n") }

  with_input(input, () => {
    options = "{flag} -i in.csv --softening 0.05 --escape-radius 1 --interval 0.125 --snapshots 2"
    without = run_command("{options} -o plain")
    expect without.exit_code == 0
    expect run_command("{options} -o run --remnant run/left.csv") == without
    expect_same_results("plain", "run")
    kept = saved("plain/snapshot-00002.csv").lines().filter(line => not line.ends_with(",1"))
    expect saved("run/left.csv") == "{kept.join("\n")}\n"
  })
}

test "a run that's refused, or can't follow its stars, saves no remnant" with scenarios {
  with_input("{header}1,-0.5,0,0,0,0,0\n1,0.5,0,0,0,0,0\n", () => {
    result = run_command("-i in.csv --softening 0 --remnant left.csv -o first")
    expect result.exit_code == 1 and result.stderr.contains("collision")
    expect result.stdout.lines() == success(["0 0 0.5 1 0.0e+00"]).stdout.lines()[..2]
    expect refusal("-i in.csv --real-units --remnant left.csv").contains("--real-units")
    expect run_command("-i in.csv --snapshots 0 --remnant left.csv -o first").exit_code == 3
    expect read_file("left.csv") is none
    expect refusal("-i left.csv").contains("left.csv")
  })
}

// This run ends with a warning, which mustn't be lost either.
test "a remnant that can't be written is named, and costs no file or result" with scenarios {
  (file, why) = each(
    ("run", "it already exists"),
    ("in.csv/left.csv", "it isn't a folder"),
    ("run/snapshot-00001.csv/next/left.csv", "it isn't a folder"),
  )
  with_input(one_escaped, () => {
    options = "-i in.csv --snapshots 2 --accuracy 1000"
    without = run_command("{options} -o plain")
    expect without.exit_code == 0 and without.stderr.contains("warning")
    expect run_command("{options} -o run --remnant {file}") == CommandResult {
      exit_code: 3,
      stdout: without.stdout,
      stderr: "{without.stderr}cluster: can't write the remnant: \"{file}\": {why}\n",
    }

    expect saved("in.csv") == one_escaped
    expect_same_results("plain", "run")
  })
}

test "a remnant that's below a file only fails at the end" with scenarios {
  with_input(unequal_pair, () => {
    expect run_command("-i in.csv --snapshots 0 --remnant in.csv/left.csv -o run")
      == CommandResult {
        ..complaint(3, "can't write the remnant: \"in.csv/left.csv\": it isn't a folder"),
        stdout: success(["0 0 2 1 0.0e+00"]).stdout,
      }
  })
}

test "a remnant can't pass for one of a run's snapshots" with scenarios {
  with_input("", () => {
    expect refusal("-n 8 --snapshots 1 --remnant run/snapshot-00002.csv")
      == "--remnant can't be named history.csv, binaries.csv, escapes.csv or snapshot-NUMBER.csv (see --help)"
  })
}

const remnant_folders: List<Text> = ["", "./", "run/", "other/", "far/away/", "other/../"]

// The names come from a real run, so a file that's added to the results later is covered too.
test "a remnant can't pass for any result, wherever it's put" (number: u32) with scenarios {
  folder = each(remnant_folders)
  with_input(lone_star, () => {
    expect run_command("-i in.csv -o other --snapshots 1").exit_code == 0
    before = (io.list_names("."), files_in("other"))
    for name in io.list_names("other")
        + ["snapshot-{number}.csv", "snapshot-{number.zero_pad(25)}.csv"] {
      expect refusal("-i in.csv --remnant {folder}{name}").contains("--remnant")
    }

    expect (io.list_names("."), files_in("other")) == before
  })
}

test "a remnant's name that's only like a result's is allowed" with scenarios {
  file = each(
    "snapshot-left.csv",
    "snapshot-.csv",
    "snapshot-1a.csv",
    "snapshot--1.csv",
    "snapshot-1.csv.bak",
    "my-history.csv",
    "history.csv/left.csv",
  )
  with_input(two_suns, () => {
    expect run_command("--real-units --softening 0 --remnant {file} -i in.csv --snapshots 0 -o run")
      == success(["0 0 7.27e-05 1 0.0e+00"], introduction: "Mass 2 Msun, no tide.")
    expect saved(file) == saved("run/snapshot-00000.csv")
  })
}

test "a remnant's name that's taken stops the run at the start, and nothing is created"
    with scenarios {
  file = each("left.csv", "in.csv", "full", "full/left.csv", "full/../left.csv")
  with_input(two_suns, () => {
    for mine in ["left.csv", "full/left.csv"] { write_file("{mine}", "mine\n") }
    before = io.list_names(".")
    expect run_command("--real-units --remnant {file} -i in.csv --snapshots 0 -o run")
      == complaint(3, "can't write the remnant: \"{file}\": it already exists")
    expect io.list_names(".") == before
    expect saved("left.csv") == "mine\n" and saved("full/left.csv") == "mine\n"
  })
}

// The run is paused before each of its file operations in turn. The name is taken there if the run
// has its folder, and so has already found the name free, but hasn't yet saved the remnant.
test "a remnant's name that's taken during the run fails it, and isn't replaced" with scenarios {
  set_time_limit(120s)
  operation = each(1..=300)
  with_input(lone_star, () => {
    (result, was_taken) = sim.pause_at_file_operation(
      operation,
      1m,
      () => run_command("-i in.csv -o run --snapshots 2 --remnant left.csv"),
      _ => {
        is_midway = io.exists("run") and not io.exists("left.csv")
        if is_midway { write_file("left.csv", "mine\n") }
        is_midway
      },
    )

    if operation == 300 { expect was_taken is none }  // So no operation was left out.
    if was_taken == true {
      expect result.exit_code == 3 and result.stderr.contains("left.csv")
      expect column("run/history.csv", "snapshot") == ["0", "1", "2"]
        and saved("left.csv") == "mine\n"
    }
  })
}

// The second runs while the first is paused before each of its file operations in turn.
test "of two runs at once, only one gets the remnant's name" with scenarios {
  set_time_limit(120s)
  operation = each(1..=150)
  with_input(lone_star, () => {
    (first, second) = sim.pause_at_file_operation(
      operation,
      1m,
      () => run_command("-i in.csv -o first --snapshots 0 --remnant next/left.csv"),
      _ => run_command("-i in.csv -o second --snapshots 1 --remnant next/left.csv"),
    )

    if operation == 150 { expect second is none }  // So no operation was left out.
    if second is some(other) {
      expect (first.exit_code, other.exit_code) is (0, 3) | (3, 0)
      loser = if first.exit_code == 3 { first } else { other }
      expect loser.stderr.contains("can't write the remnant: \"next/left.csv\"")
    }

    last = if first.exit_code == 0 { "first/snapshot-00000" } else { "second/snapshot-00001" }
    expect saved("next/left.csv") == saved("{last}.csv")
  })
}
