// These tests run the real main on a simulated machine. Those of an ordinary run are here, after
// the helpers. The rest are in command/, with a file for each subject.
import csv
import sim
import server/scenarios { CommandResult, check_concurrent, read_file, run_command, write_file }
import ./helpers { FewStars, equal_masses, header, real_header, scattered }
import ./plain
import ./stars { vector_cells }

pub const lone_star = "{header}2,1,0,0,0,0.5,0\n"
pub const falling_pair = "{header}0.5,-1,0,0,0,0,0\n0.5,1,0,0,0,0,0\n"

pub fn with_input(input: Str, scene: fn()) {
  scenarios.run(main, autostart: false, files: [("in.csv", input)], scene)
}

// A run that prints these rows, whose cells are given with one space between them, and no warning.
// It has an `introduction` just if it's in real units.
pub fn success(rows: [Str], introduction: Str? = none, half_life: Str? = none) -> CommandResult {
  var stdout = if introduction is some(line) {
    "{line}\n  time (Myr)       escaped  half-mass pc      binaries  energy error\n"
  } else {
    "        time       escaped   half-mass r      binaries  energy error\n"
  }

  for row in rows {
    stdout.add("{row.words().map(cell => cell.pad_start(12)).join("  ")}\n")
  }

  stdout.add(match half_life {
    some(time) => "Half the mass had escaped by time {time}.\n"
    none => "Less than half the mass has escaped.\n"
  })

  CommandResult { stdout }
}

pub fn complaint(exit_code: u8, message: Str) -> CommandResult {
  CommandResult { exit_code, stderr: "cluster: {message}\n" }
}

// Expects a run to exit with 2 before it prints or creates anything, and returns its message.
pub fn refusal(options: Str) -> Text {
  result = run_command("-o run {options}")
  message = result.stderr.trim_prefix("cluster: ").trim_suffix("\n")
  expect result == complaint(2, message) and not io.exists("run")
  message
}

pub fn saved(name: Str) -> Text { read_file(name) else panic("{name} wasn't written") }

pub fn column(file: Str, name: Str) -> List<Text> {
  text = saved(file)
  var reader = csv.named_reader(text, ','), cells = List<Text>()
  while reader.next() {
    cells.push(reader.get(name) else panic("there's no column {name}"))
  }

  cells
}

pub fn numbers(file: Str, name: Str) -> List<F64> {
  column(file, name).map(cell => cell.to_float() else panic("{cell} isn't a number"))
}

test "a run writes its snapshots, its history and its progress" with scenarios {
  with_input(lone_star, () => {
    expect run_command("-i in.csv -o run --snapshots 1 --interval 4")
      == success(["0 0 0 0 -", "4 0 0 0 -"])

    expect saved("run/snapshot-00000.csv")
      == "id,mass,x,y,z,vx,vy,vz,escaped\n1,2,1,0,0,0,0.5,0,0\n"
    expect saved("run/snapshot-00001.csv")
      == "id,mass,x,y,z,vx,vy,vz,escaped\n1,2,1,2,0,0,0.5,0,0\n"
    expect read_file("run/snapshot-00002.csv") is none
    expect saved("run/history.csv") == """
      snapshot,time,escaped,remaining_mass,half_mass_radius,binaries,center_x,center_y,center_z,kinetic,mutual,tidal,energy,energy_error,steps
      0,0,0,2,0,0,1,0,0,0.25,0,0,0.25,,0
      1,4,0,2,0,0,1,2,0,0.25,0,0,0.25,,1

      """
  })
}

test "a cluster in a galaxy keeps every star, and its energy" with scenarios {
  with_input("", () => {
    expect run_command("-n 16 -o run --snapshots 3 --tidal-radius 2").exit_code == 0
    expect numbers("run/history.csv", "energy_error").all(error => error.abs() < 1e-5)
    expect numbers("run/history.csv", "tidal").all(tidal => tidal != 0.0)
    for number in 0..=3 {
      expect column("run/snapshot-0000{number}.csv", "id") == List.filled_by(16, i => "{i + 1}")
      expect column("run/snapshot-0000{number}.csv", "mass").all(mass => mass == "0.0625")
    }
  })
}

fn saved_stars(file: Str) -> List<Star> { stars.parse(saved(file), :natural) }

test "a grain at the tidal radius stays there, whatever the cluster's mass" with scenarios {
  mass = each(0.25, 1.0, 8.0)
  with_input("{header}{mass},0,0,0,0,0,0\n1e-30,4,0,0,0,0,0\n", () => {
    expect run_command("-i in.csv -o run --snapshots 1 --tidal-radius 4 --softening 0").exit_code
      == 0
    expect saved_stars("run/snapshot-00001.csv")[1].position.x.is_near(4.0, 1e-9)
  })
}

// A total of 24 and a radius of 2 give a spin of 1, so the tidal energy is -1.5 m x² for each star.
test "the tide is for the mass of the escaped stars too" with scenarios {
  with_input("{header}20,0,0,0,0,0,0\n4,100,0,0,0,0,0\n", () => {
    expect run_command("-i in.csv -o run --snapshots 0 --tidal-radius 2").exit_code == 0
    expect column("run/history.csv", "escaped") == ["1"]
    expect numbers("run/history.csv", "tidal") == [-60_000.0]
  })
}

test "the seed chooses the sphere" with scenarios {
  (option, seed) = each(("", 1), ("--seed 1", 1), ("--seed 2", 2), ("--seed -7", -7))
  with_input("", () => {
    expect run_command("-n 5 -o run --snapshots 0 {option}").exit_code == 0
    expect saved_stars("run/snapshot-00000.csv") == plummer.generate(equal_masses(5), seed)
  })
}

// Their masses add up to 6.
const unequal_trio = "{header}1,0.3,0,0.1,0,1,0\n2,-1,0.5,0,0,-0.5,0.2\n3,0,4,-1,0.7,0,0\n"

test "each option, or its default, reaches the integrator" with scenarios {
  (options, softening, spin, interval, accuracy, snapshots) = each(
    ("", 0.001, 0.0, 1.0, 0.01, 10),
    ("--snapshots 2 --softening 0.3", 0.3, 0.0, 1.0, 0.01, 2),
    ("--snapshots 2 --softening 0.3 --tidal-radius 2", 0.3, 0.5, 1.0, 0.01, 2),
    ("--snapshots 3 --interval 0.7 --accuracy 0.04", 0.001, 0.0, 0.7, 0.04, 3),
  )
  physics = Physics { softening, galaxy: Galaxy { spin } }
  (expected, steps) =
    plain.evolve(stars.parse(unequal_trio, :natural), physics, interval, accuracy, snapshots)
  with_input(unequal_trio, () => {
    expect run_command("-i in.csv -o run {options}").exit_code == 0
    expect column("run/history.csv", "steps")[snapshots..] == ["{steps}"]
    found = saved_stars("run/snapshot-{snapshots.zero_pad(5)}.csv")
    expect found.map(star => star.mass) == [1.0, 2.0, 3.0]
    for index, star in found {
      expect (star.position - expected[index].position).length() < 1e-10
      expect (star.velocity - expected[index].velocity).length() < 1e-10
    }
  })
}

test "a bound pair is listed at each snapshot" with scenarios {
  with_input(falling_pair, () => {
    expect run_command("-i in.csv -o run --snapshots 2 --softening 0").exit_code == 0
    expect saved("run/binaries.csv").starts_with("""
      snapshot,time,first,second,binding_energy,semi_major_axis,eccentricity
      0,0,1,2,0.125,1,1
      """)
    expect column("run/binaries.csv", "snapshot") == ["0", "1", "2"]
    expect column("run/history.csv", "binaries") == ["1", "1", "1"]
    expect numbers("run/history.csv", "half_mass_radius")[0] == 1.0
  })
}

// The second star flies through the cluster from one side to the other, at 10 units in each
// interval.
pub const flyby = "{header}1,0,0,0,0,0,0\n1e-9,-25,1,0,10,0,0\n"

test "a snapshot can start another run" with scenarios {
  with_input("", () => {
    expect run_command("-n 8 -o whole --snapshots 2 --tidal-radius 3").exit_code == 0
    expect run_command(
      "-i whole/snapshot-00001.csv -o rest --snapshots 1 --tidal-radius 3"
    ).exit_code == 0
    expect saved("rest/snapshot-00000.csv") == saved("whole/snapshot-00001.csv")
    resumed = numbers("rest/snapshot-00001.csv", "x")
    for index, x in numbers("whole/snapshot-00002.csv", "x") {
      expect x.is_near(resumed[index], 1e-4)
    }
  })
}

test "the help gives the limits of --stars and --accuracy" with scenarios {
  with_input("", () => {
    help = run_command("--help").stdout
    expect help.lines().any(line => line.contains("--stars N") and line.contains("1,000,000"))
    expect help.lines().any(line => line.contains("--accuracy ETA") and line.contains("1e-6"))
  })
}

test "the help gives the units" with scenarios {
  with_input("", () => {
    help = run_command("--help").stdout
    for unit in ["solar masses", "km/s", " pc", "Myr", "kpc", "mass_msun,x_pc"] {
      expect help.contains(unit)
    }
  })
}

test "a folder that has files in it is left alone" with scenarios {
  with_input(lone_star, () => {
    expect run_command("-i in.csv -o .")
      == complaint(3, "can't write the results: \".\": the folder isn't empty")
    expect saved("in.csv") == lone_star and read_file("history.csv") is none
  })
}

test "of two runs at once, only one gets the folder" with scenarios {
  with_input(lone_star, () => {
    check_concurrent(
      "-i in.csv -o run --snapshots 1",
      "-i in.csv -o run --snapshots 1 --interval 2",
    )
  })
}

type Swap = removed | moved | emptied

fn Swap.make(self) {
  match self {
    :removed => io.remove_tree("run")
    :moved => io.rename("run", "moved")
    :emptied => for name in io.list_names("run") { io.remove("run/{name}") }
  }
}

pub fn files_in(folder: Path) -> List<(Text, Text)> {
  io.list_names(folder).map(name => (name, io.read_text("{folder}/{name}")))
}

// The run is paused before each of its file operations in turn, once it has listed snapshot 0.
test "whenever a run's folder is swapped, it stops, and leaves what's there alone" with scenarios {
  set_time_limit(120s)
  (swap, has_second_run, operation) = (each(Swap.all), each(false, true), each(1..=300))
  with_input(falling_pair, () => {
    expect run_command("-n 3 -o other --snapshots 0").exit_code == 0
    (result, left) = sim.pause_at_file_operation(
      operation,
      1m,
      () => run_command("-i in.csv -o run --snapshots 2"),
      _ => {
        if (read_file("run/history.csv") else "").lines().size is not 2 | 3 { return none }
        swap.make()
        io.make_folders("run")
        if has_second_run {
          for (name, text) in files_in("other") { write_file("run/{name}", text) }
        }

        files_in("run")
      },
    )

    if operation == 300 { expect left is none }  // So no operation was left out.
    if left is some(some(files)) {
      expect result.exit_code == 3 and result.stderr.contains("can't write the results")

      // README.md's one gap: a folder that's emptied just as a snapshot is begun may still get it.
      var found = files_in("run")
      if swap == :emptied and found.size == files.size + 1 {
        found.retain(((name, _)) => name is not "snapshot-00001.csv" | "snapshot-00002.csv")
      }

      expect found == files
    }
  })
}

test "in real units, each star has one solar mass, or the one that's drawn" with scenarios {
  (option, mass) = each(("", "1"), ("--masses 0.1:0.1", "0.1"))
  with_input("", () => {
    expect run_command("--real-units -n 7 {option} -o run --snapshots 0").exit_code == 0
    expect column("run/snapshot-00000.csv", "mass_msun") == List<Text>.filled(7, mass)
  })
}

test "a star's mass has nothing to do with its place or its speed" with scenarios {
  set_time_limit(120s)
  with_input("", () => {
    expect run_command("--real-units -n 2000 --masses 0.08:10 -o run --snapshots 0").exit_code == 0
    cluster = stars.parse(saved("run/snapshot-00000.csv"), :real)
    by_place = cluster.sorted_by(star => star.position.length())
    by_speed = cluster.sorted_by(star => star.velocity.length())
    for quarter in (by_place + by_speed).chunks(500) {
      expect (F64(quarter.count(star => star.mass < 0.5)) / 500.0).is_near(0.764, 0.06)
    }
  })
}

test "a generated pair is half its virial radius apart, in either units" with scenarios {
  with_input("", () => {
    pair = "-n 2 --masses 3:3 --snapshots 0"
    orbit = "--orbit-radius 4 --orbit-speed 200"
    expect run_command("--real-units {pair} --virial-radius 0.8 {orbit} -o first")
      == success(["0 0 0.2 1 0.0e+00"], introduction: "Mass 6 Msun, tidal radius 1.51 pc.")
    expect refusal("-i first/snapshot-00000.csv").contains("--real-units")
    expect run_command("--real-units -i first/snapshot-00000.csv --snapshots 0 -o second")
      == success(["0 0 0.2 1 0.0e+00"], introduction: "Mass 6 Msun, no tide.")
    expect run_command("{pair} --virial-radius 8 -o natural") == success(["0 0 2 1 0.0e+00"])
  })
}

test "a seed gives the same cluster in either units and at any size" with scenarios {
  options = "-n 9 --seed 5 --snapshots 0 {each("", "--masses 0.01:150")}"
  (flag, units, radius) = each(
    ("", Units.natural, 0.3),
    ("--real-units", Units.real, 1.0),
    ("--real-units", Units.real, 7.0),
  )
  with_input("", () => {
    expect run_command("{options} -o usual").exit_code == 0
    expect run_command("{options} {flag} --virial-radius {radius} -o scaled").exit_code == 0
    usual = saved_stars("usual/snapshot-00000.csv")
    scaled = stars.parse(saved("scaled/snapshot-00000.csv"), units)
    mass = stars.total_mass(scaled)
    expect stars.total_mass(usual).is_near(1.0, 1e-14)
    for index, star in usual {
      expect (scaled[index].mass / mass).is_near(star.mass, 1e-14)
      expect (scaled[index].position.scale(1.0 / radius) - star.position).length() < 1e-14
      expect (scaled[index].velocity.scale((radius / mass).sqrt()) - star.velocity).length() < 1e-14
    }
  })
}

test "the help lists --remnant" with scenarios {
  with_input("", () => {
    expect run_command("--help").stdout.contains("--remnant FILE")
  })
}

// They're 30 AU apart, on a circular orbit.
pub const two_suns = "{real_header}1,7.27e-5,0,0,0,3.845,0\n1,-7.27e-5,0,0,0,-3.845,0\n"
