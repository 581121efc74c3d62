// These tests run the real main on a simulated machine. Those of an ordinary run are here, after
// the helpers. The rest are in command/, with a file for each subject.
import csv
import server/scenarios { CommandResult, read_file, run_command }
import ./helpers { header, real_header }
import ./plain

pub const lone_star = "{header}2,1,0,0,0,0.5,0\n"
pub const unequal_pair = "{header}3,0,0,0,0,0,0\n1,8,0,0,0,0.5,0\n"
pub const falling_pair = "{header}0.5,-1,0,0,0,0,0\n0.5,1,0,0,0,0,0\n"

// The second star flies through the cluster from one side to the other, at 10 units in each
// interval.
pub const flyby = "{header}1,0,0,0,0,0,0\n1e-9,-25,1,0,10,0,0\n"

// They're 30 AU apart, on a circular orbit.
pub const two_suns = "{real_header}1,7.27e-5,0,0,0,3.845,0\n1,-7.27e-5,0,0,0,-3.845,0\n"

pub fn with_input(input: Str, scene: fn()) {
  scenarios.run(main, autostart: false, files: [("in.csv", input)], scene)
}

// A run that prints these rows, whose cells are given with one space between them, and no warning.
// It has an `introduction` just if it's in real units.
pub fn success(rows: [Str], introduction: Str? = none, half_life: Str? = none) -> CommandResult {
  var stdout = if introduction is some(line) {
    "{line}\n  time (Myr)       escaped  half-mass pc      binaries  energy error\n"
  } else {
    "        time       escaped   half-mass r      binaries  energy error\n"
  }

  for row in rows {
    stdout.add("{row.words().map(cell => cell.pad_start(12)).join("  ")}\n")
  }

  stdout.add(match half_life {
    some(time) => "Half the mass had escaped by time {time}.\n"
    none => "Less than half the mass has escaped.\n"
  })

  CommandResult { stdout }
}

pub fn complaint(exit_code: u8, message: Str) -> CommandResult {
  CommandResult { exit_code, stderr: "cluster: {message}\n" }
}

// Expects a run to exit with 2 before it prints or creates anything, and returns its message.
pub fn refusal(options: Str) -> Text {
  result = run_command("-o run {options}")
  message = result.stderr.trim_prefix("cluster: ").trim_suffix("\n")
  expect result == complaint(2, message) and not io.exists("run")
  message
}

pub fn saved(name: Str) -> Text { read_file(name) else panic("{name} wasn't written") }

pub fn saved_stars(file: Str) -> List<Star> { stars.parse(saved(file), :natural) }

pub fn column(file: Str, name: Str) -> List<Text> {
  text = saved(file)
  var reader = csv.named_reader(text, ','), cells = List<Text>()
  while reader.next() {
    cells.push(reader.get(name) else panic("there's no column {name}"))
  }

  cells
}

pub fn numbers(file: Str, name: Str) -> List<F64> {
  column(file, name).map(cell => cell.to_float() else panic("{cell} isn't a number"))
}

pub fn files_in(folder: Path) -> List<(Text, Text)> {
  io.list_names(folder).map(name => (name, io.read_text("{folder}/{name}")))
}

test "a run writes its snapshots, its history and its progress" with scenarios {
  with_input(lone_star, () => {
    expect run_command("-i in.csv -o run --snapshots 1 --interval 4")
      == success(["0 0 0 0 -", "4 0 0 0 -"])

    expect saved("run/snapshot-00000.csv")
      == "id,mass,x,y,z,vx,vy,vz,escaped\n1,2,1,0,0,0,0.5,0,0\n"
    expect saved("run/snapshot-00001.csv")
      == "id,mass,x,y,z,vx,vy,vz,escaped\n1,2,1,2,0,0,0.5,0,0\n"
    expect read_file("run/snapshot-00002.csv") is none
    expect saved("run/history.csv") == """
      snapshot,time,escaped,remaining_mass,half_mass_radius,binaries,center_x,center_y,center_z,kinetic,mutual,tidal,energy,energy_error,steps
      0,0,0,2,0,0,1,0,0,0.25,0,0,0.25,,0
      1,4,0,2,0,0,1,2,0,0.25,0,0,0.25,,1

      """
  })
}

test "a cluster in a galaxy keeps every star, and its energy" with scenarios {
  with_input("", () => {
    expect run_command("-n 16 -o run --snapshots 3 --tidal-radius 2").exit_code == 0
    expect numbers("run/history.csv", "energy_error").all(error => error.abs() < 1e-5)
    expect numbers("run/history.csv", "tidal").all(tidal => tidal != 0.0)
    for number in 0..=3 {
      expect column("run/snapshot-0000{number}.csv", "id") == List.filled_by(16, i => "{i + 1}")
      expect column("run/snapshot-0000{number}.csv", "mass").all(mass => mass == "0.0625")
    }
  })
}

test "a grain at the tidal radius stays there, whatever the cluster's mass" with scenarios {
  mass = each(0.25, 1.0, 8.0)
  with_input("{header}{mass},0,0,0,0,0,0\n1e-30,4,0,0,0,0,0\n", () => {
    expect run_command("-i in.csv -o run --snapshots 1 --tidal-radius 4 --softening 0").exit_code
      == 0
    expect saved_stars("run/snapshot-00001.csv")[1].position.x.is_near(4.0, 1e-9)
  })
}

// A total of 24 and a radius of 2 give a spin of 1, so the tidal energy is -1.5 m x² for each star.
test "the tide is for the mass of the escaped stars too" with scenarios {
  with_input("{header}20,0,0,0,0,0,0\n4,100,0,0,0,0,0\n", () => {
    expect run_command("-i in.csv -o run --snapshots 0 --tidal-radius 2").exit_code == 0
    expect column("run/history.csv", "escaped") == ["1"]
    expect numbers("run/history.csv", "tidal") == [-60_000.0]
  })
}

// Their masses add up to 6.
const unequal_trio = "{header}1,0.3,0,0.1,0,1,0\n2,-1,0.5,0,0,-0.5,0.2\n3,0,4,-1,0.7,0,0\n"

test "each option, or its default, reaches the integrator" with scenarios {
  (options, softening, spin, interval, accuracy, snapshots) = each(
    ("", 0.001, 0.0, 1.0, 0.01, 10),
    ("--snapshots 2 --softening 0.3", 0.3, 0.0, 1.0, 0.01, 2),
    ("--snapshots 2 --softening 0.3 --tidal-radius 2", 0.3, 0.5, 1.0, 0.01, 2),
    ("--snapshots 3 --interval 0.7 --accuracy 0.04", 0.001, 0.0, 0.7, 0.04, 3),
  )
  physics = Physics { softening, galaxy: Galaxy { spin } }
  (expected, steps) =
    plain.evolve(stars.parse(unequal_trio, :natural), physics, interval, accuracy, snapshots)
  with_input(unequal_trio, () => {
    expect run_command("-i in.csv -o run {options}").exit_code == 0
    expect column("run/history.csv", "steps")[snapshots..] == ["{steps}"]
    found = saved_stars("run/snapshot-{snapshots.zero_pad(5)}.csv")
    expect found.map(star => star.mass) == [1.0, 2.0, 3.0]
    for index, star in found {
      expect (star.position - expected[index].position).length() < 1e-10
      expect (star.velocity - expected[index].velocity).length() < 1e-10
    }
  })
}

test "a bound pair is listed at each snapshot" with scenarios {
  with_input(falling_pair, () => {
    expect run_command("-i in.csv -o run --snapshots 2 --softening 0").exit_code == 0
    expect saved("run/binaries.csv").starts_with("""
      snapshot,time,first,second,binding_energy,semi_major_axis,eccentricity
      0,0,1,2,0.125,1,1
      """)
    expect column("run/binaries.csv", "snapshot") == ["0", "1", "2"]
    expect column("run/history.csv", "binaries") == ["1", "1", "1"]
    expect numbers("run/history.csv", "half_mass_radius")[0] == 1.0
  })
}

test "a snapshot can start another run" with scenarios {
  with_input("", () => {
    expect run_command("-n 8 -o whole --snapshots 2 --tidal-radius 3").exit_code == 0
    expect run_command(
      "-i whole/snapshot-00001.csv -o rest --snapshots 1 --tidal-radius 3"
    ).exit_code == 0
    expect saved("rest/snapshot-00000.csv") == saved("whole/snapshot-00001.csv")
    resumed = numbers("rest/snapshot-00001.csv", "x")
    for index, x in numbers("whole/snapshot-00002.csv", "x") {
      expect x.is_near(resumed[index], 1e-4)
    }
  })
}

test "the help gives the limits of --stars and --accuracy" with scenarios {
  with_input("", () => {
    help = run_command("--help").stdout
    expect help.lines().any(line => line.contains("--stars N") and line.contains("1,000,000"))
    expect help.lines().any(line => line.contains("--accuracy ETA") and line.contains("1e-6"))
  })
}

test "the help gives the units" with scenarios {
  with_input("", () => {
    help = run_command("--help").stdout
    for unit in ["solar masses", "km/s", " pc", "Myr", "kpc", "mass_msun,x_pc"] {
      expect help.contains(unit)
    }
  })
}

test "the help lists --remnant" with scenarios {
  with_input("", () => {
    expect run_command("--help").stdout.contains("--remnant FILE")
  })
}
