// What a run says when it can't be trusted: collisions, the energy error and the softening.
import vectors { vec3 }
import server/scenarios { CommandResult, read_file, run_command }
import ../helpers { FewStars, header, scattered }
import ../main { column, falling_pair, numbers, success, two_suns, with_input }
import ../stars { Star }

test "a collision ends the run, and keeps the snapshots before it" with scenarios {
  with_input(falling_pair, () => {
    result = run_command("-i in.csv -o run --softening 0")
    expect result.exit_code == 1
    expect result.stderr
      == "cluster: stopped after time 3: star 1 needs a step of less than one tick, as in a collision\n"
    expect column("run/history.csv", "time") == ["0", "1", "2", "3"]
    expect read_file("run/snapshot-00004.csv") is none
    expect run_command("-i in.csv -o coarse --softening 0 --interval 1.25").stderr
      .starts_with("cluster: stopped after time 2.5:")
  })
}

test "a run that loses its energy says so" with scenarios {
  with_input("{header}1,0,0,0,0,0,0\n1,1,0,0,0,1,0\n", () => {
    result = run_command("-i in.csv -o run --snapshots 1 --accuracy 1000")
    expect result.exit_code == 0
    expect result.stderr
      == "cluster: warning: the energy error reached 1.5e+00, so try a lower --accuracy or more --softening\n"
  })
}

const parabolic_pair = "{header}1,0,0,0,0,1,0\n1,1,0,0,0,-1,0\n"

test "a pair at just its escape speed isn't a binary, and its error is blank" with scenarios {
  with_input(parabolic_pair, () => {
    expect run_command("-i in.csv --softening 0 --snapshots 0 -o run") == success(["0 0 0.5 0 -"])
  })
}

test "a run whose energy starts at 0 still warns, though its errors are blank" with scenarios {
  with_input(parabolic_pair, () => {
    options = "-i in.csv --snapshots 2 --softening 0"
    expect run_command("{options} -o fine").stderr == ""
    result = run_command("{options} -o coarse --accuracy 1000")
    expect result.stderr.starts_with("cluster: warning: the energy error reached 1.6e-01,")
    expect result.stdout.lines()[1..4].all(line => line.ends_with(" -"))
    expect column("coarse/history.csv", "energy_error") == ["", "", ""]
  })
}

test "a pair that loses its energy brings a warning, however fast it moves" with scenarios {
  speed = each(0, 100)
  with_input("{header}0.5,-0.5,0,0,{speed},-0.3,0\n0.5,0.5,0,0,{speed},0.3,0\n", () => {
    result = run_command("-i in.csv -o run --accuracy 0.5 --interval 8 --snapshots 2")
    expect result == CommandResult {
      ..success(["0 0 0.5 1 0.0e+00", "8 0 0.315 1 1.0e-02", "16 0 0.389 1 1.6e-02"]),
      stderr: "cluster: warning: the energy error reached 1.6e-02, so try a lower --accuracy or more --softening\n",
    }

    expect numbers("run/history.csv", "kinetic")[0].is_near(0.045 + F64(speed * speed) / 2.0, 1e-9)
  })
}

test "a pair's place in the tide doesn't hide its error" with scenarios {
  with_input("{header}0.5,399.5,0,0,0,-64.25,0\n0.5,400.5,0,0,0,-63.75,0\n", () => {
    options = "--tidal-radius 3 --accuracy 0.1 --interval 2 --snapshots 2"
    expect run_command("-i in.csv -o run {options}")
      == success(["0 0 0.5 1 0.0e+00", "2 0 0.314 1 4.6e-05", "4 0 0.348 1 8.3e-05"])
  })
}

test "a lone star's error is blank, and it never warns" with scenarios {
  accuracy = each("1e-6", "1000")
  with_input("{header}0.3,1,2,3,0.7,0.1,0.9\n", () => {
    options = "--tidal-radius 3 --accuracy {accuracy} --snapshots 2"
    expect run_command("-i in.csv -o run {options}")
      == success(["0 0 0 0 -", "1 0 0 0 -", "2 0 0 0 -"])
  })
}

fn softening_warning(first: Int, second: Int) -> Text {
  "cluster: warning: stars {first} and {second} start closer than the softening, and would be bound "
    + "without it, so try a lower --softening\n"
}

test "a real binary that the softening would break up brings a warning" with scenarios {
  with_input(two_suns, () => {
    expect run_command("--real-units -i in.csv --snapshots 0 -o run") == CommandResult {
      ..success(["0 0 7.27e-05 0 0.0e+00"], introduction: "Mass 2 Msun, no tide."),
      stderr: softening_warning(1, 2),
    }

    expect run_command("--real-units -i in.csv --snapshots 3 -o long").stderr
      == softening_warning(1, 2)
    expect run_command("--real-units -i in.csv --snapshots 0 --softening 0 -o exact")
      == success(["0 0 7.27e-05 1 0.0e+00"], introduction: "Mass 2 Msun, no tide.")
  })
}

test "one star that's listed twice takes few steps" with scenarios {
  with_input("{header}1,0,0,0,0,0,0\n1,0,0,0,0,0,0\n", () => {
    expect run_command("-i in.csv -o brief --interval 0.001 --snapshots 1").exit_code == 0
    expect numbers("brief/history.csv", "steps")[1] < 1000.0
    expect run_command("-i in.csv -o usual").exit_code == 0
    expect numbers("usual/history.csv", "steps")[10] < 1000.0
    expect run_command("-i in.csv -o long --interval 100 --snapshots 2") == CommandResult {
      ..success(["0 0 0 1 0.0e+00", "100 0 0 1 0.0e+00", "200 0 0 1 0.0e+00"]),
      stderr: softening_warning(1, 2),
    }
  })
}

type Tenths = Int where 0 <= it <= 30

// The stars are so light that few pairs are bound, and seldom the nearest.
test "a run warns just if some pair starts within the softening, and would be bound without it" (
  count: FewStars,
  seed: Int,
  tenths: Tenths,
  has_tide: Bool,
) with scenarios {
  set_time_limit(120s)
  softening = F64(tenths) / 10.0
  cluster = scattered(count, seed).map(star => Star { ..star, mass: star.mass * 0.2 })
  spin = if has_tide { (stars.total_mass(cluster) / 3.0).sqrt() } else { 0.0 }
  var input = "id,{header}", warnings = List<Text>()
  for second, b in cluster {
    input.add("{b.cells(second, :natural)}\n")
    for first, a in cluster[..second] {
      r = b.position - a.position
      v = b.velocity - a.velocity + vec3(-spin * r.y, spin * r.x, 0.0)
      if r.length() < softening and v.length() < (2.0 * (a.mass + b.mass) / r.length()).sqrt() {
        warnings.push(softening_warning(first + 1, second + 1))
      }
    }
  }

  with_input(input, () => {
    tide = if has_tide { "--tidal-radius 1" } else { "" }
    result = run_command("-i in.csv -o run --snapshots 0 --softening {softening} {tide}")
    expect result.exit_code == 0
    expect if warnings.is_empty() { result.stderr == "" } else { warnings.has(result.stderr) }
  })
}
