// Which stars are taken for the cluster, and which count as escaped.
import server/scenarios { run_command, write_file }
import ../helpers { header }
import ../main { column, flyby, numbers, saved, success, unequal_pair, with_input }

test "a fast star counts as escaped only while it's beyond the radius" with scenarios {
  with_input(flyby, () => {
    expect run_command("-i in.csv -o run --snapshots 5").exit_code == 0
    expect column("run/history.csv", "escaped") == ["1", "0", "0", "0", "0", "1"]
    expect column("run/snapshot-00004.csv", "escaped") == ["0", "0"]
    expect column("run/snapshot-00005.csv", "escaped") == ["0", "1"]
    expect column("run/escapes.csv", "time") == ["0", "1", "5"]
    expect column("run/escapes.csv", "id") == ["2", "2", "2"]
    expect column("run/escapes.csv", "event") == ["escaped", "returned", "escaped"]
    expect numbers("run/escapes.csv", "distance")[0].is_near(25.02, 0.001)
    expect numbers("run/escapes.csv", "energy")[0].is_near(49.96, 0.001)
  })
}

test "the escape radius is the chosen one, or else twice the tidal radius" with scenarios {
  (options, escaped) = each(
    ("--escape-radius 26", "0"),
    ("--tidal-radius 13", "0"),
    ("--tidal-radius 12", "1"),
    ("--tidal-radius 13 --escape-radius 25", "1"),
  )
  with_input(flyby, () => {
    expect run_command("-i in.csv -o run --snapshots 0 {options}").exit_code == 0
    expect column("run/history.csv", "escaped") == [escaped]
  })
}

test "the escape radius is 20 by default, and a star has to be beyond it" with scenarios {
  (x, escaped) = each((20.0, "0"), (20.000001, "1"))
  option = each("", "--escape-radius 20", "--tidal-radius 10")
  with_input("{header}1,0,0,0,0,0,0\n1e-30,{x},0,0,10,0,0\n", () => {
    expect run_command("-i in.csv -o run --snapshots 0 {option}").exit_code == 0
    expect column("run/history.csv", "escaped") == [escaped]
  })
}

// The binary would need a speed of 0.61 to part from the star, or 0.5 if it had no mass.
test "a heavy binary that's bound by its own pull remains" with scenarios {
  with_input("{header}1,0,0,0,0,0,0\n0.25,8,0,0.05,0,0.55,0\n0.25,8,0,-0.05,0,0.55,0\n", () => {
    expect run_command("-i in.csv -o run --escape-radius 4 --snapshots 0")
      == success(["0 0 0 1 0.0e+00"])
  })
}

// Star 3's energy is -0.02.
test "a distant triple gets no bound star flagged, and stays unflagged itself" with scenarios {
  input = """
    0.5,0.25,0,0,0,0.7,0
    0.5,-0.25,0,0,0,-0.7,0
    0.001,0,25,0,-0.2,0,0
    0.1,1000.005,0,0,1,2.2,-0.7
    0.1,999.995,0,0,1,-2.2,-0.7
    0.1,1000.06,0,0,1,0,1.4
    """
  with_input(header + input, () => {
    expect run_command("-i in.csv --snapshots 0 -o run --remnant left.csv")
      == success(["0 0 0.25 2 0.0e+00"])
    expect column("left.csv", "id") == ["1", "2", "3", "4", "5", "6"]
  })
}

test "an input's own flags are ignored" with scenarios {
  input = "name,vz,vy,vx,z,y,x,mass,escaped\r\n"
    + "A,0,0.4,0,0,0,0.2,0.6,1\r\nB,0,-0.6,0,0,0,-0.3,0.4,1\r\nC,1,0,0,30,0,0,0.01,0\r\n"
  with_input(input, () => {
    expect run_command("-i in.csv --snapshots 0 -o run") == success(["0 1 0.2 1 0.0e+00"])
    expect column("run/snapshot-00000.csv", "escaped") == ["0", "0", "1"]
  })
}

test "a cluster dissolves down to its last star" with scenarios {
  with_input("{header}1,-8,0,0,-10,0,0\n1,8,0,0,10,0,0\n", () => {
    expect run_command("-i in.csv -o run --snapshots 2").stdout
      .ends_with("Half the mass had escaped by time 1.\n")
    expect column("run/history.csv", "half_mass_radius") == ["8", "0", "0"]
    expect column("run/snapshot-00002.csv", "id") == ["1", "2"]
  })
}

// Three stars stay near the origin. Four meet near x = 100 at time 1, and the last flies through
// the cluster at time 2.
test "escaped stars that meet don't take the center, and a real return counts" with scenarios {
  meeting = """
    1e-30,-1,0,0,0,0,0
    1e-30,0,0,0,0,0,0
    1e-30,1.5,0,0,0,0,0
    1e-30,101,32,0,0,-32,0
    1e-30,99,-32,0,0,32,0
    1e-30,100,1,32,0,0,-32
    1e-30,100,-1,-32,0,0,32
    1e-30,0,3,-64,0,0,32
    """
  with_input(header + meeting, () => {
    expect run_command("-i in.csv -o run --escape-radius 5 --snapshots 3") == success(
      ["0 5 1.17 1 0.0e+00", "1 5 0.584 1 0.0e+00", "2 4 0.584 1 0.0e+00", "3 5 1.02 1 0.0e+00"],
      half_life: "0",
    )

    expect column("run/escapes.csv", "id") == ["4", "5", "6", "7", "8", "8", "8"]
    expect column("run/escapes.csv", "event")[5..] == ["returned", "escaped"]
  })
}

// Thirteen stars at rest, with a half-mass radius of 1.25.
const jacks = """
  1,2.4,0,0,0,0,0
  1,-2.4,0,0,0,0,0
  1,0,2.2,0,0,0,0
  1,0,-2.2,0,0,0,0
  1,0,0,2.1,0,0,0
  1,0,0,-2.1,0,0,0
  1,0.8,0,0,0,0,0
  1,-0.8,0,0,0,0,0
  1,0,0.9,0,0,0,0
  1,0,-0.9,0,0,0,0
  1,0,0,1.25,0,0,0
  1,0,0,-1.25,0,0,0
  1,0,0,0,0,0,0

  """

test "a lone star that flies past is what escapes, though it has most of the mass" with scenarios {
  with_input(header + jacks + "20,100,0,0,10,0,0\n", () => {
    expect run_command("-i in.csv --snapshots 0 -o run")
      == success(["0 1 1.25 3 0.0e+00"], half_life: "0")
  })
}

// Seven stars within 0.05 of `x`, each with a speed of 10.
fn dwarfs(mass: F64, x: F64) -> List<Text> {
  places: List<Text> = [
    "{x},0,0",
    "{x + 0.03},0,0",
    "{x - 0.03},0,0",
    "{x},0.04,0",
    "{x},-0.04,0",
    "{x},0,0.05",
    "{x},0,-0.05",
  ]
  places.map(place => "{mass},{place},10,0,0")
}

test "a dense group that's passing isn't taken for the cluster" with scenarios {
  (mass, x, escaped) = each((0.1, 30.0, 7), (0.01, 5.0, 0))
  with_input(header + jacks + dwarfs(mass, x).join("\n"), () => {
    expect run_command("-i in.csv --snapshots 0 -o run") == success(["0 {escaped} 1.25 4 0.0e+00"])
  })
}

test "a dense group that's passing isn't taken for a real cluster of 200 stars" with scenarios {
  (x, escaped) = each((30.0, "201 202 203 204 205 206 207"), (5.0, ""))
  with_input("", () => {
    options = "--real-units --snapshots 0"
    expect run_command("{options} -n 200 --masses 0.08:10 -o alone").exit_code == 0
    group = dwarfs(0.1, x).map(line => "0,{line},0\n").join("")
    write_file("both.csv", saved("alone/snapshot-00000.csv") + group)
    expect run_command("{options} -i both.csv -o run").exit_code == 0
    expect column("run/escapes.csv", "id").join(" ") == escaped
    expect numbers("run/history.csv", "half_mass_radius_pc")[0].is_near(0.757, 0.02)
  })
}

test "a small escape radius doesn't spoil the half-mass radius" with scenarios {
  with_input(header + jacks, () => {
    expect run_command("--escape-radius 0.01 -i in.csv --snapshots 0 -o run")
      == success(["0 0 1.25 3 0.0e+00"])
  })
}

// Their center of mass is 2 from the heavy star.
test "a small escape radius moves the center onto a star that has half the mass" with scenarios {
  (option, radius) = each(("", "2"), ("--escape-radius 4", "0"))
  with_input(unequal_pair, () => {
    expect run_command("-i in.csv {option} --snapshots 0 -o run")
      == success(["0 0 {radius} 1 0.0e+00"])
  })
}

test "a generated cluster's half-mass radius is right, if it dwarfs the escape radius"
    with scenarios {
  set_time_limit(120s)
  (options, radius) =
    each(("-n 1000 --escape-radius 0.01", 0.75), ("-n 100 --virial-radius 500", 357.0))
  with_input("", () => {
    expect run_command("{options} --snapshots 0 -o run").exit_code == 0
    expect numbers("run/history.csv", "half_mass_radius")[0].is_near(radius, 0.005 * radius)
  })
}
