// The clusters that --stars generates.
import server/scenarios { run_command }
import ../helpers { equal_masses }
import ../main { column, refusal, saved, saved_stars, success, with_input }
import ../plummer
import ../stars
import ../units { Units }

test "the seed chooses the sphere" with scenarios {
  (option, seed) = each(("", 1), ("--seed 1", 1), ("--seed 2", 2), ("--seed -7", -7))
  with_input("", () => {
    expect run_command("-n 5 -o run --snapshots 0 {option}").exit_code == 0
    expect saved_stars("run/snapshot-00000.csv") == plummer.generate(equal_masses(5), seed)
  })
}

test "a seed gives the same cluster in either units and at any size" with scenarios {
  options = "-n 9 --seed 5 --snapshots 0 {each("", "--masses 0.01:150")}"
  (flag, units, radius) = each(
    ("", Units.natural, 0.3),
    ("--real-units", Units.real, 1.0),
    ("--real-units", Units.real, 7.0),
  )
  with_input("", () => {
    expect run_command("{options} -o usual").exit_code == 0
    expect run_command("{options} {flag} --virial-radius {radius} -o scaled").exit_code == 0
    usual = saved_stars("usual/snapshot-00000.csv")
    scaled = stars.parse(saved("scaled/snapshot-00000.csv"), units)
    mass = stars.total_mass(scaled)
    expect stars.total_mass(usual).is_near(1.0, 1e-14)
    for index, star in usual {
      expect (scaled[index].mass / mass).is_near(star.mass, 1e-14)
      expect (scaled[index].position.scale(1.0 / radius) - star.position).length() < 1e-14
      expect (scaled[index].velocity.scale((radius / mass).sqrt()) - star.velocity).length() < 1e-14
    }
  })
}

test "a generated pair is half its virial radius apart, in either units" with scenarios {
  with_input("", () => {
    pair = "-n 2 --masses 3:3 --snapshots 0"
    orbit = "--orbit-radius 4 --orbit-speed 200"
    expect run_command("--real-units {pair} --virial-radius 0.8 {orbit} -o first")
      == success(["0 0 0.2 1 0.0e+00"], introduction: "Mass 6 Msun, tidal radius 1.51 pc.")
    expect refusal("-i first/snapshot-00000.csv").contains("--real-units")
    expect run_command("--real-units -i first/snapshot-00000.csv --snapshots 0 -o second")
      == success(["0 0 0.2 1 0.0e+00"], introduction: "Mass 6 Msun, no tide.")
    expect run_command("{pair} --virial-radius 8 -o natural") == success(["0 0 2 1 0.0e+00"])
  })
}

test "in real units, each star has one solar mass, or the one that's drawn" with scenarios {
  (option, mass) = each(("", "1"), ("--masses 0.1:0.1", "0.1"))
  with_input("", () => {
    expect run_command("--real-units -n 7 {option} -o run --snapshots 0").exit_code == 0
    expect column("run/snapshot-00000.csv", "mass_msun") == List<Text>.filled(7, mass)
  })
}

test "a star's mass has nothing to do with its place or its speed" with scenarios {
  set_time_limit(120s)
  with_input("", () => {
    expect run_command("--real-units -n 2000 --masses 0.08:10 -o run --snapshots 0").exit_code == 0
    cluster = stars.parse(saved("run/snapshot-00000.csv"), :real)
    by_place = cluster.sorted_by(star => star.position.length())
    by_speed = cluster.sorted_by(star => star.velocity.length())
    for quarter in (by_place + by_speed).chunks(500) {
      expect (F64(quarter.count(star => star.mass < 0.5)) / 500.0).is_near(0.764, 0.06)
    }
  })
}
