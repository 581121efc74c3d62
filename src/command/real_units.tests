// Runs in real units, and on an orbit around the galaxy.
import csv
import math { pi }
import server/scenarios { run_command, write_file }
import ../helpers { FewStars, header, real_header, scattered }
import ../main { column, falling_pair, numbers, refusal, saved, success, with_input }
import ../stars { Star, vector_cells }

test "in real units, 1 km/s is 1.022712 pc in each Myr" with scenarios {
  flying_apart = """
    2e-30,-0.5,0,0,0,0,0
    2e-30,0.5,0,0,0.01,0,0
    2e-30,0,1.5,0,0,9.15,0
    1.5e-30,0,0,2,0,0,15
    1.5e-30,0,0,-3,0,0,-15
    """
  with_input(real_header + flying_apart, () => {
    expect run_command("--real-units -i in.csv --snapshots 3 -o run") == success(
      ["0 0 1.02 0 0.0e+00", "1 0 7.32 0 0.0e+00", "2 3 0.51 0 0.0e+00", "3 3 0.515 0 0.0e+00"],
      introduction: "Mass 9e-30 Msun, no tide.",
      half_life: "2 Myr",
    )

    expect numbers("run/snapshot-00003.csv", "z_pc")[3].is_near(2.0 + 45.0 * 1.022712, 1e-12)
    expect numbers("run/snapshot-00003.csv", "vz_kms")[3].is_near(15.0, 1e-13)
  })
}

const heavy_pair = "{real_header}500,0.25,0,0,0,1,0\n500,-0.25,0,0,0,-1,0\n"

test "it takes 0.5866 km/s to escape from 1,000 solar masses at 25 pc" with scenarios {
  with_input("{heavy_pair}1e-09,25,0,0,0,0.586,0\n1e-09,0,-25,0,0,0,0.587\n", () => {
    expect run_command("--real-units -i in.csv --snapshots 0 -o run")
      == success(["0 1 0.25 1 0.0e+00"], introduction: "Mass 1000 Msun, no tide.")
    expect column("run/escapes.csv", "id") == ["4"]
  })
}

test "real units keep each mass to the last digit, and each time is a multiple" with scenarios {
  masses: List<Text> = ["0.1", "0.30000000000000004", "7.123456789012345"]
  rows = List.filled_by(3, index => "{masses[index]},{index},0,{index * index},0,0.1,0\n")
  with_input(real_header + rows.join(""), () => {
    result = run_command("--real-units -i in.csv -o run --interval 0.1 --tidal-radius 12.345")
    expect result.stdout.starts_with("Mass 7.52346 Msun, tidal radius 12.3 pc.\n")
    expect numbers("run/history.csv", "time_myr") == List.filled_by(11, at => F64(at) * 0.1)
    expect column("run/snapshot-{each(0, 10).zero_pad(5)}.csv", "mass_msun") == masses
  })
}

// The factors come straight from G and from 1 km/s, and not from the program's own conversions.
fn expect_same_physics(cluster: [Star], msun: F64, has_tide: Bool, skipped: [Str] = []) {
  pc = 2.5
  kms = (0.004300917 * msun / pc).sqrt()
  (myr, kms2) = (pc / (kms * 1.022712), kms * kms)
  var natural = copy header, real = copy real_header
  for star in cluster {
    (position, velocity) = (star.position, star.velocity)
    natural.add("{star.mass},{vector_cells(position)},{vector_cells(velocity)}\n")
    real.add("{star.mass * msun},{vector_cells(position.scale(pc))},")
    real.add("{vector_cells(velocity.scale(kms))}\n")
  }

  with_input(natural, () => {
    write_file("real.csv", real)
    for (options, length, time) in [
      ("-i in.csv -o a", 1.0, 1.0),
      ("-i real.csv -o b --real-units", pc, myr),
    ] {
      tide = if has_tide { "--tidal-radius {3.0 * length}" } else { "" }
      lengths = "--softening {0.05 * length} --escape-radius {2.0 * length} {tide}"
      expect run_command("{options} {lengths} --interval {0.125 * time} --snapshots 2").exit_code
        == 0
    }

    factors = [
      ("_msun_kms2", msun * kms2),
      ("_msun", msun),
      ("_pc", pc),
      ("_kms", kms),
      ("_kms2", kms2),
      ("_myr", myr),
      ("", 1.0),
    ]
    for file in ["snapshot-00002", "history", "binaries", "escapes"] {
      (expected, found) =
        (csv.rows(saved("a/{file}.csv"), ','), csv.rows(saved("b/{file}.csv"), ','))
      expect found.size == expected.size
      for at, name in expected[0] {
        if skipped.has(name) { continue }
        (_, factor) = factors.first_where(((suffix, _)) => found[0][at] == name + suffix) else {
          panic("{found[0][at]} isn't {name} with a unit")
        }

        for row in 1..found.size {
          if expected[row][at].to_float() is some(number) {
            expect found[row][at].to_float() is some(converted)
              and (converted / factor).is_near(number, 1e-9 * max(1.0, number.abs()))
          } else {
            expect found[row][at] == expected[row][at]
          }
        }
      }
    }
  })
}

// A power of two leaves the masses' sums rounded as they were, so it can't break a tie another way.
test "units never change the physics" (count: FewStars, seed: Int, has_tide: Bool) with scenarios {
  set_time_limit(120s)
  expect_same_physics(scattered(count, seed), 256.0, has_tide)
}

test "units don't change the physics if the masses' digits change" with scenarios {
  expect_same_physics(scattered(each(2, 11, 40), 1), 300.0, each(false, true))
}

// Two of these stars are exactly as dense, and rounding chooses one. It's the rule's one exception.
test "units that break a tie for the densest star only move the center" with scenarios {
  from_center = ["center_x", "center_y", "center_z", "half_mass_radius"]
  expect_same_physics(scattered(11, 2001), 300.0, false, from_center)
}

test "a snapshot starts another run only in its own units" with scenarios {
  (own, other) = each(("--real-units", ""), ("", "--real-units"))
  with_input("", () => {
    expect run_command("{own} -n 8 -o first --snapshots 1").exit_code == 0
    again = "-i first/snapshot-00001.csv --snapshots 0"
    expect refusal("{other} {again}").contains("--real-units")
    expect run_command("{own} {again} -o run").exit_code == 0
    expect saved("run/snapshot-00000.csv") == saved("first/snapshot-00001.csv")
  })
}

// They take π times 14.9 Myr to fall together.
test "a run in real units says when it stopped, in Myr" with scenarios {
  with_input(falling_pair.replace(header, real_header), () => {
    result = run_command("--real-units -i in.csv -o run --softening 0 --interval 5")
    expect result.exit_code == 1
      and result.stderr.starts_with("cluster: stopped after time 45 Myr: ")
  })
}

test "an orbit sets the tidal radius, and so the escape radius" with scenarios {
  with_input("{heavy_pair}1e-09,0,0,24.7,0,0,5\n1e-09,0,0,-24.8,0,0,-5\n", () => {
    expect run_command("--real-units -i in.csv --orbit-radius 8 --snapshots 0 -o run")
      == success(["0 1 0.25 1 0.0e+00"], introduction: "Mass 1000 Msun, tidal radius 12.4 pc.")
    expect column("run/escapes.csv", "id") == ["4"]
  })
}

// A lone star swings through the orbit's plane once in each lap of the galaxy.
test "the axes turn once in the orbit's length over its speed" with scenarios {
  (option, kpc, kms) = each(("", 8.0, 220.0), ("--orbit-speed 150", 3.0, 150.0))
  half_lap = pi * 1000.0 * kpc / (kms * 1.022712)
  with_input("{real_header}{each(0.1, 5000.0)},0,0,1,0,0,0\n", () => {
    options = "--orbit-radius {kpc} {option} --interval {half_lap / 2.0} --accuracy 1e-5"
    expect run_command("--real-units -i in.csv -o run --snapshots 2 {options}").exit_code == 0
    expect numbers("run/snapshot-00001.csv", "z_pc")[0].abs() < 1e-9
    expect numbers("run/snapshot-00001.csv", "vz_kms")[0].is_near(-kms / kpc / 1000.0, 1e-10)
    expect numbers("run/snapshot-00002.csv", "z_pc")[0].is_near(-1.0, 1e-9)
  })
}
