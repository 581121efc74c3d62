import vectors { vec3 }
import ./energy { Energy }
import ./escape { Standing }
import ./helpers { star }
import ./stars { Star }

const trio: List<Star> = [
  star(0.5, [10.0, 11.0, 12.0], [13.0, 14.0, 15.0]),
  star(0.25, [20.0, 21.0, 22.0], [23.0, 24.0, 25.0]),
  star(0.125, [30.0, 31.0, 32.0], [33.0, 34.0, 35.0]),
]

// Its numbers all differ, so that none can stand in another's column.
fn sample(cluster: [Star]) -> Snapshot {
  Snapshot {
    number: 7,
    time: 3.5,
    steps: 900,
    stars: cluster,
    standings: [
      Standing { distance: 40.0, energy: -41.0, has_escaped: false },
      Standing { distance: 42.0, energy: 43.0, has_escaped: true },
      Standing { distance: 44.0, energy: 45.0, has_escaped: true },
    ],
    changed: [0, 1, 2],
    remaining_mass: 0.75,
    center: vec3(50.0, 51.0, 52.0),
    reach: 53.0,
    half_mass_radius: 1.2345,
    binaries: [
      Binary {
        first: 1,
        second: 2,
        binding_energy: 60.0,
        semi_major_axis: 61.0,
        eccentricity: 0.6,
      },
    ],
    energy: Energy { kinetic: 100.0, mutual: -300.0, tidal: 5.0 },
    energy_error: -0.000123,
  }
}

test "each number is under its own heading" {
  snapshot = sample(trio)
  expect star_table(snapshot, :natural) == """
    id,mass,x,y,z,vx,vy,vz,escaped
    1,0.5,10,11,12,13,14,15,0
    2,0.25,20,21,22,23,24,25,1
    3,0.125,30,31,32,33,34,35,1

    """
  expect history_header(:natural) + history_row(snapshot, :natural) == """
    snapshot,time,escaped,remaining_mass,half_mass_radius,binaries,center_x,center_y,center_z,kinetic,mutual,tidal,energy,energy_error,steps
    7,3.5,2,0.75,1.2345,1,50,51,52,100,-300,5,-195,-0.000123,900

    """
  expect binaries_header(:natural) + binary_rows(snapshot, :natural) == """
    snapshot,time,first,second,binding_energy,semi_major_axis,eccentricity
    7,3.5,2,3,60,61,0.6

    """
  expect escapes_header(:natural) + escape_rows(snapshot, :natural) == """
    snapshot,time,id,event,distance,energy
    7,3.5,1,returned,40,-41
    7,3.5,2,escaped,42,43
    7,3.5,3,escaped,44,45

    """
  expect progress_line(snapshot).words().list() == ["3.5", "2", "1.23", "1", "-1.2e-04"]
}

// Each number of a table's rows, to eight digits.
fn rounded_rows(rows: Str) -> List<Text> {
  rows.lines().map(row => {
    row.split(',')
      .map(part => if part.to_float() is some(number) { rounded(number, 'g', 8) } else { "{part}" })
      .join(",")
  })
}

// A speed of 1 is 0.065581377 km/s, and an energy of 1 is 0.004300917 of a solar mass times
// (km/s)².
test "in real units, each column names its unit, and speeds and energies are converted" {
  snapshot = sample(trio)
  expect rounded_rows(star_table(snapshot, :real))[..2] == [
    "id,mass_msun,x_pc,y_pc,z_pc,vx_kms,vy_kms,vz_kms,escaped",
    "1,0.5,10,11,12,0.8525579,0.91813928,0.98372065,0",
  ]
  expect rounded_rows(history_header(:real) + history_row(snapshot, :real)) == [
    "snapshot,time_myr,escaped,remaining_mass_msun,half_mass_radius_pc,binaries,"
      + "center_x_pc,center_y_pc,center_z_pc,"
      + "kinetic_msun_kms2,mutual_msun_kms2,tidal_msun_kms2,energy_msun_kms2,energy_error,steps",
    "7,3.5,2,0.75,1.2345,1,50,51,52,0.4300917,-1.2902751,0.021504585,-0.83867881,-0.000123,900",
  ]
  expect rounded_rows(binaries_header(:real) + binary_rows(snapshot, :real)) == [
    "snapshot,time_myr,first,second,binding_energy_msun_kms2,semi_major_axis_pc,eccentricity",
    "7,3.5,2,3,0.25805502,61,0.6",
  ]
  expect rounded_rows(escapes_header(:real) + escape_rows(snapshot, :real))[..2] == [
    "snapshot,time_myr,id,event,distance_pc,energy_kms2",
    "7,3.5,1,returned,40,-0.1763376",
  ]
}

test "a remnant is its snapshot without the flagged lines, down to just the header" {
  units = each(Units.all)
  flags = [each(false, true), each(false, true), each(false, true)]
  standings = flags.map(has_escaped => Standing { distance: 40.0, energy: 1.0, has_escaped })
  snapshot = Snapshot { ..sample(trio), standings }
  kept = star_table(snapshot, units).lines().filter(line => not line.ends_with(",1"))
  expect kept.size == 1 + flags.count(flag => not flag)
  expect remnant_table(snapshot, units) == "{kept.join("\n")}\n"
}

test "a radius or an error that there's none of is left blank" {
  snapshot = Snapshot { ..sample(trio), half_mass_radius: none, energy_error: none }
  expect history_row(snapshot, :natural) == "7,3.5,2,0.75,,1,50,51,52,100,-300,5,-195,,900\n"
  expect progress_line(snapshot).words().list() == ["3.5", "2", "-", "1", "-"]
}

test "there's a warning once the error passes 1%" {
  expect energy_warning(0.0) is none and energy_warning(0.01) is none
  expect energy_warning(each(0.0101, F64.infinity(), F64.nan())) is not none
}
