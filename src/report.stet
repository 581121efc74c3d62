// The text of everything that a run writes.
import printf
import ./binaries { Binary }
import ./escape { Standing }
import ./stars { digits }
import ./survey { Snapshot }
import ./units { Units }

// The first line of a snapshot's file, and a star's, as README.md gives them.
spec fn star_header(units: Units) -> [u8] {
  match units {
    :natural => "id,mass,x,y,z,vx,vy,vz,escaped\n".bytes
    :real => "id,mass_msun,x_pc,y_pc,z_pc,vx_kms,vy_kms,vz_kms,escaped\n".bytes
  }
}

spec fn star_line(snapshot: Snapshot, units: Units, index: Int) -> [u8] {
  star = snapshot.stars[index]
  (p, v) = (star.position, star.velocity.map(part => units.written_speed(part)))
  flag = if snapshot.standings[index].has_escaped { 1 } else { 0 }
  "{index + 1},{digits(star.mass)},".bytes
    + "{digits(p.x)},{digits(p.y)},{digits(p.z)},".bytes
    + "{digits(v.x)},{digits(v.y)},{digits(v.z)},{flag}\n".bytes
}

pub fn star_table(snapshot: Snapshot, units: Units) -> Text {
  require snapshot.standings.size == snapshot.stars.size

  // Every star has a line, in order, with its own id, mass, motion and flag.
  claim result.bytes
    == star_header(units)
      + range_list(0, snapshot.stars.size).flat_map(index => star_line(snapshot, units, index))

  table_of(snapshot, units, _ => true)
}

// What's left of the cluster.
pub fn remnant_table(snapshot: Snapshot, units: Units) -> Text {
  require snapshot.standings.size == snapshot.stars.size

  // It's the snapshot's own file, less just the lines of the stars that have escaped.
  claim result.bytes
    == star_header(units)
      + range_list(0, snapshot.stars.size)
        .filter(index => not snapshot.standings[index].has_escaped)
        .flat_map(index => star_line(snapshot, units, index))

  table_of(snapshot, units, standing => not standing.has_escaped)
}

fn table_of(snapshot: Snapshot, units: Units, is_listed: fn(Standing) -> Bool) -> Text {
  var text = "id,{stars.columns(units)},escaped\n"
  for index, star in snapshot.stars {
    invariant text.bytes
      == star_header(units)
        + range_list(0, index)
          .filter(at => is_listed(snapshot.standings[at]))
          .flat_map(at => star_line(snapshot, units, at))

    standing = snapshot.standings[index]
    if is_listed(standing) {
      text.add("{star.cells(index, units)},{Int(standing.has_escaped)}\n")
    }
  }

  text
}

pub fn history_header(units: Units) -> Text {
  (length, energy) = (units.length, units.energy)
  "snapshot,time{units.time},escaped,remaining_mass{units.mass},half_mass_radius{length},binaries,"
    + "center_x{length},center_y{length},center_z{length},"
    + "kinetic{energy},mutual{energy},tidal{energy},energy{energy},energy_error,steps\n"
}

pub fn history_row(snapshot: Snapshot, units: Units) -> Text {
  // The count is that of the flags in the snapshot's file.
  spec escaped = snapshot.standings.count(standing => standing.has_escaped)
  claim result.starts_with("{snapshot.number},{digits(snapshot.time)},{escaped},")

  energy = snapshot.energy
  rest = [
    "{snapshot.remaining_mass},{cell(snapshot.half_mass_radius)},{snapshot.binaries.size}",
    stars.vector_cells(snapshot.center),
    [energy.kinetic, energy.mutual, energy.tidal, energy.total()]
      .map(part => digits(units.written_energy(part)))
      .join(","),
    "{cell(snapshot.energy_error)},{snapshot.steps}",
  ].join(",")

  "{when(snapshot)},{snapshot.escaped_count()},{rest}\n"
}

pub fn binaries_header(units: Units) -> Text {
  "snapshot,time{units.time},first,second,"
    + "binding_energy{units.energy},semi_major_axis{units.length},eccentricity\n"
}

pub fn binary_rows(snapshot: Snapshot, units: Units) -> Text {
  var text = ""
  for pair in snapshot.binaries {
    text.add("{when(snapshot)},{stars.id(pair.first)},{stars.id(pair.second)},")
    text.add(
      "{units.written_energy(pair.binding_energy)},{pair.semi_major_axis},{pair.eccentricity}\n"
    )
  }

  text
}

pub fn escapes_header(units: Units) -> Text {
  "snapshot,time{units.time},id,event,distance{units.length},energy{units.energy_per_mass}\n"
}

spec fn escape_line(snapshot: Snapshot, units: Units, index: Int) -> [u8] {
  standing = snapshot.standings.get(index) else return []
  event = if standing.has_escaped { "escaped" } else { "returned" }
  "{snapshot.number},{digits(snapshot.time)},{index + 1},{event},".bytes
    + "{digits(standing.distance)},{digits(units.written_energy(standing.energy))}\n".bytes
}

pub fn escape_rows(snapshot: Snapshot, units: Units) -> Text {
  claim result.bytes == snapshot.changed.flat_map(index => escape_line(snapshot, units, index))

  var text = ""
  for at, index in snapshot.changed {
    invariant text.bytes
      == snapshot.changed[..at].flat_map(done => escape_line(snapshot, units, done))

    standing = snapshot.standings[index]
    event = if standing.has_escaped { "escaped" } else { "returned" }
    text.add("{when(snapshot)},{stars.id(index)},{event},")
    text.add("{digits(standing.distance)},{digits(units.written_energy(standing.energy))}\n")
  }

  text
}

fn when(snapshot: Snapshot) -> Text { "{snapshot.number},{digits(snapshot.time)}" }

fn cell(number: F64?) -> Text {
  if number is some(known) { "{known}" } else { "" }
}

// The line above the table, for a run in real units.
pub fn introduction(mass: F64, tidal_radius: F64?) -> Text {
  tide = if tidal_radius is none {
    "no tide"
  } else {
    "tidal radius {rounded(tidal_radius, 'g', 3)} pc"
  }

  "Mass {rounded(mass, 'g', 6)} Msun, {tide}."
}

pub fn progress_header(units: Units) -> Text {
  (time, radius) = match units {
    :natural => ("time", "half-mass r")
    :real => ("time (Myr)", "half-mass pc")
  }

  aligned([time, "escaped", radius, "binaries", "energy error"])
}

pub fn progress_line(snapshot: Snapshot) -> Text {
  aligned([
    rounded(snapshot.time, 'g', 6),
    "{snapshot.escaped_count()}",
    rounded(snapshot.half_mass_radius, 'g', 3),
    "{snapshot.binaries.size}",
    rounded(snapshot.energy_error, 'e', 1),
  ])
}

pub fn conclusion(half_life: F64?, units: Units) -> Text {
  time = half_life else return "Less than half the mass has escaped."
  "Half the mass had escaped by time {rounded(time, 'g', 6)}{after_time(units)}."
}

// What follows a time in a sentence.
pub fn after_time(units: Units) -> Str {
  match units {
    :natural => ""
    :real => " Myr"
  }
}

// Past this, the escapes may be the integrator's doing and not the cluster's.
const tolerable_error = 0.01

pub fn energy_warning(worst_error: F64) -> Text? {
  if worst_error <= tolerable_error { return none }
  "the energy error reached {rounded(worst_error, 'e', 1)}, so try a lower --accuracy or more --softening"
}

pub fn softening_warning(pair: Binary) -> Text {
  "stars {stars.id(pair.first)} and {stars.id(pair.second)} start closer than the softening, "
    + "and would be bound without it, so try a lower --softening"
}

fn aligned(cells: [Text]) -> Text { cells.map(text => text.pad_start(12)).join("  ") }

fn rounded(number: F64?, conversion: u8, precision: Int) -> Text {
  if number is some(known) { printf.format_double(known, conversion, precision) } else { "-" }
}
