// The text of everything that a run writes.
import printf
import ./binaries { Binary }
import ./energy { Energy }
import ./stars { Star, Vector }

// All that's known at one snapshot.
pub data Snapshot {
  number: Int,
  time: F64,
  steps: Int,
  stars: [Star],
  energy: Energy,
  energy_error: F64?,
  center: Vector,
  half_mass_radius: F64?,
  binaries: List<Binary>,
}

pub fn Snapshot.file_name(self) -> Text { "snapshot-{@number.zero_pad(5)}.csv" }

pub fn Snapshot.star_table(self) -> Text {
  var text = "{stars.columns}\n"
  for index, star in @stars { text.add("{star.cells(index)}\n") }
  text
}

pub const history_header = "snapshot,time,half_mass_radius,binaries,center_x,center_y,center_z,"
  + "kinetic,mutual,tidal,energy,energy_error,steps\n"

pub fn Snapshot.history_row(self) -> Text {
  [
    "{@number},{@time},{cell(@half_mass_radius)},{@binaries.size}",
    stars.vector_cells(@center),
    "{@energy.kinetic},{@energy.mutual},{@energy.tidal},{@energy.total()},{cell(@energy_error)}",
    "{@steps}\n",
  ].join(",")
}

pub const binaries_header =
  "snapshot,time,first,second,binding_energy,semi_major_axis,eccentricity\n"

pub fn Snapshot.binary_rows(self) -> Text {
  var text = ""
  for pair in @binaries {
    text.add("{@number},{@time},{stars.id(pair.first)},{stars.id(pair.second)},")
    text.add("{pair.binding_energy},{pair.semi_major_axis},{pair.eccentricity}\n")
  }

  text
}

fn cell(number: F64?) -> Text {
  if number is some(known) { "{known}" } else { "" }
}

pub fn progress_header() -> Text { aligned(["time", "half-mass r", "binaries", "energy error"]) }

pub fn Snapshot.progress_line(self) -> Text {
  aligned([
    rounded(@time, 'g', 6),
    rounded(@half_mass_radius, 'g', 3),
    "{@binaries.size}",
    rounded(@energy_error, 'e', 1),
  ])
}

fn aligned(cells: [Text]) -> Text { cells.map(text => text.pad_start(12)).join("  ") }

fn rounded(number: F64?, conversion: u8, precision: Int) -> Text {
  if number is some(known) { printf.format_double(known, conversion, precision) } else { "-" }
}
