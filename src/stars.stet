// Stars, and the CSV files that hold them. A Star is always in units where G is 1.
import csv
import vectors { Vec3, vec3 }
import ./units { Units }

pub type Vector = Vec3<F64>
pub type Positive = F64 where it > 0.0 and it.is_finite(), "has to be finite and above 0"

pub data Star { mass: Positive, position: Vector, velocity: Vector }

pub fn Star.is_finite(self) -> Bool { @position.is_finite() and @velocity.is_finite() }

// Whether the softened distance between any two such stars can be squared, with room for rounding.
// If it overflowed, they wouldn't pull each other at all, and a bound star could count as escaped.
pub fn Star.is_in_range(self, softening: F64) -> Bool {
  @is_finite() and (8.0 * (@position.length_squared() + softening * softening)).is_finite()
}

pub fn total_mass(stars: [Star]) -> F64 { stars.sum(star => star.mass) }

// The stars with every position and velocity taken from their center of mass. It's found from the
// heaviest star, so that what they all share cancels exactly, and a lone star is left with nothing.
pub fn centered(cluster: [Star]) -> List<Star> {
  heaviest = cluster.max_by(star => star.mass) else return []
  (_, exponent) = heaviest.mass.frexp()
  var moment = vec3(0.0, 0.0, 0.0), momentum = vec3(0.0, 0.0, 0.0), total = 0.0
  for star in cluster {
    weight = star.mass.ldexp(-exponent)  // This isn't rounded, and is too small to overflow a sum.
    moment = moment + (star.position - heaviest.position).scale(weight)
    momentum = momentum + (star.velocity - heaviest.velocity).scale(weight)
    total += weight
  }

  (middle, drift) = (moment.map(part => part / total), momentum.map(part => part / total))
  cluster.map(star => Star {
    mass: star.mass,
    position: (star.position - heaviest.position) - middle,
    velocity: (star.velocity - heaviest.velocity) - drift,
  })
}

// The number that names a star in files and messages. Ids count from 1, in the input's order.
pub fn id(index: Size) -> Int { index + 1 }

pub type NoStars {}

NoStars is Shown {
  fn text(self) -> LogLine { "there are no stars in it" }
}

pub type WrongUnits { found: Units }

WrongUnits is Shown {
  fn text(self) -> LogLine {
    match @found {
      :natural => "its columns are in units where G is 1, so leave out --real-units"
      :real => "its columns are in real units, so it needs --real-units"
    }
  }
}

type Finite = F64 where it.is_finite(), "has to be finite"

data Row { mass: Positive, x: Finite, y: Finite, z: Finite, vx: Finite, vy: Finite, vz: Finite }
Row is csv.Csv

data RealRow {
  mass_msun: Positive,
  x_pc: Finite,
  y_pc: Finite,
  z_pc: Finite,
  vx_kms: Finite,
  vy_kms: Finite,
  vz_kms: Finite,
}

RealRow is csv.Csv

// Columns are found by name and others are ignored, so a snapshot can start another run.
pub fn parse(text: Str, units: Units) -> List<Star> {
  check_units(text, units)
  options = csv.RecordOptions { trim_cells: true }
  found = match units {
    :natural => csv.decode<Row>(text, ',', options).map(row => Star {
      mass: row.mass,
      position: vec3(row.x, row.y, row.z),
      velocity: vec3(row.vx, row.vy, row.vz),
    })
    :real => csv.decode<RealRow>(text, ',', options).map(row => Star {
      mass: row.mass_msun,
      position: vec3(row.x_pc, row.y_pc, row.z_pc),
      velocity: vec3(row.vx_kms, row.vy_kms, row.vz_kms).map(part => units.working_speed(part)),
    })
  }

  if found.is_empty() { fail NoStars {} }
  found
}

// Such a file would be refused anyway for the columns that it lacks, but this says what to do.
fn check_units(text: Str, units: Units) {
  names = csv.named_reader(text, ',').names
  for other in Units.all {
    if count_columns(names, other) > count_columns(names, units) {
      fail WrongUnits { found: other }
    }
  }
}

fn count_columns(names: [Text], units: Units) -> Int {
  columns(units).split(',').list().count(column => names.any(name => name.trim() == column))
}

pub fn columns(units: Units) -> Text {
  (length, speed) = (units.length, units.speed)
  "mass{units.mass},x{length},y{length},z{length},vx{speed},vy{speed},vz{speed}"
}

// As many digits as it takes to read the number back exactly. A proof can follow a float into a
// line by way of this, but not if it's interpolated there directly.
pub fn digits(number: F64) -> Text { "{number}" }

pub fn Star.cells(self, index: Size, units: Units) -> Text {
  velocity = @velocity.map(part => units.written_speed(part))
  "{id(index)},{digits(@mass)},{vector_cells(@position)},{vector_cells(velocity)}"
}

pub fn vector_cells(vector: Vector) -> Text {
  "{digits(vector.x)},{digits(vector.y)},{digits(vector.z)}"
}
