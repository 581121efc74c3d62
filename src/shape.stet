// Where some stars' mass is, and how widely it's spread. A light group can't move either far.
import vectors { vec3 }
import ./stars { Star, Vector }

// The least radius that holds at least half of these stars' mass, or none if there are no stars.
pub fn half_mass_radius(cluster: [Star], from: Vector) -> F64? {
  if cluster.is_empty() { return none }
  lower_median(in_order(cluster, star => (star.position - from).length()))
}

// The place that has half of the mass on either side, along each axis.
pub fn middle(cluster: [Star]) -> Vector {
  vec3(
    median(cluster, star => star.position.x),
    median(cluster, star => star.position.y),
    median(cluster, star => star.position.z),
  )
}

// If the halves tie, it's midway between them.
fn median(cluster: [Star], measure: fn(Star) -> F64) -> F64 {
  rising = in_order(cluster, measure)
  0.5 * (lower_median(rising) + lower_median(rising.reversed()))
}

// A star's mass, and some measure of where it is.
data Measured { mass: F64, value: F64 }

fn in_order(cluster: [Star], measure: fn(Star) -> F64) -> List<Measured> {
  var row = cluster.map(star => Measured { mass: star.mass, value: measure(star) })
  row.sort_by(star => star.value)
  row
}

// The value of the first star that brings the row up to at least half of its mass.
fn lower_median(row: [Measured]) -> F64 {
  require row.size > 0

  // The two halves are added up from opposite ends, so that equal masses tie exactly.
  var low = 0, high = row.size - 1, before = row[low].mass, after = row[high].mass
  while low < high {
    if before < after {
      low += 1
      before += row[low].mass
    } else {
      high -= 1
      after += row[high].mass
    }
  }

  row[low].value
}
