// Where the cluster is, and how large.
import vectors { vec3 }
import ./neighbors { Neighbor }
import ./population { Population }
import ./stars { Star, Vector }

// Where a whole cluster's mass is: half of it is within `radius` of `middle`. A light group can't
// move either of them far.
pub data Bulk { middle: Vector, radius: F64 }

pub fn Bulk.of(cluster: [Star]) -> Bulk {
  place = middle(cluster)
  Bulk { middle: place, radius: half_mass_radius(cluster, place) else panic("there are stars") }
}

pub fn Bulk.distance_to(self, star: Star) -> F64 { (star.position - @middle).length() }

// The density center of Casertano and Hut (1985), with the density squared. Only stars within
// `radius` of the bulk's middle count, or if there's none, of the densest star. Otherwise those
// that left long ago could drag it into empty space.
pub fn center(population: Population, radius: F64, bulk: Bulk? = none) -> Vector {
  cluster = population.stars
  density = densities(population, radius, bulk)
  densest = density.find_max_by(value => value) else panic("there are stars")
  anchor = bulk?.middle else cluster[densest].position
  var moment = vec3(0.0, 0.0, 0.0), total_weight = 0.0
  for index, star in cluster {
    offset = star.position - anchor
    if offset.length() > radius { continue }
    weight = star.mass * (density[index] / density[densest]).powi(2)
    moment = moment + offset.scale(weight)
    total_weight += weight
  }

  anchor + moment.map(part => part / total_weight)
}

// Each star's density is that of the ball that holds its neighbors. The ball stops at `radius`, for
// a remnant with too few stars to fill it. Volumes are relative, so that none overflows.
fn densities(population: Population, radius: F64, bulk: Bulk?) -> List<F64> {
  (cluster, near) = (population.stars, population.near[..])
  total_mass = stars.total_mass(cluster)
  balls = List.filled_by(cluster.size, index => {
    around = near[index][..ball_size(cluster, index, near[index], total_mass)]
    var mass = cluster[index].mass, reach = min(around.last()?.distance else radius, radius)
    for neighbor in around {
      if neighbor.distance <= radius { mass += cluster[neighbor.star].mass }
    }

    // No ball counts as denser than one that holds all the mass, and reaches to the middle. So the
    // farther out a tight group is, the less it matters how tight.
    if bulk is some(whole) {
      reach = max(reach, whole.distance_to(cluster[index]) * (mass / total_mass).cbrt())
    }

    Ball { mass, reach }
  })

  least_reach = balls.min_by(ball => ball.reach)?.reach else panic("there are stars")
  balls.map(ball => {
    if ball.reach == least_reach {
      ball.mass
    } else {
      ball.mass * (least_reach / ball.reach).powi(3)
    }
  })
}

data Ball { mass: F64, reach: F64 }

// How many of a star's neighbors its ball holds. Among a handful of stars, all of them would reach
// across the whole cluster, so it stops once it has most of the stars and half of the mass.
fn ball_size(cluster: [Star], index: Size, around: [Neighbor], total_mass: F64) -> Size {
  var mass = cluster[index].mass
  for held, neighbor in around {
    if held >= cluster.size / 2 and mass >= 0.5 * total_mass { return held }
    mass += cluster[neighbor.star].mass
  }

  around.size
}

// The least radius that holds at least half of these stars' mass, or none if there are no stars.
pub fn half_mass_radius(cluster: [Star], from: Vector) -> F64? {
  if cluster.is_empty() { return none }
  lower_median(in_order(cluster, star => (star.position - from).length()))
}

// The place that has half of the mass on either side, along each axis.
pub fn middle(cluster: [Star]) -> Vector {
  vec3(
    median(cluster, star => star.position.x),
    median(cluster, star => star.position.y),
    median(cluster, star => star.position.z),
  )
}

// If the halves tie, it's midway between them.
fn median(cluster: [Star], measure: fn(Star) -> F64) -> F64 {
  rising = in_order(cluster, measure)
  0.5 * (lower_median(rising) + lower_median(rising.reversed()))
}

// A star's mass, and some measure of where it is.
data Measured { mass: F64, value: F64 }

fn in_order(cluster: [Star], measure: fn(Star) -> F64) -> List<Measured> {
  var row = cluster.map(star => Measured { mass: star.mass, value: measure(star) })
  row.sort_by(star => star.value)
  row
}

// The value of the first star that brings the row up to at least half of its mass.
fn lower_median(row: [Measured]) -> F64 {
  require row.size > 0

  // The two halves are added up from opposite ends, so that equal masses tie exactly.
  var low = 0, high = row.size - 1, before = row[low].mass, after = row[high].mass
  while low < high {
    if before < after {
      low += 1
      before += row[low].mass
    } else {
      high -= 1
      after += row[high].mass
    }
  }

  row[low].value
}
