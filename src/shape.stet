// Where the cluster is, and how large.
import vectors { vec3 }
import ./neighbors { Neighbor }
import ./stars { Star, Vector }

// The density center of Casertano and Hut (1985), with the density squared. Only stars within
// `radius` of the densest one count, or those that left long ago could drag it into empty space.
pub fn center(cluster: [Star], near: [List<Neighbor>], radius: F64) -> Vector {
  require cluster.size > 0, near.size == cluster.size

  density = densities(cluster, near, radius)
  densest = density.find_max_by(value => value) else panic("there are stars")
  var moment = vec3(0.0, 0.0, 0.0), total_weight = 0.0
  for index, star in cluster {
    offset = star.position - cluster[densest].position
    if offset.length() > radius { continue }
    weight = star.mass * (density[index] / density[densest]).powi(2)
    moment = moment + offset.scale(weight)
    total_weight += weight
  }

  cluster[densest].position + moment.map(part => part / total_weight)
}

// Each star's density is that of the ball that holds its neighbors. The ball stops at `radius`, for
// a remnant with too few stars to fill it. Volumes are relative, so that none overflows.
fn densities(cluster: [Star], near: [List<Neighbor>], radius: F64) -> List<F64> {
  total_mass = stars.total_mass(cluster)
  balls = List.filled_by(
    cluster.size,
    index => near[index][..ball_size(cluster, index, near[index], total_mass)],
  )
  reaches = balls.map(around => min(around.last()?.distance else radius, radius))
  least_reach = reaches.min() else panic("there are stars")
  List.filled_by(cluster.size, index => {
    var mass = cluster[index].mass
    for neighbor in balls[index] {
      if neighbor.distance <= radius { mass += cluster[neighbor.star].mass }
    }

    if reaches[index] == least_reach { mass } else { mass * (least_reach / reaches[index]).powi(3) }
  })
}

// How many of a star's neighbors its ball holds. Among a handful of stars, all of them would reach
// across the whole cluster, so it stops once it has most of the stars and half of the mass.
fn ball_size(cluster: [Star], index: Size, around: [Neighbor], total_mass: F64) -> Size {
  var mass = cluster[index].mass
  for held, neighbor in around {
    if held >= cluster.size / 2 and mass >= 0.5 * total_mass { return held }
    mass += cluster[neighbor.star].mass
  }

  around.size
}

// The least radius that holds at least half of these stars' mass, or none if there are no stars.
pub fn half_mass_radius(cluster: [Star], middle: Vector) -> F64? {
  if cluster.is_empty() { return none }

  // The two halves are added up from opposite ends, so that equal masses tie exactly.
  outward = cluster.sorted_by(star => (star.position - middle).length())
  var low = 0, high = outward.size - 1, inner = outward[low].mass, outer = outward[high].mass
  while low < high {
    if inner < outer {
      low += 1
      inner += outward[low].mass
    } else {
      high -= 1
      outer += outward[high].mass
    }
  }

  (outward[low].position - middle).length()
}
