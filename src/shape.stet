// Where the cluster is, and how large.
import vectors { vec3 }
import ./neighbors { Neighbor }
import ./stars { Star, Vector }

// The density center of Casertano and Hut (1985), with the density squared. One star that's thrown
// far away drags the center of mass after it, but doesn't move this.
pub fn center(cluster: [Star], near: [List<Neighbor>]) -> Vector {
  require cluster.size > 0, near.size == cluster.size

  if cluster.size == 1 { return cluster[0].position }

  // Masses and volumes are relative, so that no choice of units makes a weight overflow.
  total_mass = stars.total_mass(cluster)
  reaches = near.map(around => around[around.size - 1].distance_squared)
  least_reach = reaches.min() else panic("there are stars")
  var moment = vec3(0.0, 0.0, 0.0), total_weight = 0.0
  for index, star in cluster {
    mass_around = star.mass + near[index].sum(neighbor => cluster[neighbor.star].mass)
    crowding = if reaches[index] == least_reach { 1.0 } else { least_reach / reaches[index] }
    weight = star.mass / total_mass * (mass_around / total_mass).powi(2) * crowding.powi(3)
    moment = moment + star.position.scale(weight)
    total_weight += weight
  }

  moment.map(part => part / total_weight)
}

// The least radius that holds at least half of these stars' mass, or none if there are no stars.
pub fn half_mass_radius(cluster: [Star], middle: Vector) -> F64? {
  if cluster.is_empty() { return none }

  // The two halves are added up from opposite ends, so that equal masses tie exactly.
  outward = cluster.sorted_by(star => (star.position - middle).length())
  var low = 0, high = outward.size - 1, inner = outward[low].mass, outer = outward[high].mass
  while low < high {
    if inner < outer {
      low += 1
      inner += outward[low].mass
    } else {
      high -= 1
      outer += outward[high].mass
    }
  }

  (outward[low].position - middle).length()
}
