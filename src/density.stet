// The density center of Casertano and Hut (1985), with the density squared. Only the stars within
// `reach` of an anchor count, or those that left long ago could drag it into empty space.
import vectors { vec3 }
import ./neighbors { Neighbor }
import ./population { Population }
import ./stars { Star, Vector }

// The anchor is the densest star.
pub fn center_near_densest(population: Population, reach: F64) -> Vector {
  density = densities(neighbor_balls(population, reach))
  weighted_center(population.stars, density, population.stars[densest(density)].position, reach)
}

// The anchor is a whole cluster's middle. No ball counts as denser than one that holds all the mass
// and stretches to there. So the farther out a tight group is, the less it matters how tight.
pub fn center_near_middle(population: Population, middle: Vector, reach: F64) -> Vector {
  total_mass = stars.total_mass(population.stars)
  var balls = neighbor_balls(population, reach)
  for index, edit ball in balls {
    distance = (population.stars[index].position - middle).length()
    ball.radius = max(ball.radius, distance * (ball.mass / total_mass).cbrt())
  }

  weighted_center(population.stars, densities(balls), middle, reach)
}

fn weighted_center(cluster: [Star], density: [F64], anchor: Vector, reach: F64) -> Vector {
  peak = density[densest(density)]
  var moment = vec3(0.0, 0.0, 0.0), total_weight = 0.0
  for index, star in cluster {
    offset = star.position - anchor
    if offset.length() > reach { continue }
    weight = star.mass * (density[index] / peak).powi(2)
    moment = moment + offset.scale(weight)
    total_weight += weight
  }

  anchor + moment.map(part => part / total_weight)
}

fn densest(density: [F64]) -> Size {
  density.find_max_by(value => value) else panic("there are stars")
}

// A star and its neighbors, whose density is taken for the star's.
data Ball { mass: F64, radius: F64 }

// Volumes are relative to the smallest, so that none overflows.
fn densities(balls: [Ball]) -> List<F64> {
  least = balls.min_by(ball => ball.radius)?.radius else panic("there are stars")
  balls.map(ball => {
    if ball.radius == least { ball.mass } else { ball.mass * (least / ball.radius).powi(3) }
  })
}

// Each star's ball. It stops at `reach`, for a remnant with too few stars to fill it.
fn neighbor_balls(population: Population, reach: F64) -> List<Ball> {
  cluster = population.stars
  total_mass = stars.total_mass(cluster)
  List.filled_by(cluster.size, index => {
    near = population.near[index]
    held = near[..ball_size(cluster, index, near, total_mass)]
    var mass = cluster[index].mass
    for neighbor in held {
      if neighbor.distance <= reach { mass += cluster[neighbor.star].mass }
    }

    Ball { mass, radius: min(held.last()?.distance else reach, reach) }
  })
}

// How many of a star's neighbors its ball holds. Among a handful of stars, all of them would reach
// across the whole cluster, so it stops once it has most of the stars and half of the mass.
fn ball_size(cluster: [Star], index: Size, around: [Neighbor], total_mass: F64) -> Size {
  var mass = cluster[index].mass
  for held, neighbor in around {
    if held >= cluster.size / 2 and mass >= 0.5 * total_mass { return held }
    mass += cluster[neighbor.star].mass
  }

  around.size
}
