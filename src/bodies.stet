// Stars that hold each other would look bound to the cluster wherever they went. So this gathers
// each such group into one body, which only the other stars can hold.
import graph
import ./gravity { Softening }
import ./population { Population }
import ./stars { Star, Vector }

// A star or a group. Its velocity is in axes that don't turn, and its potential is from the
// stars outside it, for each unit of its mass.
pub data Body { stars: List<Star>, mass: F64, position: Vector, velocity: Vector, potential: F64 }

// The most that a body's potential counts for, as a multiple of the cluster's as a point mass. A
// Plummer sphere's center is 1.3 times as deep as such a point's potential at its half-mass radius.
// Much more is the pull of close neighbors that are flying past, and will soon let go.
const max_depth_ratio = 1.5

// `size` is the cluster's half-mass radius. Neighbors are joined nearest first, so a triple's outer
// star meets the inner two as one body.
pub fn gather(population: Population, center: Vector, size: F64) -> List<Body> {
  (cluster, physics) = (population.stars, population.physics)
  var groups = graph.UnionFind()
  var found = List.filled_by(cluster.size, index => Body {
    stars: [cluster[index]],
    mass: cluster[index].mass,
    position: cluster[index].position,
    velocity: physics.galaxy.unturned_velocity(cluster[index]),
    potential: population.potentials[index],
  })

  // The cluster is taken for a point mass, whose pull grows no more within `size`.
  total_mass = stars.total_mass(cluster)
  distances = cluster.map(star => max((star.position - center).length(), size))

  // A group is kept in its first star's place, which is its root.
  for pair in close_pairs(population, distances) {
    (a, b) = (groups.find(pair.first), groups.find(pair.second))
    cluster_depth = total_mass / min(distances[pair.first], distances[pair.second])
    if a == b or found[a].is_flying_past(found[b], cluster_depth) { continue }
    found.edit_two(min(a, b), max(a, b), (kept, gone) => kept.absorb(edit gone, physics.softening))
    _ = groups.union(a, b)
  }

  for index, edit body in found {
    body.potential = max(body.potential, -max_depth_ratio * total_mass / distances[index])
  }

  found.retain(body => not body.stars.is_empty())
  found
}

// `first` and `second` are indexes of stars.
data Pair { first: Size, second: Size, distance: F64 }

// The neighbors that are within their Hill radius, where their pull on each other beats the tide of
// all the mass at their `distances`.
fn close_pairs(population: Population, distances: [F64]) -> List<Pair> {
  cluster = population.stars
  total_mass = stars.total_mass(cluster)
  var pairs = List<Pair>()
  for first, around in population.near {
    for neighbor in around {
      (second, distance) = (neighbor.star, neighbor.distance)
      ratio = distance / min(distances[first], distances[second])
      if 3.0 * ratio.powi(3) < (cluster[first].mass + cluster[second].mass) / total_mass {
        pairs.push(Pair { first, second, distance })
      }
    }
  }

  pairs.sort_by(pair => pair.distance)
  pairs
}

// Whether they're too fast for their own pull, helped by any larger group that they're in. That
// group shows as the part of the others' potential that the whole cluster doesn't account for.
fn Body.is_flying_past(self, other: Body, cluster_depth: F64) -> Bool {
  own = (@mass + other.mass) / (@position - other.position).length()
  others = -0.5 * (@potential + other.potential + own)
  0.5 * (@velocity - other.velocity).length_squared() > own + max(others - cluster_depth, 0.0)
}

// A potential is only right to about 1e-13 of itself. So a little more than a group's own hold is
// taken out, or the error in a very tight one's could pass for the cluster's pull.
const past_rounding = 1.0 + 1e-12

// Takes the other's stars, and leaves the two bodies' hold on each other out of the potential.
fn Body.absorb(edit self, edit other: Body, softening: Softening) {
  @mass += other.mass
  var hold = 0.0
  for a in @stars {
    for b in other.stars {
      square = (b.position - a.position).length_squared() + softening * softening
      hold += 2.0 * (a.mass / @mass) * b.mass / square.sqrt()
    }
  }

  share = other.mass / @mass
  mean = (1.0 - share) * @potential + share * other.potential
  @potential = min(mean + hold * past_rounding, 0.0)
  @position = @position.mix(other.position, share)
  @velocity = @velocity.mix(other.velocity, share)
  @stars.extend(other.stars)
  other.stars.clear()
}
