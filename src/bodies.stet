// Stars that hold each other would look bound to the cluster wherever they went. So this gathers
// each such group into one body, which only the other stars can hold.
import graph
import ./evolution { Physics }
import ./gravity { Softening }
import ./neighbors { Neighbor }
import ./stars { Star, Vector }

// A star or a group. Its velocity is in axes that don't turn, and its potential is from the
// stars outside it, for each unit of its mass.
pub data Body { stars: List<Star>, mass: F64, position: Vector, velocity: Vector, potential: F64 }

// `size` is the cluster's half-mass radius. Neighbors are joined nearest first, so a triple's outer
// star meets the inner two as one body.
pub fn gather(
  cluster: [Star],
  near: [List<Neighbor>],
  potentials: [F64],
  center: Vector,
  size: F64,
  physics: Physics,
) -> List<Body> {
  var groups = graph.UnionFind()
  var found = List.filled_by(cluster.size, index => Body {
    stars: [cluster[index]],
    mass: cluster[index].mass,
    position: cluster[index].position,
    velocity: physics.galaxy.unturned_velocity(cluster[index]),
    potential: potentials[index],
  })

  // A group is kept in its first star's place, which is its root.
  pairs = close_pairs(cluster, near, center, size)
  for pair in pairs {
    (a, b) = (groups.find(pair.first), groups.find(pair.second))
    if a == b or found[a].is_flying_past(found[b], pair.cluster_depth) { continue }
    found.edit_two(min(a, b), max(a, b), (kept, gone) => kept.absorb(edit gone, physics.softening))
    _ = groups.union(a, b)
  }

  // Two that are flying past each other will soon let go, so their hold doesn't count either.
  for pair in pairs {
    (a, b) = (groups.find(pair.first), groups.find(pair.second))
    if a == b { continue }
    (first, second) = (cluster[pair.first], cluster[pair.second])
    for body in [a, b] {
      found[body].let_go(hold(first, second, found[body].mass, physics.softening))
    }
  }

  found.retain(body => not body.stars.is_empty())
  found
}

// Two stars' indexes, how far apart they are, and about how deep the whole cluster's potential is
// there.
data Pair { first: Size, second: Size, distance: F64, cluster_depth: F64 }

// The neighbors that are within their Hill radius, where their pull on each other beats the
// cluster's tide. That tide is taken to be a point mass's, and to grow no more within `size`.
fn close_pairs(cluster: [Star], near: [List<Neighbor>], center: Vector, size: F64) -> List<Pair> {
  total_mass = stars.total_mass(cluster)
  distances = cluster.map(star => max((star.position - center).length(), size))
  var pairs = List<Pair>()
  for first, around in near {
    for neighbor in around {
      (second, distance) = (neighbor.star, neighbor.distance)
      out = min(distances[first], distances[second])
      if 3.0 * (distance / out).powi(3) < (cluster[first].mass + cluster[second].mass) / total_mass
          and (first < second or not near[second].any(other => other.star == first)) {
        pairs.push(Pair { first, second, distance, cluster_depth: total_mass / out })
      }
    }
  }

  pairs.sort_by(pair => pair.distance)
  pairs
}

// Whether they're too fast for their own pull, helped by any larger group that they're in. That
// group shows as the part of the others' potential that the whole cluster doesn't account for.
fn Body.is_flying_past(self, other: Body, cluster_depth: F64) -> Bool {
  own = (@mass + other.mass) / (@position - other.position).length()
  others = -0.5 * (@potential + other.potential + own)
  0.5 * (@velocity - other.velocity).length_squared() > own + max(others - cluster_depth, 0.0)
}

// Takes the other's stars, and leaves the two bodies' hold on each other out of the potential.
fn Body.absorb(edit self, edit other: Body, softening: Softening) {
  @mass += other.mass
  share = other.mass / @mass
  @position = @position.mix(other.position, share)
  @velocity = @velocity.mix(other.velocity, share)
  @potential = (1.0 - share) * @potential + share * other.potential
  @let_go(2.0 * @stars.sum(a => other.stars.sum(b => hold(a, b, @mass, softening))))
  @stars.extend(other.stars)
  other.stars.clear()
}

// How deep two stars' pull on each other makes the potential of a body that has one of them.
fn hold(a: Star, b: Star, body_mass: F64, softening: Softening) -> F64 {
  square = (b.position - a.position).length_squared() + softening * softening
  a.mass / body_mass * b.mass / square.sqrt()
}

// A potential is only right to about 1e-13 of itself. So a little more than `depth` is taken out,
// or the error in a very tight hold could pass for the cluster's pull.
fn Body.let_go(edit self, depth: F64) { @potential = min(@potential + depth * (1.0 + 1e-12), 0.0) }
