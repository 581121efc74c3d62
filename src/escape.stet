// Which stars have escaped. They're only marked, and go on pulling and being pulled like the rest.
import vectors { vec3 }
import ./binaries { Binary }
import ./energy
import ./evolution { Physics }
import ./stars { Star, Vector }

// `distance` is from the cluster's center. `energy` is for each unit of mass, in axes that move
// with the cluster and don't turn, and a star is unbound if that's above 0.
pub data Standing { distance: F64, energy: F64, has_escaped: Bool }

// The cluster's velocity is that of the stars that remain, and which remain depends on it. So it
// starts as that of all the stars, and is then corrected this many times.
const corrections = 3

pub fn judge(
  cluster: [Star],
  potentials: [F64],
  pairs: [Binary],
  center: Vector,
  radius: F64,
  physics: Physics,
) -> List<Standing> {
  claim result.size == cluster.size
  claim every index, standing in result {
    identical(standing.distance, (cluster[index].position - center).length())
      and standing.has_escaped == (standing.energy > 0.0 and standing.distance > radius)
  }

  // No star within the radius is written off, however fast it's going.
  claim every index, star in cluster {
    if (star.position - center).length() <= radius { not result[index].has_escaped }
  }

  orbits = orbits_of(cluster, potentials, pairs, center, physics)
  var velocity = mean_velocity(cluster, physics)
  for _ in 0..corrections {
    members = remaining(cluster, standings(cluster, orbits, center, velocity, radius))
    if members.is_empty() { break }
    velocity = mean_velocity(members, physics)
  }

  standings(cluster, orbits, center, velocity, radius)
}

pub fn remaining(cluster: [Star], judged: [Standing]) -> List<Star> {
  require judged.size == cluster.size

  // Every star either remains or has escaped.
  claim result.size + judged.count(standing => standing.has_escaped) == cluster.size

  var members = List<Star>()
  for index, standing in judged {
    if not standing.has_escaped { members.push(cluster[index]) }
  }

  members
}

// How a star moves through the cluster, in axes that don't turn.
data Orbit { velocity: Vector, potential: F64 }

// A pair's hold on each other would keep both stars bound wherever they went. So a pair that's
// small beside its distance from the center has one orbit, that of its center of mass.
fn orbits_of(
  cluster: [Star],
  potentials: [F64],
  pairs: [Binary],
  center: Vector,
  physics: Physics,
) -> List<Orbit> {
  var orbits = List.filled_by(cluster.size, index => Orbit {
    velocity: physics.galaxy.unturned_velocity(cluster[index]),
    potential: potentials[index],
  })

  for pair in pairs {
    (a, b) = (cluster[pair.first], cluster[pair.second])
    share = b.mass / (a.mass + b.mass)
    apart = (b.position - a.position).length()
    if apart >= (a.position.mix(b.position, share) - center).length() { continue }

    on_first = energy.potential_without(cluster, pair.first, pair.second, physics.softening)
    on_second = energy.potential_without(cluster, pair.second, pair.first, physics.softening)
    together = Orbit {
      velocity: orbits[pair.first].velocity.mix(orbits[pair.second].velocity, share),
      potential: (1.0 - share) * on_first + share * on_second,
    }

    orbits[pair.first] = together
    orbits[pair.second] = together
  }

  orbits
}

fn mean_velocity(members: [Star], physics: Physics) -> Vector {
  mass = stars.total_mass(members)
  var mean = vec3(0.0, 0.0, 0.0)
  for star in members {
    mean = mean + physics.galaxy.unturned_velocity(star).scale(star.mass / mass)
  }

  mean
}

fn standings(
  cluster: [Star],
  orbits: [Orbit],
  center: Vector,
  velocity: Vector,
  radius: F64,
) -> List<Standing> {
  List.filled_by(cluster.size, index => {
    distance = (cluster[index].position - center).length()
    own = 0.5 * (orbits[index].velocity - velocity).length_squared() + orbits[index].potential
    Standing { distance, energy: own, has_escaped: own > 0.0 and distance > radius }
  })
}
