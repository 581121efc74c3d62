// Which stars have escaped. They're only marked, and go on pulling and being pulled like the rest.
import vectors { vec3 }
import ./binaries { Binary }
import ./energy
import ./evolution { Physics }
import ./population { Population }
import ./stars { Star, Vector }

// `distance` is from the cluster's center. `energy` is for each unit of mass, in axes that move
// with the cluster and don't turn, and a star is unbound if that's above 0.
pub data Standing { distance: F64, energy: F64, has_escaped: Bool }

// `drift` is the cluster's velocity, in axes that don't turn.
pub fn judge(
  population: Population,
  pairs: [Binary],
  center: Vector,
  drift: Vector,
  radius: F64,
) -> List<Standing> {
  spec cluster = population.stars
  spec potentials = population.potentials
  spec physics = population.physics
  claim result.size == cluster.size
  claim every index, standing in result {
    identical(standing.distance, (cluster[index].position - center).length())
      and standing.has_escaped == (standing.energy > 0.0 and standing.distance > radius)
  }

  // No star within the radius is written off, however fast it's going.
  claim every index, star in cluster {
    if (star.position - center).length() <= radius { not result[index].has_escaped }
  }

  // The energy is that of the star's motion through the cluster and of the other stars' pull. For
  // a pair that goes as one body, it's that of their center of mass.
  claim every index, standing in result {
    if is_single(cluster, pairs, center, index) {
      identical(
        standing.energy,
        kinetic(unturned(cluster[index], physics), drift) + potentials[index],
      )
    } else {
      any pair in pairs {
        is_one_body_with(cluster, pair, center, index)
          and identical(
            standing.energy,
            kinetic(pair_velocity(cluster, pair, physics), drift)
              + pair_potential(cluster, pair, physics),
          )
      }
    }
  }

  // No single star that's too slow to climb out is written off, however far away it is.
  claim every index, star in cluster {
    if is_single(cluster, pairs, center, index)
        and kinetic(unturned(star, physics), drift) <= -potentials[index] {
      not result[index].has_escaped
    }
  }

  standings(population.stars, orbits_of(population, pairs, center), center, drift, radius)
}

// These restate the rule for the claims, and are kept apart from the code that they check.
spec fn unturned(star: Star, physics: Physics) -> Vector {
  star.velocity + vec3(-star.position.y, star.position.x, 0.0).scale(physics.galaxy.spin)
}

spec fn kinetic(velocity: Vector, drift: Vector) -> F64 {
  0.5 * (velocity - drift).length_squared()
}

spec fn second_share(cluster: [Star], pair: Binary) -> F64 {
  cluster[pair.second].mass / (cluster[pair.first].mass + cluster[pair.second].mass)
}

spec fn is_one_body_with(cluster: [Star], pair: Binary, center: Vector, index: Int) -> Bool {
  if index != pair.first and index != pair.second { return false }
  (a, b) = (cluster[pair.first].position, cluster[pair.second].position)
  not ((b - a).length() >= (a.mix(b, second_share(cluster, pair)) - center).length())
}

spec fn is_single(cluster: [Star], pairs: [Binary], center: Vector, index: Int) -> Bool {
  every pair in pairs { not is_one_body_with(cluster, pair, center, index) }
}

spec fn pair_velocity(cluster: [Star], pair: Binary, physics: Physics) -> Vector {
  unturned(cluster[pair.first], physics)
    .mix(unturned(cluster[pair.second], physics), second_share(cluster, pair))
}

spec fn pair_potential(cluster: [Star], pair: Binary, physics: Physics) -> F64 {
  share = second_share(cluster, pair)
  (1.0 - share) * energy.potential_without(cluster, pair.first, pair.second, physics.softening)
    + share * energy.potential_without(cluster, pair.second, pair.first, physics.softening)
}

pub fn remaining(cluster: [Star], judged: [Standing]) -> List<Star> {
  require judged.size == cluster.size

  // Every star either remains or has escaped.
  claim result.size + judged.count(standing => standing.has_escaped) == cluster.size

  var unflagged = List<Star>()
  for index, standing in judged {
    if not standing.has_escaped { unflagged.push(cluster[index]) }
  }

  unflagged
}

// How a star moves through the cluster, in axes that don't turn.
data Orbit { velocity: Vector, potential: F64 }

fn Orbit.energy(self, drift: Vector) -> F64 {
  0.5 * (@velocity - drift).length_squared() + @potential
}

spec fn is_orbit_of(
  population: Population,
  pairs: [Binary],
  center: Vector,
  index: Int,
  orbit: Orbit,
) -> Bool {
  (cluster, physics) = (population.stars, population.physics)
  if is_single(cluster, pairs, center, index) {
    identical(orbit.velocity, unturned(cluster[index], physics))
      and identical(orbit.potential, population.potentials[index])
  } else {
    any pair in pairs {
      is_one_body_with(cluster, pair, center, index)
        and identical(orbit.velocity, pair_velocity(cluster, pair, physics))
        and identical(orbit.potential, pair_potential(cluster, pair, physics))
    }
  }
}

// A pair's hold on each other would keep both stars bound wherever they went. So a pair that's
// small beside its distance from the center has one orbit, that of its center of mass.
fn orbits_of(population: Population, pairs: [Binary], center: Vector) -> List<Orbit> {
  claim result.size == population.stars.size and result.size <= population.potentials.size
  claim every pair in pairs { pair.first < result.size and pair.second < result.size }
  claim every index, orbit in result { is_orbit_of(population, pairs, center, index, orbit) }

  (cluster, physics) = (population.stars, population.physics)
  var orbits = List.filled_by(cluster.size, index => Orbit {
    velocity: physics.galaxy.unturned_velocity(cluster[index]),
    potential: population.potentials[index],
  })

  for at, pair in pairs {
    invariant every done in pairs[..at] { done.first < cluster.size and done.second < cluster.size }
    invariant every index, orbit in orbits {
      is_orbit_of(population, pairs[..at], center, index, orbit)
    }

    (a, b) = (cluster[pair.first], cluster[pair.second])
    share = b.mass / (a.mass + b.mass)
    apart = (b.position - a.position).length()
    if apart >= (a.position.mix(b.position, share) - center).length() { continue }

    on_first = energy.potential_without(cluster, pair.first, pair.second, physics.softening)
    on_second = energy.potential_without(cluster, pair.second, pair.first, physics.softening)
    together = Orbit {
      velocity: physics.galaxy.unturned_velocity(a).mix(physics.galaxy.unturned_velocity(b), share),
      potential: (1.0 - share) * on_first + share * on_second,
    }

    orbits[pair.first] = together
    orbits[pair.second] = together
  }

  orbits
}

fn standings(
  cluster: [Star],
  orbits: [Orbit],
  center: Vector,
  velocity: Vector,
  radius: F64,
) -> List<Standing> {
  List.filled_by(cluster.size, index => {
    distance = (cluster[index].position - center).length()
    own = orbits[index].energy(velocity)
    Standing { distance, energy: own, has_escaped: own > 0.0 and distance > radius }
  })
}
