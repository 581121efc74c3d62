// Bound pairs: two stars that are each other's nearest neighbor, and too slow to part.
import ./evolution { Physics }
import ./population { Population }
import ./stars { Star }

// `first` and `second` are indexes of stars. The orbit is the one that they'd follow if left alone.
pub data Binary {
  first: Size,
  second: Size,
  binding_energy: F64,
  semi_major_axis: F64,
  eccentricity: F64,
}

// The most tightly bound come first.
pub fn find(population: Population) -> List<Binary> {
  var found = List<Binary>()
  for first, around in population.near {
    nearest = around.first() else continue
    second = nearest.star
    if first < second and population.near[second][0].star == first {
      if orbit(population.stars, first, second, population.physics) is some(binary) {
        found.push(binary)
      }
    }
  }

  found.sort_by(binary => -binary.binding_energy)
  found
}

// Some pair that's closer than the softening, and would be bound without it. They needn't be each
// other's nearest. Going along x, each star only has to be tried with the few that are just behind.
pub fn find_softened(cluster: [Star], physics: Physics) -> Binary? {
  along =
    List<Size>.filled_by(cluster.size, index => index).sorted_by(index => cluster[index].position.x)
  places = along.map(index => cluster[index].position)
  for ahead, place in places {
    for behind in reverse 0..ahead {
      offset = place - places[behind]
      if offset.x >= physics.softening { break }
      if offset.length() >= physics.softening { continue }

      (a, b) = (along[behind], along[ahead])
      if orbit(cluster, min(a, b), max(a, b), Physics { ..physics, softening: 0.0 }) is some(pair) {
        return pair
      }
    }
  }

  none
}

// Returns none if the two aren't bound.
fn orbit(cluster: [Star], first: Size, second: Size, physics: Physics) -> Binary? {
  (a, b) = (cluster[first], cluster[second])
  mass = a.mass + b.mass
  offset = b.position - a.position
  drift = physics.galaxy.unturned_velocity(b) - physics.galaxy.unturned_velocity(a)
  binding = mass / offset.length().hypot(physics.softening) - 0.5 * drift.length_squared()
  if not (binding > 0.0) { return none }

  semi_major_axis = 0.5 * mass / binding
  roundness = offset.cross(drift).length_squared() / (mass * semi_major_axis)
  Binary {
    first,
    second,
    binding_energy: a.mass * (b.mass / mass) * binding,
    semi_major_axis,
    eccentricity: max(1.0 - roundness, 0.0).sqrt(),  // A circle's roundness may round to above 1.
  }
}
