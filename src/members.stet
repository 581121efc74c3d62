// Which stars the cluster holds, and so how fast it's going.
import vectors { vec3 }
import ./bodies { Body }
import ./population { Population }
import ./shape
import ./stars { Star, Vector }

// The stars that are bound together, wherever they are.
pub fn bound_stars(population: Population) -> List<Star> {
  middle = shape.middle(population.stars)
  size = shape.half_mass_radius(population.stars, middle) else panic("there are stars")
  gathered = bodies.gather(population, middle, size)
  members = settle(gathered, _ => true)

  // The best of them are always kept, even if nothing is bound.
  together = Aggregate.of(members)
  var bound = List<Star>()
  for body in members {
    if together.energy_of(body) <= 0.0 { bound.extend(body.stars) }
  }

  bound
}

// The mean velocity of the cluster at `center`, in axes that don't turn.
pub fn velocity(population: Population, center: Vector, reach: F64) -> Vector {
  within = population.stars.filter(star => is_within(star, center, reach))
  size = shape.half_mass_radius(within, center) else 0.0
  gathered = bodies.gather(population, center, size)
  members = settle(gathered, body => body.stars.any(star => is_within(star, center, reach)))
  Aggregate.of(members).velocity
}

fn is_within(star: Star, center: Vector, reach: F64) -> Bool {
  (star.position - center).length() <= reach
}

// The cluster's velocity is that of its bound bodies, and which are bound depends on it. So a first
// guess at them is corrected this many times.
const corrections = 3

// The bodies that the cluster is made of. The first guess is those that pass `is_likely`, or all of
// them if none does.
fn settle(gathered: [Body], is_likely: fn(Body) -> Bool) -> List<read Body> {
  from gathered

  // These are borrowed, so that sifting them doesn't copy their stars.
  var candidates = List<read Body>()
  for body in gathered { candidates.push(body) }
  likely = candidates.filter(body => is_likely(body))

  var members = bound_part(if likely.is_empty() { candidates } else { likely })
  for _ in 0..corrections {
    together = Aggregate.of(members)
    held = candidates.filter(body => together.would_hold(body))
    if held.is_empty() { break }
    members = bound_part(held)
  }

  members
}

// Leaves out the bodies that are unbound from the rest. One fast star can make them all look
// unbound, so each round only drops the worst, and never the best.
fn bound_part(candidates: [read Body]) -> List<read Body> {
  require candidates.size > 0

  var members = copy candidates
  loop {
    together = Aggregate.of(members)
    energies = members.map(body => together.energy_of(body))
    best = energies.min() else panic("there are stars")
    worst = energies.max() else panic("there are stars")
    limit = max(0.0, max(best, 0.5 * worst))
    if not (worst > limit) { return members }
    members.retain(body => together.energy_of(body) <= limit)
  }
}

// Some bodies, taken together.
data Aggregate { mass: F64, velocity: Vector }

fn Aggregate.of(members: [read Body]) -> Aggregate {
  mass = members.sum(body => body.mass)
  var mean = vec3(0.0, 0.0, 0.0)
  for body in members { mean = mean + body.velocity.scale(body.mass / mass) }
  Aggregate { mass, velocity: mean }
}

// This is above 0 if one of them would part from the rest, as one of two bodies. So a group can't
// pass for bound by dragging the mean along. One that outweighs the rest leaves that test to them.
fn Aggregate.energy_of(self, part: Body) -> F64 {
  heavier_side = max(@mass - part.mass, part.mass)
  0.5 * (part.velocity - @velocity).length_squared() * (@mass / heavier_side) + part.potential
}

// Whether a body that isn't yet one of them is bound to them, given that it pulls them along too.
fn Aggregate.would_hold(self, body: Body) -> Bool {
  0.5 * (body.velocity - @velocity).length_squared() * (@mass / (@mass + body.mass))
      + body.potential
    <= 0.0
}
