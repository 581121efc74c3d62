// Which stars the cluster holds, and so how fast it's going.
import vectors { vec3 }
import ./bodies { Body }
import ./population { Population }
import ./shape
import ./stars { Star, Vector }

// The stars that are bound together, and their mean velocity in axes that don't turn.
pub data Members { stars: List<Star>, velocity: Vector }

// The cluster's velocity is that of its bound stars, and which are bound depends on it. So it
// starts from the stars within `reach` of the center, and is then corrected this many times.
const corrections = 3

pub fn find(population: Population, center: Vector, reach: F64) -> Members {
  within = population.stars.filter(star => (star.position - center).length() <= reach)
  size = shape.half_mass_radius(within, center) else 0.0
  gathered = bodies.gather(population, center, size)

  // These are borrowed, so that sifting them doesn't copy their stars.
  var candidates = List<read Body>()
  for body in gathered { candidates.push(body) }
  inside =
    candidates.filter(body => body.stars.any(star => (star.position - center).length() <= reach))

  var members = bound_part(if inside.is_empty() { candidates } else { inside })
  for _ in 0..corrections {
    whole = Whole.of(members)
    held = candidates.filter(body => whole.would_hold(body))
    if held.is_empty() { break }
    members = bound_part(held)
  }

  whole = Whole.of(members)
  var bound = List<Star>()
  for body in members {
    if whole.energy_of(body) <= 0.0 { bound.extend(body.stars) }
  }

  Members { stars: bound, velocity: whole.velocity }
}

// Leaves out the bodies that are unbound from the rest. One fast star can make them all look
// unbound, so each round only drops the worst, and never the best.
fn bound_part(candidates: [read Body]) -> List<read Body> {
  require candidates.size > 0

  var members = copy candidates
  loop {
    whole = Whole.of(members)
    energies = members.map(body => whole.energy_of(body))
    best = energies.min() else panic("there are stars")
    worst = energies.max() else panic("there are stars")
    limit = max(0.0, max(best, 0.5 * worst))
    if not (worst > limit) { return members }
    members.retain(body => whole.energy_of(body) <= limit)
  }
}

// Some bodies, taken together.
data Whole { mass: F64, velocity: Vector }

fn Whole.of(members: [read Body]) -> Whole {
  mass = members.sum(body => body.mass)
  var velocity = vec3(0.0, 0.0, 0.0)
  for body in members { velocity = velocity + body.velocity.scale(body.mass / mass) }
  Whole { mass, velocity }
}

// This is above 0 if one of them would part from the rest, as one of two bodies. So a group can't
// pass for bound by dragging the mean along. One that outweighs the rest leaves that test to them.
fn Whole.energy_of(self, part: Body) -> F64 {
  heavier_side = max(@mass - part.mass, part.mass)
  0.5 * (part.velocity - @velocity).length_squared() * (@mass / heavier_side) + part.potential
}

// Whether a body that isn't yet one of them is bound to them, given that it pulls them along too.
fn Whole.would_hold(self, body: Body) -> Bool {
  0.5 * (body.velocity - @velocity).length_squared() * (@mass / (@mass + body.mass))
      + body.potential
    <= 0.0
}
