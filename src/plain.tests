// The forces and the integrator at their plainest, which the fast ones are compared with. Each star
// keeps its own clock, and each pair has an exact square root.
import vectors { vec3 }
import ./evolution { Physics }
import ./gravity { Pull }
import ./stars { Star, Vector }

const tolerance = 1e-12

// The inner half of the plain double loop: one term for each other star.
pub fn terms_on(cluster: [Star], index: Size, softening: F64) -> List<Pull> {
  var terms = List<Pull>()
  for j, other in cluster {
    if j == index { continue }
    r = other.position - cluster[index].position
    v = other.velocity - cluster[index].velocity
    distance = (r.dot(r) + softening * softening).sqrt()
    terms.push(Pull {
      acceleration: r.scale(other.mass / distance.powi(3)),
      jerk: v.scale(other.mass / distance.powi(3))
        - r.scale(3.0 * other.mass * r.dot(v) / distance.powi(5)),
      potential: -other.mass / distance,
    })
  }

  terms
}

// Terms can cancel, so the error is measured against their sizes and not against their sum.
fn is_sum_of(found: Vector, terms: [Vector]) -> Bool {
  var total = vec3(0.0, 0.0, 0.0)
  for term in terms { total = total + term }
  (found - total).length() <= tolerance * terms.sum(term => term.length())
}

pub fn expect_sum(pull: Pull, terms: [Pull]) {
  expect is_sum_of(pull.acceleration, terms.map(term => term.acceleration))
  expect is_sum_of(pull.jerk, terms.map(term => term.jerk))
  potential = terms.sum(term => term.potential)
  expect (pull.potential - potential).abs() <= tolerance * potential.abs()
}

const ticks_per_snapshot = F64(1 << 52)
const zero: Vector = vec3(0.0, 0.0, 0.0)

// `series` is the position and its first five derivatives at `tick`. `step` is in ticks too.
data Body { series: [Vector; 6], tick: F64 = 0.0, step: F64 = 0.0 }

fn taylor(series: [Vector], dt: F64) -> Vector {
  var sum = zero
  for order, term in reverse series { sum = term + sum.scale(dt / F64(order + 1)) }
  sum
}

// A star's acceleration, jerk and potential from all the others.
fn pull(cluster: [Star], index: Size, softening: F64) -> (Vector, Vector, F64) {
  var acceleration = zero, jerk = zero, potential = 0.0
  for at, other in cluster {
    if at == index { continue }
    r = other.position - cluster[index].position
    v = other.velocity - cluster[index].velocity
    square = r.dot(r) + softening * softening
    depth = other.mass / square.sqrt()
    acceleration = acceleration + r.scale(depth / square)
    jerk = jerk + (v - r.scale(3.0 * r.dot(v) / square)).scale(depth / square)
    potential -= depth
  }

  (acceleration, jerk, potential)
}

fn tide(spin: F64, position: Vector, velocity: Vector) -> Vector {
  vec3(3.0 * spin * position.x + 2.0 * velocity.y, -2.0 * velocity.x, -spin * position.z)
    .scale(spin)
}

fn halved_to_fit(longest: F64, wanted: F64) -> F64 {
  var step = longest
  while step > wanted { step /= 2.0 }
  step
}

fn is_twin(star: Star, other: Star) -> Bool {
  (other.position - star.position).length() <= 4.0 * F64.epsilon() * star.position.length()
    and (other.velocity - star.velocity).length() <= 4.0 * F64.epsilon() * star.velocity.length()
}

fn cautious_step(
  cluster: [Star],
  index: Size,
  physics: Physics,
  accuracy: F64,
  is_first: Bool,
) -> F64 {
  star = cluster[index]
  var shortest = 1.0 / physics.galaxy.spin
  for at, other in cluster {
    if at == index or (not is_first and is_twin(star, other)) { continue }
    distance = (other.position - star.position).length().hypot(physics.softening)
    fall = (star.mass + other.mass) / distance
    speed = ((other.velocity - star.velocity).length_squared() + fall).sqrt()
    shortest = min(shortest, distance / speed)
  }

  0.1 * accuracy.sqrt() * shortest
}

fn Body.new(
  cluster: [Star],
  index: Size,
  physics: Physics,
  tick_length: F64,
  accuracy: F64,
) -> Body {
  star = cluster[index]
  (mutual, mutual_jerk, _) = pull(cluster, index, physics.softening)
  acceleration = mutual + tide(physics.galaxy.spin, star.position, star.velocity)
  jerk = mutual_jerk + tide(physics.galaxy.spin, star.velocity, acceleration)
  Body {
    series: [star.position, star.velocity, acceleration, jerk, zero, zero],
    step: halved_to_fit(
      ticks_per_snapshot,
      cautious_step(cluster, index, physics, accuracy, is_first: true) / tick_length,
    ),
  }
}

fn Body.take_step(
  edit self,
  predicted: [Star],
  index: Size,
  physics: Physics,
  tick_length: F64,
  accuracy: F64,
) {
  dt = @step * tick_length
  (x0, v0, a0, j0) = (@series[0], @series[1], @series[2], @series[3])
  (mutual, mutual_jerk, potential) = pull(predicted, index, physics.softening)
  var x = predicted[index].position, v = predicted[index].velocity, a = zero, j = zero
  for _ in 0..4 {
    a = mutual + tide(physics.galaxy.spin, x, v)
    j = mutual_jerk + tide(physics.galaxy.spin, v, a)
    v = v0 + ((a0 + a).scale(dt / 2.0) + (j0 - j).scale(dt * dt / 12.0))
    x = x0 + ((v0 + v).scale(dt / 2.0) + (a0 - a).scale(dt * dt / 12.0))
  }

  snap = (a0 - a).scale(6.0) + (j0.scale(2.0) + j.scale(4.0)).scale(dt)
  crackle = (a0 - a).scale(12.0) + (j0 + j).scale(6.0 * dt)
  @series = [x, v, a, j, snap.scale(dt.powi(-2)), crackle.scale(dt.powi(-3))]
  @tick += @step

  jerk = j.scale(dt).length()
  smoothness = a.length() * snap.length() + jerk * jerk
  roughness = jerk * crackle.length() + snap.length_squared()
  var wanted = if roughness > 0.0 {
    @step * (accuracy * smoothness / roughness).sqrt()
  } else {
    0.0
  }

  least = predicted.map(star => star.mass).min() else panic("there are stars")
  slope = potential.abs().powi(3) / least.powi(2) + 3.0 * physics.galaxy.spin.powi(2)
  noise = 1e-11 * potential.powi(2) / least + 1e-13 * x.length() * slope
  if snap.length() >= a.length() or snap.length() <= crackle.length() <= noise {
    wanted =
      max(wanted, cautious_step(predicted, index, physics, accuracy, is_first: false) / tick_length)
  }

  may_double = @tick.floor_mod(2.0 * @step) == 0.0
  longest = if may_double { 2.0 * @step } else { @step }
  @step = halved_to_fit(longest, wanted)
}

// Returns the stars at the last snapshot, and the number of steps that they took.
pub fn evolve(
  initial: [Star],
  physics: Physics,
  interval: F64,
  accuracy: F64,
  snapshots: Int,
) -> (List<Star>, Int) {
  tick_length = interval / ticks_per_snapshot
  var bodies = List.filled_by(initial.size, at => Body(initial, at, physics, tick_length, accuracy))
  var cluster = copy initial, steps = 0
  for _ in 0..snapshots {
    var now = 0.0
    while now < ticks_per_snapshot {
      now = bodies.map(body => body.tick + body.step).min() else panic("there are stars")
      move_to(edit cluster, bodies, now, tick_length)
      for index, edit body in bodies {
        if body.tick + body.step != now { continue }
        body.take_step(cluster, index, physics, tick_length, accuracy)
        steps += 1
      }
    }

    for edit body in bodies { body.tick = 0.0 }
  }

  move_to(edit cluster, bodies, 0.0, tick_length)
  (cluster, steps)
}

fn move_to(edit cluster: [Star], bodies: [Body], now: F64, tick_length: F64) {
  for index, body in bodies {
    dt = (now - body.tick) * tick_length
    cluster[index].position = taylor(body.series, dt)
    cluster[index].velocity = taylor(body.series[1..], dt)
  }
}
