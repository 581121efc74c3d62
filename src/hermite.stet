// One star's step, by the fourth-order Hermite scheme of Makino and Aarseth (1992): predict where
// every star will be, sum the pull there, and correct the step with it.
import vectors { vec3 }
import ./gravity { Block, Pull }
import ./rows { Row, Rows, lanes, scale_plus }
import ./stars { Star, Vector }

// A star's position and its first five derivatives, at the end of its last step. The last two are
// fitted to that step, and are 0 before the first.
pub data Motion {
  position: Vector,
  velocity: Vector,
  acceleration: Vector,
  jerk: Vector,
  snap: Vector = vec3(0.0, 0.0, 0.0),
  crackle: Vector = vec3(0.0, 0.0, 0.0),
}

pub fn Motion.is_finite(self) -> Bool {
  @position.is_finite()
    and @velocity.is_finite()
    and @acceleration.is_finite()
    and @jerk.is_finite()
}

inline fn Motion.position_after(self, dt: F64) -> Vector {
  fourth = scale_plus(@crackle, dt * (1.0 / 5.0), @snap)
  third = scale_plus(fourth, dt * (1.0 / 4.0), @jerk)
  second = scale_plus(third, dt * (1.0 / 3.0), @acceleration)
  scale_plus(scale_plus(second, dt * 0.5, @velocity), dt, @position)
}

inline fn Motion.velocity_after(self, dt: F64) -> Vector {
  third = scale_plus(@crackle, dt * (1.0 / 4.0), @snap)
  second = scale_plus(third, dt * (1.0 / 3.0), @jerk)
  scale_plus(scale_plus(second, dt * 0.5, @acceleration), dt, @velocity)
}

// The star is predicted to stay within this distance of the origin for a time of twice `dt`.
pub inline fn Motion.reach(self, dt: F64) -> F64 {
  late = span(@crackle).mul_add(dt, span(@snap)).mul_add(dt, span(@jerk))
  late
    .mul_add(dt, span(@acceleration))
    .mul_add(dt, span(@velocity))
    .mul_add(2.0 * dt, span(@position))
}

// At least the vector's length, and less than twice that.
pub inline fn span(vector: Vector) -> F64 { vector.x.abs() + vector.y.abs() + vector.z.abs() }

// The motions of one block's stars, and the ticks that they're from.
pub data Motions {
  tick: Row = [0.0; lanes],
  position: Rows = Rows {},
  velocity: Rows = Rows {},
  acceleration: Rows = Rows {},
  jerk: Rows = Rows {},
  snap: Rows = Rows {},
  crackle: Rows = Rows {},
}

pub inline fn Motions.get(self, lane: Size) -> Motion {
  Motion {
    position: @position.get(lane),
    velocity: @velocity.get(lane),
    acceleration: @acceleration.get(lane),
    jerk: @jerk.get(lane),
    snap: @snap.get(lane),
    crackle: @crackle.get(lane),
  }
}

pub fn Motions.set(edit self, lane: Size, motion: Motion, tick: F64) {
  @tick[lane] = tick
  @position.set(lane, motion.position)
  @velocity.set(lane, motion.velocity)
  @acceleration.set(lane, motion.acceleration)
  @jerk.set(lane, motion.jerk)
  @snap.set(lane, motion.snap)
  @crackle.set(lane, motion.crackle)
}

// Puts every star in `blocks` where its Taylor series says that it will be at `tick`. The usual
// series stops at the jerk, but then a hard binary's energy drifts several times as fast.
pub simd fn predict(motions: [Motions], tick: F64, tick_length: F64, edit blocks: [Block]) {
  require motions.size == blocks.size

  for at, from in motions {
    var position = Rows {}, velocity = Rows {}
    for k in 0..lanes {
      dt = (tick - from.tick[k]) * tick_length
      motion = from.get(k)
      position.set(k, motion.position_after(dt))
      velocity.set(k, motion.velocity_after(dt))
    }

    blocks[at].position = position
    blocks[at].velocity = velocity
  }
}

// The motion after a step of `dt`, from the acceleration and the jerk of a guess at its end.
pub fn correct(start: Motion, guess: Motion, dt: F64) -> Motion {
  (acceleration, jerk) = (guess.acceleration, guess.jerk)
  half = dt * 0.5
  twelfth = dt * dt * (1.0 / 12.0)
  velocity = start.velocity
    + ((start.acceleration + acceleration).scale(half) + (start.jerk - jerk).scale(twelfth))
  position = start.position
    + ((start.velocity + velocity).scale(half) + (start.acceleration - acceleration).scale(twelfth))

  rate = 1.0 / dt
  fall = (start.acceleration - acceleration).scale(rate)
  snap = (fall.scale(6.0) + start.jerk.scale(2.0) + jerk.scale(4.0)).scale(rate)
  crackle = (fall.scale(12.0) + (start.jerk + jerk).scale(6.0)).scale(rate * rate)
  Motion { position, velocity, acceleration, jerk, snap, crackle }
}

// Where pulls cancel, as in the middle of a ring, the acceleration is only rounding error, and no
// step is short enough to follow that. This is a size below which it needn't be followed.
pub fn noise_floor(pull: Pull, total_mass: F64) -> F64 {
  1e-6 * pull.potential * (pull.potential / total_mass)
}

// How long the next step should be, as a multiple of the last, by Aarseth's criterion. Each
// derivative is multiplied by its power of `dt`, which makes it an acceleration.
pub fn step_ratio(end: Motion, dt: F64, accuracy: F64, floor: F64) -> F64 {
  jerk = end.jerk.scale(dt).length()
  snap = end.snap.scale(dt * dt).length()
  crackle = end.crackle.scale(dt * dt * dt).length()
  roughness = jerk * crackle + snap * snap
  if roughness == 0.0 { return F64.infinity() }

  (accuracy * ((end.acceleration.length() + floor) * snap + jerk * jerk) / roughness).sqrt()
}

// The shortest time in which another star could fly past this one or fall onto it. A first step is
// sized by this, since the usual acceleration / jerk is infinite for stars that start at rest.
pub fn encounter_time(cluster: [Star], index: Size, softening: F64) -> F64 {
  star = cluster[index]
  var fastest = 0.0
  for at, other in cluster {
    if at == index { continue }
    inverse_square =
      1.0 / ((other.position - star.position).length_squared() + softening * softening)
    fall = (star.mass + other.mass) * inverse_square.sqrt()
    fastest =
      max(fastest, ((other.velocity - star.velocity).length_squared() + fall) * inverse_square)
  }

  1.0 / fastest.sqrt()
}
