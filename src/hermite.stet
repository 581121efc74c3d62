// One star's step, by the fourth-order Hermite scheme of Makino and Aarseth (1992): predict where
// every star will be, sum the pull there, and correct the step with it.
import ./galaxy { Galaxy }
import ./gravity { Block, Pull, Pulls }
import ./rows { Row, Rows, dot, dot_plus, lanes, scale_plus }
import ./stars { Star, Vector }

// A star's position and its first three derivatives.
pub data Motion { position: Vector, velocity: Vector, acceleration: Vector, jerk: Vector }

// Adds the galaxy's pull to that of the other stars.
pub fn Motion.new(star: Star, pull: Pull, galaxy: Galaxy) -> Motion {
  (position, velocity) = (star.position, star.velocity)
  acceleration = galaxy.pull(position, velocity, pull.acceleration)
  Motion { position, velocity, acceleration, jerk: galaxy.pull(velocity, acceleration, pull.jerk) }
}

pub fn Motion.is_finite(self) -> Bool {
  @position.is_finite()
    and @velocity.is_finite()
    and @acceleration.is_finite()
    and @jerk.is_finite()
}

pub fn Motion.reach_squared(self, dt: F64) -> F64 {
  reach_squared(@position, @velocity, squared(@acceleration) + squared(@jerk.scale(dt)), dt)
}

// The motions of one block's stars, each as a polynomial in the time since its tick. So `second` is
// half the acceleration, `third` is a sixth of the jerk, and so on. The last two terms are fitted
// to a star's last step, and are 0 before its first.
pub data Motions {
  tick: Row = [0.0; lanes],
  mass: Row = [0.0; lanes],
  position: Rows = Rows {},
  velocity: Rows = Rows {},
  second: Rows = Rows {},
  third: Rows = Rows {},
  fourth: Rows = Rows {},
  fifth: Rows = Rows {},
}

// A block's stars at tick 0, before anything has pulled them.
pub fn Motions.new(block: Block) -> Motions {
  Motions { mass: block.mass, position: block.position, velocity: block.velocity }
}

pub inline fn Motions.get(self, lane: Size) -> Motion {
  Motion {
    position: @position.get(lane),
    velocity: @velocity.get(lane),
    acceleration: @second.get(lane).scale(2.0),
    jerk: @third.get(lane).scale(6.0),
  }
}

pub inline fn Motions.set_derivatives(edit self, lane: Size, motion: Motion) {
  @second.set(lane, motion.acceleration.scale(0.5))
  @third.set(lane, motion.jerk.scale(1.0 / 6.0))
}

// All that one lane of a Motions holds, to be moved to another lane without rounding.
pub data Lane { tick: F64, mass: F64, terms: [Vector; 6] }

pub inline fn Motions.lane(self, k: Size) -> Lane {
  Lane {
    tick: @tick[k],
    mass: @mass[k],
    terms: [
      @position.get(k),
      @velocity.get(k),
      @second.get(k),
      @third.get(k),
      @fourth.get(k),
      @fifth.get(k),
    ],
  }
}

pub inline fn Motions.set_lane(edit self, k: Size, lane: Lane) {
  claim identical(@lane(k), lane)
  claim every other in 0..lanes {
    if other != k { identical(@lane(other), (old self).lane(other)) }
  }

  @tick[k] = lane.tick
  @mass[k] = lane.mass
  @position.set(k, lane.terms[0])
  @velocity.set(k, lane.terms[1])
  @second.set(k, lane.terms[2])
  @third.set(k, lane.terms[3])
  @fourth.set(k, lane.terms[4])
  @fifth.set(k, lane.terms[5])
}

// A Lane leaves nothing out, so a field that's added to Motions has to be moved too.
pub proof fn lanes_hold_everything(a: Motions, b: Motions) {
  require every k in 0..lanes { identical(a.lane(k), b.lane(k)) }
  claim identical(a, b)
}

// A tick, and how long each one lasts.
pub data Instant { tick: F64, tick_length: F64 }

// Where the stars will be, by Horner's rule for a polynomial and its slope. The usual series stops
// at the jerk, but then a hard binary's energy drifts several times as fast.
pub inline fn Motions.predict(self, now: Instant) -> Block {
  var position = Rows {}, velocity = Rows {}
  for k in 0..lanes {
    dt = (now.tick - @tick[k]) * now.tick_length
    fourth = scale_plus(@fifth.get(k), dt, @fourth.get(k))
    third = scale_plus(fourth, dt, @third.get(k))
    second = scale_plus(third, dt, @second.get(k))
    first = scale_plus(second, dt, @velocity.get(k))
    position.set(k, scale_plus(first, dt, @position.get(k)))
    slope = scale_plus(scale_plus(@fifth.get(k), dt, fourth), dt, third)
    velocity.set(k, scale_plus(scale_plus(slope, dt, second), dt, first))
  }

  Block { mass: @mass, position, velocity }
}

// The Coriolis force depends on the velocity, which was only predicted. Each further round of the
// corrector cuts an epicycle's error about tenfold, and needs no new sum. After three it's small
// beside the other errors.
const coriolis_rounds = 3

// What the next steps of a block's stars are chosen by. Each derivative is multiplied by its power
// of the last step, which makes it an acceleration, and then squared.
pub data Sizes {
  acceleration: Row = [0.0; lanes],
  jerk: Row = [0.0; lanes],
  snap: Row = [0.0; lanes],
  crackle: Row = [0.0; lanes],
  reach_squared: Row = [0.0; lanes],
}

// Ends the steps of the block's first `count` stars.
pub simd fn Motions.correct(
  edit self,
  count: Size,
  pulls: Pulls,
  now: Instant,
  galaxy: Galaxy,
) -> Sizes {
  require count <= lanes
  claim identical(@mass, old @mass)
  claim every k in 0..count { identical(@tick[k], now.tick) }
  claim every k in count..lanes { identical(@lane(k), (old self).lane(k)) }

  guess = @predict(now)
  var position = copy guess.position, velocity = copy guess.velocity
  var acceleration = Rows {}, jerk = Rows {}, dts = [0.0; lanes]
  for k in 0..lanes { dts[k] = (now.tick - @tick[k]) * now.tick_length }

  for _ in 0..=(if galaxy.spin == 0.0 { 0 } else { coriolis_rounds }) {
    for k in 0..lanes {
      (half, sixth) = (dts[k] * 0.5, dts[k] * (1.0 / 6.0))
      start = @get(k)
      a = galaxy.pull(position.get(k), velocity.get(k), pulls.acceleration.get(k))
      j = galaxy.pull(velocity.get(k), a, pulls.jerk.get(k))
      v = scale_plus(
        scale_plus(start.jerk - j, sixth, start.acceleration + a),
        half,
        start.velocity,
      )
      drift = scale_plus(start.acceleration - a, sixth, start.velocity + v)
      position.set(k, scale_plus(drift, half, start.position))
      velocity.set(k, v)
      acceleration.set(k, a)
      jerk.set(k, j)
    }
  }

  // The snap and the crackle are those of the cubic through both ends' accelerations and jerks.
  var fourth = Rows {}, fifth = Rows {}, sizes = Sizes {}
  for k in 0..lanes {
    (dt, rate) = (dts[k], 1.0 / dts[k])
    (start, a, j) = (@get(k), acceleration.get(k), jerk.get(k))
    bend = scale_plus(start.acceleration - a, 2.0 * rate, start.jerk + j)
    snap = scale_plus(bend, 3.0, j - start.jerk).scale(rate)
    crackle = bend.scale(6.0 * rate * rate)
    fourth.set(k, snap.scale(1.0 / 24.0))
    fifth.set(k, crackle.scale(1.0 / 120.0))
    sizes.acceleration[k] = squared(a)
    sizes.jerk[k] = squared(j.scale(dt))
    sizes.snap[k] = squared(snap.scale(dt * dt))
    sizes.crackle[k] = squared(crackle.scale(dt * dt * dt))
  }

  for k in 0..lanes {
    pulled = (sizes.acceleration[k] + sizes.jerk[k]) + (sizes.snap[k] + sizes.crackle[k])
    sizes.reach_squared[k] = reach_squared(position.get(k), velocity.get(k), pulled, dts[k])
  }

  rows.copy_first(count, [now.tick; lanes], edit @tick)
  @position.copy_first(count, position)
  @velocity.copy_first(count, velocity)
  @second.copy_first(count, acceleration.scale(0.5))
  @third.copy_first(count, jerk.scale(1.0 / 6.0))
  @fourth.copy_first(count, fourth)
  @fifth.copy_first(count, fifth)
  sizes
}

// A bound on a star's predicted distance from the origin, squared, for a time of twice `dt`.
// `pulled` is the total of its Sizes. The square of a sum of six terms is at most six times the sum
// of their squares.
inline fn reach_squared(position: Vector, velocity: Vector, pulled: F64, dt: F64) -> F64 {
  6.0 * dot_plus(
    position,
    position,
    4.0 * (dt * dt) * dot_plus(velocity, velocity, pulled * (dt * dt)),
  )
}

inline fn squared(vector: Vector) -> F64 { dot(vector, vector) }

// How long a star's next step should be, as a multiple of the last, by Aarseth's criterion. It's 0
// if the last step showed no change to go by.
pub inline fn Sizes.step_ratio(self, lane: Size, accuracy: F64) -> F64 {
  roughness = @jerk[lane].sqrt() * @crackle[lane].sqrt() + @snap[lane]
  if roughness == 0.0 { return 0.0 }

  smoothness = @acceleration[lane].sqrt() * @snap[lane].sqrt() + @jerk[lane]
  (accuracy * smoothness / roughness).sqrt()
}

// Whether a star's last derivatives might only be rounding error, which no step is short enough to
// follow. Over a step of a smooth pull, the snap is smaller than the acceleration, and the crackle
// smaller still. An error at either end makes the crackle about twice the snap. So does the ripple
// from a distant binary, but that's usually more than rounding could explain.
pub inline fn Sizes.may_be_noise(self, lane: Size, most_noise: fn() -> F64) -> Bool {
  @snap[lane] >= @acceleration[lane]
    or (@crackle[lane] >= @snap[lane] and not (@crackle[lane].sqrt() > most_noise()))
}

// A step that's short enough for a star whatever its derivatives are, since they aren't used. Its
// twins are the stars that share its position and velocity, to within rounding.
pub fn cautious_step(
  blocks: [Block],
  index: Size,
  softening: F64,
  galaxy: Galaxy,
  accuracy: F64,
  skips_twins: Bool = false,
) -> F64 {
  encounter = encounter_time(blocks, index, softening, skips_twins)
  cautious_share(accuracy) * min(encounter, 1.0 / galaxy.spin)
}

// How much of the time to an encounter a cautious step takes, and so about how much of the gap
// between the two stars it covers.
fn cautious_share(accuracy: F64) -> F64 { 0.1 * accuracy.sqrt() }

// Whether a star is so near another that a cautious step would only move it by its position's last
// few digits, so that the two could never meet or part. `pull` is that of the other stars, whose
// potential / acceleration is never less than the distance to the nearest.
pub fn is_stuck(position: Vector, pull: Pull, accuracy: F64) -> Bool {
  gap = pull.potential.abs() / pull.acceleration.length()
  cautious_share(accuracy) * gap < 4.0 * F64.epsilon() * position.length()
}

// The shortest time in which another star could fly past this one or fall onto it.
simd fn encounter_time(blocks: [Block], index: Size, softening: F64, skips_twins: Bool) -> F64 {
  star = blocks[index / lanes].spread(index % lanes)
  rounding = (4.0 * F64.epsilon()).powi(2)
  twin_apart = rounding * star.position.get(0).length_squared()
  twin_speed = rounding * star.velocity.get(0).length_squared()
  var fastest = [0.0; lanes], own_lane = F64(index)
  for other in blocks {
    for k in 0..lanes {
      apart = (other.position.get(k) - star.position.get(k)).length_squared()
      speed = (other.velocity.get(k) - star.velocity.get(k)).length_squared()
      inverse_square = 1.0 / (apart + softening * softening)
      fall = (star.mass[k] + other.mass[k]) * inverse_square.sqrt()
      rate = (speed + fall) * inverse_square
      is_other = (other.mass[k] > 0.0) & (rows.lane_numbers[k] != own_lane)
      is_skipped = skips_twins & (apart <= twin_apart) & (speed <= twin_speed)
      fastest[k] = max(fastest[k], if is_other & (not is_skipped) { rate } else { 0.0 })
    }

    own_lane -= F64(lanes)
  }

  var overall = 0.0
  for rate in fastest { overall = max(overall, rate) }
  1.0 / overall.sqrt()
}
