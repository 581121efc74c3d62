// The sums of gravity.stet, at twice their speed. Their square roots and divisions set the pace,
// so here those are done in F32, and refined by one step of Newton's method. Each pair's terms are
// then right to about 1e-13.
import ./gravity { Block, Pull, Softening }
import ./rows { Row, Rows, dot, dot_plus, lane_numbers, lanes, scale_plus }
import ./stars { Vector }

// Every star has to be this near the origin, and the softening this short, or a squared distance
// could overflow an F32 unnoticed. One that's too small is noticed, and summed again exactly.
pub const max_reach = 1e18

// Far more than the error in a star's acceleration, whose terms' sizes add up to no more than
// potential² / least_mass. Where pulls cancel so well that a step has to follow changes this small,
// it would shrink to follow the errors.
pub inline fn noise(potential: F64, least_mass: F64) -> F64 {
  potential * (1e-11 / least_mass) * potential
}

// A root is √3 / distance, which saves multiplying by the 3 in the jerk. Newton's step turns a
// guess of √(seed_scale / square) into that, since seed_scale is the cube root of 3/4.
const seed_scale = 0.9085602964160698
const root_scale = 1.7320508075688772

// The pairs between a star and a block, as far as the guess at their roots.
data Gap { offset: Rows, square: Row, guess: [F32; lanes] }

inline fn Gap.new(position: Vector, block: Block, softening_squared: F64) -> Gap {
  var offset = Rows {}, square = [0.0; lanes], guess = [F32(0); lanes]
  for k in 0..lanes {
    apart = position - block.position.get(k)
    offset.set(k, apart)
    square[k] = dot_plus(apart, apart, softening_squared)
    guess[k] = (F32(seed_scale) / F32(square[k])).sqrt()
  }

  Gap { offset, square, guess }
}

inline fn Gap.skip(edit self, lane: Size) {
  for k in 0..lanes {
    @guess[k] = if F32(lane_numbers[k]) == F32(lane) { 0.0 } else { @guess[k] }
  }
}

inline fn Gap.root(self, lane: Size) -> F64 {
  guess = F64(@guess[lane])
  guess * (-(@square[lane] * guess)).mul_add(guess, 3.0 * seed_scale)
}

// Pulls that are still reversed, and too large by the powers of `root_scale` in them.
data Sums { acceleration: Rows = Rows {}, jerk: Rows = Rows {}, potential: Row = [0.0; lanes] }

const potential_scale = -1.0 / root_scale
const force_scale = potential_scale / 3.0

inline fn Sums.add(edit self, gap: Gap, velocity: Vector, block: Block) {
  for k in 0..lanes {
    offset = gap.offset.get(k)
    drift = velocity - block.velocity.get(k)
    root = gap.root(k)
    depth = block.mass[k] * root
    strength = depth * (root * root)
    swing = scale_plus(offset, -(dot(offset, drift) * (root * root)), drift)
    @potential[k] += depth
    @acceleration.set(k, scale_plus(offset, strength, @acceleration.get(k)))
    @jerk.set(k, scale_plus(swing, strength, @jerk.get(k)))
  }
}

// A guess takes a long time to arrive, so each is started a block before it's needed.
pub simd fn pull_on(blocks: [Block], index: Size, softening: Softening) -> Pull {
  (home, lane) = (index / lanes, index % lanes)
  position = blocks[home].position.get(lane)
  velocity = blocks[home].velocity.get(lane)
  var sums = Sums {}, gap = Gap(position, blocks[0], softening * softening)
  if home == 0 { gap.skip(lane) }
  for at in 1..blocks.size {
    next = Gap(position, blocks[at], softening * softening)
    sums.add(gap, velocity, blocks[at - 1])
    gap = copy next
    if at == home { gap.skip(lane) }
  }

  sums.add(gap, velocity, blocks[blocks.size - 1])
  (acceleration, jerk, potential) = rows.totals(sums.acceleration, sums.jerk, sums.potential)
  if not potential.is_finite() { return gravity.pull_on(blocks, index, softening) }

  Pull {
    acceleration: acceleration.scale(force_scale),
    jerk: jerk.scale(force_scale),
    potential: potential * potential_scale,
  }
}
