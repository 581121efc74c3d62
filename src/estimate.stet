// The sums of gravity.stet, made faster. Their square roots and divisions set the pace, so
// here those are done in F32, and refined by one step of Newton's method. Each pair's terms are
// then right to about 1e-13.
import ./gravity { Block, Pull, Pulls, Softening }
import ./rows { Row, Rows, dot, dot_plus, lane_numbers, lanes, scale_plus }

// Every star has to be this near the origin, and the softening this short, or a squared distance
// could overflow an F32 unnoticed. One that's too small gives a potential that isn't finite.
pub const max_reach = 1e18

// Far more than the error in a star's acceleration, whose terms' sizes add up to no more than
// potential² / least_mass. Where pulls cancel so well that a step has to follow changes this
// small, it would shrink to follow the errors.
pub inline fn noise(potential: F64, least_mass: F64) -> F64 {
  potential * (1e-11 / least_mass) * potential
}

// A root is √3 / distance, which saves multiplying by the 3 in the jerk. Newton's step turns a
// guess of √(seed_scale / square) into that, since seed_scale is the cube root of 3/4.
const seed_scale = 0.9085602964160698
const root_scale = 1.7320508075688772

// A pair of stars in each lane, as far as the guess at their root. That takes a long time to
// arrive, so each loop starts the next Gap before it finishes with the last.
data Gap { offset: Rows, square: Row, guess: [F32; lanes] }

inline fn Gap.new(
  targets: Block,
  sources: Block,
  softening_squared: F64,
  scale: F64 = seed_scale,
) -> Gap {
  var offset = Rows {}, square = [0.0; lanes], guess = [F32(0); lanes]
  for k in 0..lanes {
    apart = targets.position.get(k) - sources.position.get(k)
    offset.set(k, apart)
    square[k] = dot_plus(apart, apart, softening_squared)
    guess[k] = (F32(scale) / F32(square[k])).sqrt()
  }

  Gap { offset, square, guess }
}

inline fn Gap.skip(edit self, lane: Size) {
  for k in 0..lanes {
    @guess[k] = if F32(lane_numbers[k]) == F32(lane) { 0.0 } else { @guess[k] }
  }
}

inline fn Gap.root(self, lane: Size) -> F64 {
  guess = F64(@guess[lane])
  guess * (-(@square[lane] * guess)).mul_add(guess, 3.0 * seed_scale)
}

// Pulls that are still reversed, and too large by the powers of `root_scale` in them.
pub type Sums { raw: Pulls }

pub inline fn Sums.new() -> Sums { Sums { raw: Pulls {} } }

pub inline fn Sums.plus(self, other: Sums) -> Sums { Sums { raw: @raw.plus(other.raw) } }

const potential_scale = -1.0 / root_scale
const force_scale = potential_scale / 3.0

pub inline fn Sums.pulls(self) -> Pulls {
  var potential = [0.0; lanes]
  for k in 0..lanes { potential[k] = @raw.potential[k] * potential_scale }
  Pulls {
    acceleration: @raw.acceleration.scale(force_scale),
    jerk: @raw.jerk.scale(force_scale),
    potential,
  }
}

// What both stars of a pair need. `swing` is to the jerk as `offset` is to the acceleration.
data Pairs { offset: Rows, swing: Rows, root: Row, cube: Row }

inline fn Gap.finish(self, targets: Block, sources: Block) -> Pairs {
  var swing = Rows {}, root = [0.0; lanes], cube = [0.0; lanes]
  for k in 0..lanes {
    drift = targets.velocity.get(k) - sources.velocity.get(k)
    root[k] = @root(k)
    square = root[k] * root[k]
    cube[k] = root[k] * square
    swing.set(k, scale_plus(@offset.get(k), -(dot(@offset.get(k), drift) * square), drift))
  }

  Pairs { offset: @offset, swing, root, cube }
}

// Adds the pulls on the pairs' targets, or else on their sources. `mass` is the other side's.
inline fn Sums.add(edit self, pairs: Pairs, mass: Row, is_target: Bool = true) {
  var raw = copy @raw
  for k in 0..lanes {
    strength = mass[k] * pairs.cube[k]
    signed = if is_target { strength } else { -strength }
    raw.potential[k] = mass[k].mul_add(pairs.root[k], raw.potential[k])
    raw.acceleration.set(k, scale_plus(pairs.offset.get(k), signed, raw.acceleration.get(k)))
    raw.jerk.set(k, scale_plus(pairs.swing.get(k), signed, raw.jerk.get(k)))
  }

  @raw = raw
}

// As gravity.pull_from.
pub inline fn pull_from(
  targets: Block,
  lane: Size,
  blocks: [Block],
  home: Size,
  softening: Softening,
) -> Pull {
  target = targets.spread(lane)
  var sums = Sums(), gap = Gap(target, blocks[0], softening * softening)
  if home == 0 { gap.skip(lane) }
  for at in 1..blocks.size {
    next = Gap(target, blocks[at], softening * softening)
    sums.add(gap.finish(target, blocks[at - 1]), blocks[at - 1].mass)
    gap = copy next
    if at == home { gap.skip(lane) }
  }

  last = blocks[blocks.size - 1]
  sums.add(gap.finish(target, last), last.mass)
  (acceleration, jerk, potential) =
    rows.totals(sums.raw.acceleration, sums.raw.jerk, sums.raw.potential)

  Pull {
    acceleration: acceleration.scale(force_scale),
    jerk: jerk.scale(force_scale),
    potential: potential * potential_scale,
  }
}

// Adds the pulls of other blocks on `targets`.
pub simd fn Sums.add_blocks(edit self, targets: Block, blocks: [Block], softening: Softening) {
  if blocks.is_empty() { return }

  squared = softening * softening
  var sums = Sums(), gaps = two_gaps(targets, blocks[0], 0, squared)
  for at, block in blocks {
    following = blocks[min(at + 1, blocks.size - 1)]
    sums.add_two(replace(edit gaps, two_gaps(targets, block, 2, squared)), targets, block, 0)
    sums.add_two(replace(edit gaps, two_gaps(targets, block, 4, squared)), targets, block, 2)
    sums.add_two(replace(edit gaps, two_gaps(targets, block, 6, squared)), targets, block, 4)
    sums.add_two(replace(edit gaps, two_gaps(targets, following, 0, squared)), targets, block, 6)
  }

  self = @plus(sums)
}

// These two are for the stars in a block's `lane` and the one after it.
inline fn two_gaps(targets: Block, block: Block, lane: Size, softening_squared: F64) -> (Gap, Gap) {
  (
    Gap(targets, block.spread(lane), softening_squared),
    Gap(targets, block.spread(lane + 1), softening_squared),
  )
}

inline fn Sums.add_two(edit self, gaps: (Gap, Gap), targets: Block, block: Block, lane: Size) {
  @add(gaps.0.finish(targets, block.spread(lane)), [block.mass[lane]; lanes])
  @add(gaps.1.finish(targets, block.spread(lane + 1)), [block.mass[lane + 1]; lanes])
}

// Adds the pulls of `targets` on each other.
pub simd fn Sums.add_own_block(edit self, targets: Block, softening: Softening) {
  for lane in 0..lanes {
    source = targets.spread(lane)
    var gap = Gap(targets, source, softening * softening)
    gap.skip(lane)
    @add(gap.finish(targets, source), source.mass)
  }
}

// Returns the pulls of other blocks on `one`, and adds its pull on each of them to their `sums`.
pub simd fn between(one: Block, blocks: [Block], edit sums: [Sums], softening: Softening) -> Sums {
  require sums.size == blocks.size

  if blocks.is_empty() { return Sums() }

  var on_lane = [Sums(); lanes], gap = Gap(blocks[0], one.spread(0), softening * softening)
  for at, block in blocks {
    var on_block = copy sums[at]
    for lane in 0..lanes {
      ahead = if lane == lanes - 1 { min(at + 1, blocks.size - 1) } else { at }
      next = Gap(blocks[ahead], one.spread((lane + 1) % lanes), softening * softening)
      source = one.spread(lane)
      pairs = gap.finish(block, source)
      on_block.add(pairs, source.mass)
      on_lane[lane].add(pairs, block.mass, is_target: false)
      gap = next
    }

    sums[at] = on_block
  }

  Sums {
    raw: Pulls {
      acceleration: Rows.total_of_each(k => on_lane[k].raw.acceleration),
      jerk: Rows.total_of_each(k => on_lane[k].raw.jerk),
      potential: rows.total_of_each(k => on_lane[k].raw.potential),
    },
  }
}

// A star's potential alone. The energy error is measured by this, so each root is refined to second
// order, which leaves it as good as an exact one.
pub simd fn potential(blocks: [Block], index: Size, softening: Softening) -> F64 {
  target = blocks[index / lanes].spread(index % lanes)
  var sum = [0.0; lanes]
  for at, block in blocks {
    var gap = Gap(target, block, softening * softening, scale: 1.0)
    if at == index / lanes { gap.skip(index % lanes) }
    for k in 0..lanes {
      guess = F64(gap.guess[k])
      miss = (-gap.square[k]).mul_add(guess * guess, 1.0)
      sum[k] -= block.mass[k] * (guess * miss).mul_add(miss.mul_add(0.375, 0.5), guess)
    }
  }

  rows.row_total(sum)
}
