// The pull of all the stars on one of them, summed eight stars at a time.
import ./rows { Row, Rows, dot_plus, lane_numbers, lanes, row_total, scale_plus }
import ./stars { Star, Vector }

// The softening length: two stars that are r apart attract as if they were sqrt(r² + s²) apart.
pub type Softening = F64 where it >= 0.0 and it.is_finite(), "has to be finite and at least 0"

// Star i is in lane i % lanes of block i / lanes. A lane with no star in it has no mass.
pub data Block { mass: Row = [0.0; lanes], position: Rows = Rows {}, velocity: Rows = Rows {} }

// One lane's star, in every lane.
pub inline fn Block.spread(self, lane: Size) -> Block {
  Block {
    mass: [@mass[lane]; lanes],
    position: @position.spread(lane),
    velocity: @velocity.spread(lane),
  }
}

pub fn pack(cluster: [Star]) -> List<Block> {
  claim result.size == cluster.size.ceil_div(lanes)
  claim every index, star in cluster {
    identical(result[index / lanes].mass[index % lanes], star.mass)
      and identical(result[index / lanes].position.get(index % lanes), star.position)
      and identical(result[index / lanes].velocity.get(index % lanes), star.velocity)
  }

  claim every spare in cluster.size..result.size * lanes {
    identical(result[spare / lanes].mass[spare % lanes], 0.0)
  }

  var blocks = List.filled(cluster.size.ceil_div(lanes), Block {})
  for index, star in cluster {
    edit block = blocks[index / lanes]
    block.mass[index % lanes] = star.mass
    block.position.set(index % lanes, star.position)
    block.velocity.set(index % lanes, star.velocity)
  }

  blocks
}

// The jerk is the acceleration's rate of change. The potential is for each unit of mass.
pub data Pull { acceleration: Vector, jerk: Vector, potential: F64 }

// The pulls on one block's stars.
pub data Pulls { acceleration: Rows = Rows {}, jerk: Rows = Rows {}, potential: Row = [0.0; lanes] }

pub inline fn Pulls.get(self, lane: Size) -> Pull {
  Pull { acceleration: @acceleration.get(lane), jerk: @jerk.get(lane), potential: @potential[lane] }
}

pub inline fn Pulls.set(edit self, lane: Size, pull: Pull) {
  @acceleration.set(lane, pull.acceleration)
  @jerk.set(lane, pull.jerk)
  @potential[lane] = pull.potential
}

pub inline fn Pulls.plus(self, other: Pulls) -> Pulls {
  Pulls {
    acceleration: @acceleration.plus(other.acceleration),
    jerk: @jerk.plus(other.jerk),
    potential: rows.added(@potential, other.potential),
  }
}

pub fn pull_on(blocks: [Block], index: Size, softening: Softening) -> Pull {
  pull_from(blocks[index / lanes], index % lanes, blocks, index / lanes, softening)
}

// The pull of `blocks` on one of `targets`. `home` is where that block is among them, or else is
// past their end.
pub simd fn pull_from(
  targets: Block,
  lane: Size,
  blocks: [Block],
  home: Size,
  softening: Softening,
) -> Pull {
  (position, velocity) = (targets.position.get(lane), targets.velocity.get(lane))
  softening_squared = softening * softening
  var acceleration = Rows {}, jerk = Rows {}, potential = [0.0; lanes]
  var own_lane = F64(home * lanes + lane)  // This counts down, to a lane's number at home.

  for block in blocks {
    for k in 0..lanes {
      offset = block.position.get(k) - position
      drift = block.velocity.get(k) - velocity
      square = dot_plus(offset, offset, softening_squared)

      // The square root and the division set the pace, so skipping a lane costs nothing.
      is_other = (block.mass[k] > 0.0) & (lane_numbers[k] != own_lane)
      reciprocal = 1.0 / square.sqrt()
      inverse = if is_other { reciprocal } else { 0.0 }

      depth = block.mass[k] * inverse
      strength = depth * (inverse * inverse)
      approach = -3.0 * dot_plus(offset, drift, 0.0) * (inverse * inverse)
      potential[k] -= depth
      acceleration.set(k, scale_plus(offset, strength, acceleration.get(k)))
      jerk.set(k, scale_plus(scale_plus(offset, approach, drift), strength, jerk.get(k)))
    }

    own_lane -= F64(lanes)
  }

  Pull { acceleration: acceleration.total(), jerk: jerk.total(), potential: row_total(potential) }
}
