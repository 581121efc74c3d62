// Carries a cluster from one snapshot to the next, each star on its own step.
import parallel
import ./estimate
import ./forces { Forces, Job }
import ./galaxy { Galaxy }
import ./gravity { Pulls, Softening }
import ./hermite { Instant, Lane, Motion, Motions, Sizes }
import ./lineup { lane_at }
import ./rows { lanes }
import ./schedule { Level, Schedule, Tick, Turn, ticks_per_snapshot }
import ./stars { Positive, Star, Vector }

pub data Physics { softening: Softening = 0.0, galaxy: Galaxy = Galaxy {} }

// Why the stars can't be followed any further. Each case holds a star's index.
pub type Breakdown =
  | not_finite(Size)      // its motion isn't finite, or its step's square isn't
  | out_of_range(Size)    // its softened distance from another couldn't be squared
  | stuck(Size)           // it's too near another for a step to change its position
  | step_too_short(Size)  // it needs less than a tick

Breakdown is Shown {
  fn text(self) -> LogLine {
    match self {
      :not_finite(star) | :out_of_range(star) | :stuck(star) =>
        "star {stars.id(star)} is on top of another, or its numbers are too large to work with"
      :step_too_short(star) =>
        "star {stars.id(star)} needs a step of less than one tick, as in a collision"
    }
  }
}

pub type Evolution {
  pub readonly stars: List<Star>,  // as they were at the last snapshot
  pub readonly steps: Int = 0,     // how many steps the stars have taken between them
  physics: Physics,
  accuracy: F64,
  tick_length: F64,
  least_mass: F64,
  schedule: Schedule,
  motions: List<Motions>,  // in the queue's order, so the due stars are side by side
  places: List<Size>,      // where each star is in that order
  forces: Forces,
  wanted: List<Level> = [],  // by the due stars
}

// Each star has a place of its own, which is its place in the queue, and pulls from there with its
// own mass. The spare lanes after the last star have none.
spec fn Evolution.has_every_star(self) -> Bool {
  @places.size == @stars.size
    and @schedule.queue.size == @stars.size
    and @stars.size <= @motions.size * lanes
    and lineup.is_permutation_of_places(@places)
    and (every place, turn in @schedule.queue {
      turn.star < @places.size and @places[turn.star] == place
    })
    and (every index, star in @stars {
      identical(lane_at(@motions, @places[index]).mass, star.mass)
    })
    and every spare in @stars.size..@motions.size * lanes {
      identical(lane_at(@motions, spare).mass, 0.0)
    }
}

// Each star's own clock is at the start of the step that the schedule has it in.
spec fn Evolution.is_on_time(self) -> Bool {
  every place, turn in @schedule.queue {
    identical(lane_at(@motions, place).tick, F64(schedule.step_start(@schedule.now, turn.level)))
  }
}

spec fn Evolution.has_every_clock_at(self, tick: Tick) -> Bool {
  every place in 0..@stars.size { identical(lane_at(@motions, place).tick, F64(tick)) }
}

// `stars` is just what the integrator holds, with every star at the same tick.
pub spec fn Evolution.is_at_snapshot(self) -> Bool {
  @has_every_star()
    and @schedule.now == 0
    and @has_every_clock_at(0)
    and every index, star in @stars {
      holds(lane_at(@motions, @places[index]), star) and star.is_in_range(@physics.softening)
    }
}

spec fn holds(lane: Lane, star: Star) -> Bool {
  identical(lane.mass, star.mass)
    and identical(lane.terms[0], star.position)
    and identical(lane.terms[1], star.velocity)
}

// `interval` is the time between snapshots, and `accuracy` is the η of Aarseth's criterion.
pub fn Evolution.new(
  take initial: List<Star>,
  physics: Physics,
  interval: Positive,
  accuracy: Positive,
) -> Evolution {
  require initial.size > 0
  claim if succeeds {
    identical(result.stars, old initial) and result.is_at_snapshot()
  }

  check_range(initial, physics.softening)
  tick_length = interval / F64(ticks_per_snapshot)
  blocks = gravity.pack(initial)
  var motions = blocks.map(block => Motions(block)), starts = List.filled(initial.size, Start {})
  parallel.each_index(blocks.size, block => {
    for lane, edit start in starts.chunk_up_to(block, lanes) {
      index = block * lanes + lane
      pull = gravity.pull_on(blocks, index, physics.softening)
      motion = Motion(initial[index], pull, physics.galaxy)
      if not motion.is_finite() { fail Breakdown.not_finite(index) }

      // The usual acceleration / jerk would be infinite for stars that start at rest.
      first_step = hermite.cautious_step(blocks, index, physics.softening, physics.galaxy, accuracy)
      level =
        schedule.level_within(first_step / tick_length) else fail Breakdown.step_too_short(index)
      start = Start { level, reach: motion.reach_squared(min(first_step, interval)).sqrt() }
      motions[block].set_derivatives(lane, motion)
    }
  })

  prove every index, star in initial {
    identical(lane_at(motions, index).tick, 0.0) and holds(lane_at(motions, index), star)
  }

  var evolution = Evolution {
    physics,
    accuracy,
    tick_length,
    least_mass: initial.min_by(star => star.mass)?.mass else panic("there are stars"),
    schedule: Schedule(starts.map(start => start.level)),
    places: List.filled_by(initial.size, index => index),
    forces: Forces(motions.size),
    motions,
    stars: initial,
  }

  proof schedule.queue_has_each_star_once(evolution.schedule)
  lineup.follow_queue(
    evolution.schedule.queue,
    starts.size,
    edit evolution.motions,
    edit evolution.places,
  )
  if not starts.all(start => max(start.reach, physics.softening) <= estimate.max_reach) {
    evolution.forces.stop_estimating()
  }

  evolution
}

fn check_range(cluster: [Star], softening: Softening) {
  claim succeeds == every star in cluster { star.is_in_range(softening) }

  for index, star in cluster {
    if not star.is_in_range(softening) { fail Breakdown.out_of_range(index) }
  }
}

// A star's first step, and how far from the origin that could take it.
data Start { level: Level = 0, reach: F64 = 0.0 }

// After a failure, `stars` still holds the last snapshot, and the evolution can't go on.
pub fn Evolution.advance_to_snapshot(edit self) {
  proved require @is_at_snapshot()
  claim if succeeds { @is_at_snapshot() } else { identical(@stars, old @stars) }

  // It never returns without stepping, and its last step is every star's.
  claim if succeeds { @steps >= old @steps + @stars.size }

  // No star vanishes, or changes its mass.
  claim @stars.size == old @stars.size
  claim every index, star in @stars { identical(star.mass, (old @stars)[index].mass) }

  loop {
    // What holds between any two steps.
    invariant @has_every_star() and @is_on_time()

    @step_due_stars()
    if @schedule.now == 0 { break }
  }

  @take_snapshot()
}

// Copies the stars out of their lanes, and starts their clocks again.
fn Evolution.take_snapshot(edit self) {
  proved require @has_every_star()
    and @schedule.now == 0
    and @has_every_clock_at(ticks_per_snapshot)
  claim if succeeds { @is_at_snapshot() } else { identical(@stars, old @stars) }
  claim @stars.size == old @stars.size and @motions.size == old @motions.size
  claim every place in 0..@motions.size * lanes {
    identical(lane_at(@motions, place).mass, lane_at(old @motions, place).mass)
      and identical(lane_at(@motions, place).terms, lane_at(old @motions, place).terms)
  }

  arrived = List.filled_by(@stars.size, index => @star_now(index))
  check_range(arrived, @physics.softening)
  @stars = arrived
  for place in 0..@stars.size {
    invariant every at in 0..@motions.size * lanes {
      identical(lane_at(@motions, at).mass, lane_at(old @motions, at).mass)
        and identical(lane_at(@motions, at).terms, lane_at(old @motions, at).terms)
        and (at >= place or identical(lane_at(@motions, at).tick, 0.0))
    }

    edit tick = @motions[place / lanes].tick[place % lanes]
    if tick != F64(ticks_per_snapshot) { panic("a star missed the snapshot") }
    tick = 0.0
  }
}

// A star as it was at the end of its last step.
fn Evolution.star_now(self, index: Size) -> Star {
  motion = @motions[@places[index] / lanes].get(@places[index] % lanes)
  Star { mass: @stars[index].mass, position: motion.position, velocity: motion.velocity }
}

// All the pulls are summed before any star is corrected, so the order of the stars doesn't matter.
fn Evolution.step_due_stars(edit self) {
  proved require @has_every_star() and @is_on_time()
  claim if succeeds {
    @has_every_star() and @steps == old @steps + (old @schedule).due_count()
  }

  claim if succeeds and @schedule.now == 0 { (old @schedule).due_count() == @stars.size }

  // Time moves on, and all stars reach the snapshot together.
  claim if succeeds {
    if @schedule.now == 0 {
      @has_every_clock_at(ticks_per_snapshot)
    } else {
      @schedule.now > old @schedule.now and @is_on_time()
    }
  }

  // A star that isn't due keeps its motion.
  claim if succeeds {
    every index, place in old @places {
      if place >= (old @schedule).due_count() {
        identical(lane_at(@motions, @places[index]), lane_at(old @motions, place))
      }
    }
  }

  now = Instant { tick: F64(@schedule.next_tick()), tick_length: @tick_length }
  due = @schedule.due_count()
  @forces.sum(@motions, Job { due, now, softening: @physics.softening })

  @wanted.clear()
  for block in 0..due.ceil_div(lanes) {
    invariant every place in 0..@motions.size * lanes {
      if place < min(block * lanes, due) {
        identical(lane_at(@motions, place).tick, now.tick)
          and identical(lane_at(@motions, place).mass, lane_at(old @motions, place).mass)
      } else {
        identical(lane_at(@motions, place), lane_at(old @motions, place))
      }
    }

    @correct_block(block, min(due - block * lanes, lanes), now)
  }

  @steps += due

  // allow(slow-guard): checking `wanted` looks at just the due stars, which each had a whole sum.
  @schedule.advance(@wanted)
  proof schedule.queue_has_each_star_once(@schedule)

  // The due stars were only shuffled among themselves, so each is still one that was just stepped.
  prove every turn in @schedule.queue[..due] { @places[turn.star] < due }
  lineup.follow_queue(@schedule.queue, due, edit @motions, edit @places)

  // So the front's clocks are all at this tick, and the rest haven't moved.
  prove every place in 0..@stars.size {
    identical(
      lane_at(@motions, place).tick,
      if place < due { now.tick } else { lane_at(old @motions, place).tick },
    )
  }
}

// Ends the steps of a block's first `count` stars, and notes how long a step each wants next.
fn Evolution.correct_block(edit self, block: Size, count: Size, now: Instant) {
  require count <= lanes

  // No star is stepped early or late: each has had exactly one whole step since its last.
  proved require block * lanes + count <= @schedule.queue.size and block < @motions.size
  proved require identical(now.tick, F64(@schedule.next_tick()))
  proved require every place in block * lanes..block * lanes + count {
    identical(
      lane_at(@motions, place).tick,
      F64(@schedule.next_tick() - (1 << @schedule.queue[place].level)),
    )
  }

  claim @motions.size == old @motions.size
  claim every place in 0..@motions.size * lanes {
    if block * lanes <= place < block * lanes + count {
      identical(lane_at(@motions, place).tick, now.tick)
        and identical(lane_at(@motions, place).mass, lane_at(old @motions, place).mass)
    } else {
      identical(lane_at(@motions, place), lane_at(old @motions, place))
    }
  }

  turns = @schedule.queue[block * lanes..][..count]
  check_clocks(@motions[block], turns, now)
  pulls = @forces.on_block(block)
  sizes = @motions[block].correct(count, pulls, now, @physics.galaxy)

  // A star that's fit for estimates is finite, so only the rest need checking.
  var needs_exact_roots = false
  for lane, turn in turns {
    if not @can_estimate(lane, pulls, sizes) {
      check_finite(@motions[block].get(lane), turn, now)
      needs_exact_roots = true
    }
  }

  // A cautious step looks at the other stars, so this waits until they're known to be finite.
  for lane, turn in turns {
    @wanted.push(@next_level(block, lane, turn, pulls, sizes, now))
  }

  if needs_exact_roots { @forces.stop_estimating() }
}

inline fn check_clocks(motions: Motions, turns: [Turn], now: Instant) {
  for lane, turn in turns {
    if motions.tick[lane] + F64(1 << turn.level) != now.tick {
      panic("a star was stepped out of turn")
    }
  }
}

// Whether estimated roots are still good enough for a star that has just been corrected. One that
// isn't finite has no finite reach, and nor has a step whose square overflows.
inline fn Evolution.can_estimate(self, lane: Size, pulls: Pulls, sizes: Sizes) -> Bool {
  is_in_reach = sizes.reach_squared[lane] <= estimate.max_reach * estimate.max_reach
  noise = estimate.noise(pulls.potential[lane], @least_mass)
  is_in_reach and noise <= @accuracy * sizes.acceleration[lane].sqrt()
}

inline fn check_finite(motion: Motion, turn: Turn, now: Instant) {
  dt = F64(1 << turn.level) * now.tick_length
  if not (motion.is_finite() and (dt * dt).is_finite()) { fail Breakdown.not_finite(turn.star) }
}

// The step that a star wants next. It's Aarseth's, but no shorter than a cautious one if that may
// only be following rounding error.
inline fn Evolution.next_level(
  self,
  block: Size,
  lane: Size,
  turn: Turn,
  pulls: Pulls,
  sizes: Sizes,
  now: Instant,
) -> Level {
  ratio = sizes.step_ratio(lane, @accuracy)
  var ticks = F64(1 << turn.level) * ratio

  // A step never more than doubles, so one that will needs no second opinion.
  position = @motions[block].position.get(lane)
  if ratio < 2.0 and sizes.may_be_noise(lane, () => @most_noise(position, pulls.potential[lane])) {
    if hermite.is_stuck(position, pulls.get(lane), @accuracy) { fail Breakdown.stuck(turn.star) }
    ticks = max(ticks, @cautious_ticks(block * lanes + lane, now))
  }

  schedule.level_within(ticks) else fail Breakdown.step_too_short(turn.star)
}

// Far more than the error in a star's acceleration, from the sum and from the positions' last
// digits. `slope` is about the most that it could change for each unit of distance.
fn Evolution.most_noise(self, position: Vector, potential: F64) -> F64 {
  slope = potential.abs() * (potential / @least_mass).powi(2) + 3.0 * @physics.galaxy.spin.powi(2)
  estimate.noise(potential, @least_mass) + 1e-13 * position.length() * slope
}

// Twins that are still together after a step are moving as one, so neither is about to hit the
// other.
fn Evolution.cautious_ticks(self, place: Size, now: Instant) -> F64 {
  blocks = @motions.map(motions => motions.predict(now))
  hermite.cautious_step(
    blocks,
    place,
    @physics.softening,
    @physics.galaxy,
    @accuracy,
    skips_twins: true,
  ) / now.tick_length
}
