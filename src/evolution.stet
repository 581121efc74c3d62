// Carries a cluster from one snapshot to the next, each star on its own step.
import parallel
import ./estimate
import ./forces { Forces, Job }
import ./galaxy { Galaxy }
import ./gravity { Softening }
import ./hermite { Instant, Motion, Motions }
import ./rows { lanes }
import ./schedule { Level, Schedule, Turn, ticks_per_snapshot }
import ./stars { Positive, Star, Vector }

pub data Physics { softening: Softening = 0.0, galaxy: Galaxy = Galaxy {} }

// Why the stars can't be followed any further. Each case holds a star's index.
pub type Breakdown = not_finite(Size) | step_too_short(Size)

Breakdown is Shown {
  fn text(self) -> LogLine {
    match self {
      :not_finite(star) =>
        "star {stars.id(star)} is on top of another, or its numbers are too large to work with"
      :step_too_short(star) =>
        "star {stars.id(star)} needs a step of less than one tick, as in a collision"
    }
  }
}

pub type Evolution {
  pub readonly stars: List<Star>,  // as they were at the last snapshot
  pub readonly steps: Int = 0,     // how many steps the stars have taken between them
  physics: Physics,
  accuracy: F64,
  tick_length: F64,
  total_mass: F64,
  least_mass: F64,
  schedule: Schedule,
  motions: List<Motions>,  // in the queue's order, so the due stars are side by side
  places: List<Size>,      // where each star is in that order
  forces: Forces,
  wanted: List<Level> = [],  // by the due stars
}

// `interval` is the time between snapshots, and `accuracy` is the η of Aarseth's criterion.
pub fn Evolution.new(
  take initial: List<Star>,
  physics: Physics,
  interval: Positive,
  accuracy: Positive,
) -> Evolution {
  require initial.size > 0

  tick_length = interval / F64(ticks_per_snapshot)
  blocks = gravity.pack(initial)
  var motions = List.filled(blocks.size, Motions {}), starts = List.filled(initial.size, Start {})
  parallel.each_index(blocks.size, block => {
    motions[block].mass = blocks[block].mass
    for lane, edit start in starts.chunk_up_to(block, lanes) {
      index = block * lanes + lane
      pull = gravity.pull_on(blocks, index, physics.softening)
      motion = Motion(initial[index], pull, physics.galaxy)
      if not (motion.is_finite() and initial[index].is_in_range(physics.softening)) {
        fail Breakdown.not_finite(index)
      }

      encounter = hermite.encounter_time(blocks, index, physics.softening)
      first_step = 0.1 * accuracy.sqrt() * min(encounter, 1.0 / physics.galaxy.spin)
      level =
        schedule.level_within(first_step / tick_length) else fail Breakdown.step_too_short(index)
      start = Start { level, reach: motion.reach_squared(min(first_step, interval)).sqrt() }
      motions[block].set(lane, motion)
    }
  })

  var evolution = Evolution {
    physics,
    accuracy,
    tick_length,
    total_mass: stars.total_mass(initial),
    least_mass: initial.min_by(star => star.mass)?.mass else panic("there are stars"),
    schedule: Schedule(starts.map(start => start.level)),
    places: List.filled_by(initial.size, index => index),
    forces: Forces(motions.size),
    motions,
    stars: initial,
  }

  evolution.follow_queue(starts.size)
  if not starts.all(start => max(start.reach, physics.softening) <= estimate.max_reach) {
    evolution.forces.stop_estimating()
  }

  evolution
}

// A star's first step, and how far from the origin that could take it.
data Start { level: Level = 0, reach: F64 = 0.0 }

// After a failure, `stars` still holds the last snapshot, and the evolution can't go on.
pub fn Evolution.advance_to_snapshot(edit self) {
  // No star vanishes, or changes its mass.
  claim @stars.size == old @stars.size
  claim every index, star in @stars { identical(star.mass, (old @stars)[index].mass) }

  loop {
    @step_due_stars()
    if @schedule.now == 0 { break }
  }

  for index in 0..@stars.size {
    if not @star_now(index).is_in_range(@physics.softening) { fail Breakdown.not_finite(index) }
  }

  for index, place in @places {
    @stars[index] = @star_now(index)
    edit tick = @motions[place / lanes].tick[place % lanes]
    if tick != F64(ticks_per_snapshot) { panic("a star missed the snapshot") }
    tick = 0.0
  }
}

// A star as it was at the end of its last step.
fn Evolution.star_now(self, index: Size) -> Star {
  motion = @motions[@places[index] / lanes].get(@places[index] % lanes)
  Star { mass: @stars[index].mass, position: motion.position, velocity: motion.velocity }
}

// All the pulls are summed before any star is corrected, so the order of the stars doesn't matter.
fn Evolution.step_due_stars(edit self) {
  now = Instant { tick: F64(@schedule.next_tick()), tick_length: @tick_length }
  due = @schedule.due_count()
  @forces.sum(@motions, Job { due, now, softening: @physics.softening })

  @wanted.clear()
  for first in 0..due by lanes { @correct_block(first / lanes, min(due - first, lanes), now) }
  @steps += due

  // allow(slow-guard): checking `wanted` looks at just the due stars, which each had a whole sum.
  @schedule.advance(@wanted)
  @follow_queue(due)
}

// Ends the steps of a block's first `count` stars, and notes how long a step each wants next.
fn Evolution.correct_block(edit self, block: Size, count: Size, now: Instant) {
  require count <= lanes

  edit motions = @motions[block]
  turns = @schedule.queue[block * lanes..][..count]
  for lane, turn in turns {
    if motions.tick[lane] + F64(1 << turn.level) != now.tick {
      panic("a star was stepped out of turn")
    }
  }

  pulls = @forces.on_block(block)
  sizes = motions.correct(count, pulls, now, @physics.galaxy)
  var can_estimate = true
  for lane, turn in turns {
    // A star that isn't finite has no finite reach, and nor has a step whose square overflows.
    is_in_reach = sizes.reach_squared[lane] <= estimate.max_reach * estimate.max_reach
    noise = estimate.noise(pulls.potential[lane], @least_mass)
    if not (is_in_reach and noise <= @accuracy * sizes.acceleration[lane].sqrt()) {
      dt = F64(1 << turn.level) * now.tick_length
      if not (motions.get(lane).is_finite() and (dt * dt).is_finite()) {
        fail Breakdown.not_finite(turn.star)
      }

      can_estimate = false
    }

    floor = hermite.noise_floor(pulls.potential[lane], @total_mass)
    ticks = F64(1 << turn.level) * sizes.step_ratio(lane, @accuracy, floor)
    @wanted.push(schedule.level_within(ticks) else fail Breakdown.step_too_short(turn.star))
  }

  if not can_estimate { @forces.stop_estimating() }
}

// Puts the first `count` motions in the queue's order.
fn Evolution.follow_queue(edit self, count: Size) {
  for place, turn in @schedule.queue[..count] {
    if @places[turn.star] != place {
      move_cycle(@schedule.queue, place, edit @motions, edit @places)
    }
  }
}

// Fills the place `first` with the star that the queue has there, and then the place that it left,
// until the star that was pushed out has its own.
fn move_cycle(queue: [Turn], first: Size, edit motions: [Motions], edit places: [Size]) {
  pushed_out = motions[first / lanes].lane(first % lanes)
  var to = first
  loop {
    from = replace(edit places[queue[to].star], to)
    if from == first { break }
    moved = motions[from / lanes].lane(from % lanes)
    motions[to / lanes].set_lane(to % lanes, moved)
    to = from
  }

  motions[to / lanes].set_lane(to % lanes, pushed_out)
}
