// Carries a cluster from one snapshot to the next, each star on its own step.
import parallel
import ./estimate
import ./galaxy { Galaxy }
import ./gravity { Block, Pull, Softening }
import ./hermite { Motion, Motions }
import ./rows { lanes }
import ./schedule { Level, Schedule, Tick, Turn, ticks_per_snapshot }
import ./stars { Positive, Star, Vector }

pub data Physics { softening: Softening = 0.0, galaxy: Galaxy = Galaxy {} }

// Adds the galaxy's pull to that of the other stars.
fn Physics.motion(self, position: Vector, velocity: Vector, pull: Pull) -> Motion {
  acceleration = pull.acceleration + @galaxy.pull(position, velocity)
  Motion {
    position,
    velocity,
    acceleration,
    jerk: pull.jerk + @galaxy.pull(velocity, acceleration),
  }
}

// Why the stars can't be followed any further. Each case holds a star's index.
pub type Breakdown = not_finite(Size) | step_too_short(Size)

Breakdown is Shown {
  fn text(self) -> LogLine {
    match self {
      :not_finite(star) =>
        "star {stars.id(star)} is on top of another, or its numbers are too large to work with"
      :step_too_short(star) =>
        "star {stars.id(star)} needs a step of less than one tick, as in a collision"
    }
  }
}

// With fewer pairs than this to sum, handing them to other cores takes longer than it saves.
const min_parallel_pairs = 4096

// Each round cuts an epicycle's error about tenfold, and after three it's small beside the others.
const coriolis_rounds = 3

pub type Evolution {
  pub readonly stars: List<Star>,  // as they were at the last snapshot
  pub readonly steps: Int = 0,     // how many steps the stars have taken between them
  physics: Physics,
  accuracy: F64,
  tick_length: F64,
  total_mass: F64,
  least_mass: F64,
  can_estimate: Bool,  // Once estimated roots won't do, the rest of the run has exact ones.
  schedule: Schedule,
  motions: List<Motions>,
  predicted: List<Block>,
}

// `interval` is the time between snapshots, and `accuracy` is the η of Aarseth's criterion.
pub fn Evolution.new(
  initial: [Star],
  physics: Physics,
  interval: Positive,
  accuracy: Positive,
) -> Evolution {
  require initial.size > 0

  tick_length = interval / F64(ticks_per_snapshot)
  predicted = gravity.pack(initial)
  starts = parallel.filled_by(initial.size, index => {
    star = initial[index]
    pull = gravity.pull_on(predicted, index, physics.softening)
    encounter = hermite.encounter_time(initial, index, physics.softening)
    first_step = 0.1 * accuracy.sqrt() * min(encounter, 1.0 / physics.galaxy.spin)
    motion = physics.motion(star.position, star.velocity, pull)
    reach = max(motion.reach(min(first_step, interval)), physics.softening)
    outcome(index, motion, first_step / tick_length, reach <= estimate.max_reach)
  })

  var motions = List.filled(predicted.size, Motions {})
  for index, start in starts { motions[index / lanes].set(index % lanes, start.motion, 0.0) }

  Evolution {
    stars: initial,
    physics,
    accuracy,
    tick_length,
    total_mass: stars.total_mass(initial),
    least_mass: initial.map(star => star.mass).min() else panic("there are stars"),
    can_estimate: starts.all(start => start.can_estimate),
    schedule: Schedule(starts.map(start => start.wanted)),
    motions,
    predicted,
  }
}

// Where a step left a star, and how long a step it would like next.
data Outcome { motion: Motion, wanted: Level, can_estimate: Bool }

fn outcome(index: Size, motion: Motion, wanted_ticks: F64, can_estimate: Bool) -> Outcome {
  if not motion.is_finite() { fail Breakdown.not_finite(index) }
  wanted = schedule.level_within(wanted_ticks) else fail Breakdown.step_too_short(index)
  Outcome { motion, wanted, can_estimate }
}

// After a failure, `stars` still holds the last snapshot, and the evolution can't go on.
pub fn Evolution.advance_to_snapshot(edit self) {
  // No star vanishes, or changes its mass.
  claim @stars.size == old @stars.size
  claim every index, star in @stars { identical(star.mass, (old @stars)[index].mass) }

  var wanted = List<Level>()
  loop {
    @step_due_stars(edit wanted)
    if @schedule.now == 0 { break }
  }

  for index, edit star in @stars {
    edit motions = @motions[index / lanes]
    lane = index % lanes
    if motions.tick[lane] != F64(ticks_per_snapshot) { panic("a star missed the snapshot") }
    motions.tick[lane] = 0.0
    star.position = motions.position.get(lane)
    star.velocity = motions.velocity.get(lane)
  }
}

// `wanted` is scratch space. The pulls come from `predicted` alone, so a star's outcome doesn't
// depend on which of the others have been stepped yet, or on the number of cores.
fn Evolution.step_due_stars(edit self, edit wanted: List<Level>) {
  tick = @schedule.next_tick()
  due = @schedule.queue[..@schedule.due_count()]
  hermite.predict(@motions, F64(tick), @tick_length, edit @predicted)

  wanted.clear()
  if due.size * @stars.size < min_parallel_pairs {
    for turn in due {
      record(edit @motions, edit wanted, edit @can_estimate, turn, @step(turn, tick), tick)
    }
  } else {
    for at, stepped in parallel.map(due, turn => @step(turn, tick)) {
      record(edit @motions, edit wanted, edit @can_estimate, due[at], stepped, tick)
    }
  }

  @steps += wanted.size

  // allow(slow-guard): checking `wanted` looks at just the due stars, which have each had a whole sum.
  @schedule.advance(wanted)
}

fn record(
  edit motions: [Motions],
  edit wanted: List<Level>,
  edit can_estimate: Bool,
  turn: Turn,
  stepped: Outcome,
  tick: Tick,
) {
  motions[turn.star / lanes].set(turn.star % lanes, stepped.motion, F64(tick))
  wanted.push(stepped.wanted)
  if not stepped.can_estimate { can_estimate = false }
}

fn Evolution.step(self, turn: Turn, tick: Tick) -> Outcome {
  motions = @motions[turn.star / lanes]
  lane = turn.star % lanes
  ticks = F64(1 << turn.level)
  if motions.tick[lane] + ticks != F64(tick) { panic("a star was stepped out of turn") }

  dt = ticks * @tick_length
  start = motions.get(lane)
  pull = if @can_estimate {
    estimate.pull_on(@predicted, turn.star, @physics.softening)
  } else {
    gravity.pull_on(@predicted, turn.star, @physics.softening)
  }

  block = @predicted[turn.star / lanes]
  guess = @physics.motion(block.position.get(lane), block.velocity.get(lane), pull)
  var end = hermite.correct(start, guess, dt)

  // The Coriolis force depends on the velocity, which was only predicted. Each round with the
  // galaxy's pull at the corrected velocity gains an order, and needs no new sum.
  if @physics.galaxy.spin != 0.0 {
    for _ in 0..coriolis_rounds {
      end = hermite.correct(start, @physics.motion(end.position, end.velocity, pull), dt)
    }
  }

  ratio = hermite.step_ratio(end, dt, @accuracy, hermite.noise_floor(pull, @total_mass))
  noise = estimate.noise(pull.potential, @least_mass)
  can_estimate =
    end.reach(dt) <= estimate.max_reach and noise <= @accuracy * hermite.span(end.acceleration)
  outcome(turn.star, end, ticks * ratio, can_estimate)
}
