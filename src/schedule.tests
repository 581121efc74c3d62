import random

expect level_within(0.99) is none and level_within(F64.nan()) is none
expect level_within(1.0) == 0 and level_within(7.99) == 2 and level_within(8.0) == 3
expect level_within(1e300) == top_level and level_within(F64.infinity()) == top_level

// A plain model of one star, which keeps its own clock.
data Walker { tick: Int = 0, step: Int }

fn Walker.take_step(edit self, wanted: Int) {
  @tick += @step
  if wanted > @step and @tick % (2 * @step) == 0 { @step *= 2 }
  while @step > wanted { @step /= 2 }
}

type Few = Int where 1 <= it <= 9

test "turns come as they would if each star kept its own clock" (count: Few, seed: Int) {
  var rng = random.new(seed), levels = List<Level>()
  for _ in 0..count { levels.push(top_level - rng.below(6)) }
  var schedule = Schedule(levels), walkers = levels.map(level => Walker { step: 1 << level })

  var snapshots = 0
  while snapshots < 3 {
    tick = snapshots * ticks_per_snapshot + schedule.next_tick()
    expect walkers.map(walker => walker.tick + walker.step).min() == tick

    var wanted = List<Level>()
    for turn in schedule.queue[..schedule.due_count()] {
      level = top_level - rng.below(6)
      wanted.push(level)
      walkers[turn.star].take_step(1 << level)
      expect walkers[turn.star].tick == tick
    }

    schedule.advance(wanted)
    expect walkers.all(walker => walker.tick + walker.step > tick)
    expect schedule.queue.all(turn => walkers[turn.star].step == 1 << turn.level)
    if schedule.now == 0 {
      snapshots += 1
      expect walkers.all(walker => walker.tick == snapshots * ticks_per_snapshot)
    }
  }
}

test "a step of one tick grows back, and meets the longest step at the snapshot" {
  var schedule = Schedule([top_level, 0]), turns = 0
  while schedule.due_count() == 1 {
    schedule.advance([top_level])
    turns += 1
  }

  expect turns == top_level and schedule.next_tick() == ticks_per_snapshot
}
