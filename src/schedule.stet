// Whose turn it is. Time is counted in whole ticks from the last snapshot, and each star's step is
// a power of two of them that starts on a multiple of itself. So no step crosses a snapshot.

// Every tick up to 2^52 is exact as an F64 too, which lets the predictor subtract ticks in vectors.
pub const top_level = 52
pub const ticks_per_snapshot = 1 << top_level

// A step of level n lasts 2^n ticks.
pub type Level = Int where 0 <= it <= top_level
pub type Tick = Int where 0 <= it <= ticks_per_snapshot

// The longest step that's no longer than `ticks`, or none if even one tick is too long.
pub fn level_within(ticks: F64) -> Level? {
  if not (ticks >= 1.0) { return none }
  ticks.to_int_clamped(1, ticks_per_snapshot).bit_width() - 1
}

// When the step that's under way at `now` ends: the next multiple of its length.
fn step_end(now: Tick, level: Level) -> Tick {
  require now < ticks_per_snapshot
  claim result % (1 << level) == 0 and result - (1 << level) <= now < result

  (now | ((1 << level) - 1)) + 1
}

// When the step that's under way at `now` began.
pub spec fn step_start(now: Tick, level: Level) -> Int { step_end(now, level) - (1 << level) }

// Steps nest: a longer one ends with a shorter one if that tick is a multiple of it. Otherwise it's
// still under way there, and ends later.
proof fn steps_nest(now: Tick, short: Level, long: Level) {
  require now < ticks_per_snapshot, short <= long

  spec tick = step_end(now, short)
  claim (step_end(now, long) == tick) == (long <= tick.trailing_zeros()) by bits
  claim if long > tick.trailing_zeros() {
    tick < ticks_per_snapshot and step_end(tick, long) == step_end(now, long)
  } by bits
}

proof fn step_starts_on_multiple(tick: Tick, level: Level) {
  require level <= tick.trailing_zeros()

  spec start = tick % ticks_per_snapshot
  claim step_end(start, level) == start + (1 << level) by bits
}

pub data Turn { star: Size, level: Level }

// The queue has the shortest steps first, so the stars that are due are always at its front, and a
// tight binary's many steps never look at the rest.
pub type Schedule { pub readonly now: Tick, pub readonly queue: List<Turn> }
  claim @now < ticks_per_snapshot and @queue.size > 0
  claim is_in_order(@queue)
  // Each star has exactly one turn.
  claim every star in 0..@queue.size { turns_of(@queue, star) == 1 }
  claim every turn in @queue { turn.star < @queue.size }

spec fn turns_of(turns: [Turn], star: Int) -> Int { turns.count(turn => turn.star == star) }

// Every turn is a different star's.
pub spec fn has_each_star_once(queue: [Turn]) -> Bool {
  (every turn in queue { turn.star < queue.size }) and every i in 0..queue.size {
    every j in 0..queue.size {
      if queue[i].star == queue[j].star { i == j }
    }
  }
}

pub proof fn queue_has_each_star_once(schedule: Schedule) {
  claim has_each_star_once(schedule.queue)

  prove every j in 0..schedule.queue.size {
    every i in 0..j { schedule.queue[i].star != schedule.queue[j].star }
  } by {
    spec star = schedule.queue[j].star
    prove turns_of(schedule.queue, star)
      == turns_of(schedule.queue[..j], star) + turns_of(schedule.queue[j..], star)
  }
}

spec fn is_in_order(turns: [Turn]) -> Bool {
  every i in 0..turns.size {
    every j in i..turns.size { turns[i].level <= turns[j].level }
  }
}

pub fn Schedule.new(levels: [Level]) -> Schedule {
  require levels.size > 0
  claim result.now == 0 and result.queue.size == levels.size
  claim every turn in result.queue { turn.level == levels[turn.star] }

  var queue = List.filled_by(levels.size, star => Turn { star, level: levels[star] })
  queue.sort_by(turn => turn.level)
  Schedule { now: 0, queue }
}

pub fn Schedule.next_tick(self) -> Tick {
  // Time moves on, but never past the end of anyone's step.
  claim result > @now
  claim every turn in @queue { result <= step_end(@now, turn.level) }

  step_end(@now, @queue[0].level)
}

// How many stars, from the front of the queue, end their steps at the next tick.
pub fn Schedule.due_count(self) -> Size {
  claim 1 <= result <= @queue.size
  claim every at, turn in @queue {
    (at < result) == (step_end(@now, turn.level) == @next_tick())
  }

  // All stars reach each snapshot together.
  claim if @next_tick() == ticks_per_snapshot { result == @queue.size }

  longest = @next_tick().trailing_zeros()
  prove every turn in @queue {
    (step_end(@now, turn.level) == @next_tick()) == (turn.level <= longest)
  } by {
    steps_nest(@now, @queue[0].level, turn.level)
  }

  @queue.find_where(turn => turn.level > longest) else @queue.size
}

// Moves on to the next tick, which is 0 again at a snapshot. `wanted` has the level that each due
// star asks for. A step may shrink at once, but at most doubles, and only on a multiple of itself.
pub fn Schedule.advance(edit self, wanted: [Level]) {
  require wanted.size == @due_count()
  claim @now == (old self).next_tick() % ticks_per_snapshot
  claim @queue.size == old @queue.size

  // A star that isn't due keeps its step, and that step's end.
  claim every at in wanted.size..@queue.size {
    @queue[at] == (old @queue)[at]
      and step_end(@now, @queue[at].level) == step_end(old @now, @queue[at].level)
  }

  // A star that's due starts a whole new step.
  claim every at in 0..wanted.size {
    step_end(@now, @queue[at].level) == @now + (1 << @queue[at].level)
  }

  // That step is the longest that it may take, and never longer than the one that it asked for.
  claim every at, level in wanted {
    any turn in @queue[..wanted.size] {
      turn.star == (old @queue)[at].star
        and turn.level
          == min(level, min((old @queue)[at].level + 1, (old self).next_tick().trailing_zeros()))
    }
  }

  tick = @next_tick()
  longest = tick.trailing_zeros()

  choose_steps(edit @queue[..wanted.size], wanted, longest)
  @now = tick % ticks_per_snapshot
  prove every at in 0..wanted.size {
    step_end(@now, @queue[at].level) == @now + (1 << @queue[at].level)
  } by {
    step_starts_on_multiple(tick, @queue[at].level)
  }
}

fn choose_steps(edit due: [Turn], wanted: [Level], longest: Size) {
  require wanted.size == due.size
  claim is_in_order(due) and every turn in due { turn.level <= longest }
  claim every star: Int { turns_of(due, star) == turns_of(old due, star) }
  claim every turn in due {
    any was in old due { was.star == turn.star }
  }

  claim every at, level in wanted {
    any turn in due {
      turn.star == (old due)[at].star
        and turn.level == min(level, min((old due)[at].level + 1, longest))
    }
  }

  for at, level in wanted { due[at].level = min(level, min(due[at].level + 1, longest)) }

  due.sort_by(turn => turn.level)
}
