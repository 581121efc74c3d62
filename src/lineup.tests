import random
import vectors { vec3 }
import ./helpers { FewStars }

// No two stars share a number, and nor do two of a star's terms.
fn marked(star: Size) -> Lane {
  mark = 100.0 * F64(star)
  var terms = [vec3(0.0, 0.0, 0.0); 6]
  for order in 0..6 {
    terms[order] = vec3(0.25, 0.5, 0.75).map(part => part + mark + F64(order + 3))
  }

  Lane { tick: mark + 1.0, mass: mark + 2.0, terms }
}

test "each star keeps its own motion, however the queue's front is shuffled" (
  count: FewStars,
  seed: Int,
) {
  var rng = random.new(seed), queue = List.filled_by(count, star => Turn { star, level: 0 })
  var motions = List.filled(count.ceil_div(lanes), Motions {})
  var places: List<Size> = List.filled_by(count, star => star)
  for star in 0..count { put(edit motions, star, marked(star)) }

  for _ in 0..5 {
    front = rng.below(count) + 1
    rng.shuffle(edit queue[..front])
    follow_queue(queue, front, edit motions, edit places)
    for place, turn in queue {
      expect places[turn.star] == place
      expect motions[place / lanes].lane(place % lanes) == marked(turn.star)
    }
  }
}
