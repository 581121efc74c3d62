// Where each star's motion is kept. The motions follow the schedule's queue, so that the due stars
// are side by side, and `places` says where each star is in that order.
import ./hermite { Lane, Motions }
import ./rows { lanes }
import ./schedule { Turn }

pub spec fn lane_at(motions: [Motions], place: Int) -> Lane {
  motions[place / lanes].lane(place % lanes)
}

// Each star has a place of its own.
pub spec fn is_permutation_of_places(places: [Size]) -> Bool {
  (every place in places { place < places.size }) and every a in 0..places.size {
    every b in 0..places.size {
      if places[a] == places[b] { a == b }
    }
  }
}

// Each star took its own clock, mass and motion to its new place, and the spare lanes are
// untouched.
spec fn is_only_reordered(
  motions: [Motions],
  places: [Size],
  old_motions: [Motions],
  old_places: [Size],
) -> Bool {
  motions.size == old_motions.size
    and places.size == old_places.size
    and places.size <= motions.size * lanes
    and is_permutation_of_places(places)
    and is_permutation_of_places(old_places)
    and (every star, place in places {
      identical(lane_at(motions, place), lane_at(old_motions, old_places[star]))
    })
    and every spare in places.size..motions.size * lanes {
      identical(lane_at(motions, spare), lane_at(old_motions, spare))
    }
}

// Puts the first `count` motions in the queue's order, which the rest are in already.
pub fn follow_queue(queue: [Turn], count: Size, edit motions: [Motions], edit places: [Size]) {
  proved require count <= queue.size == places.size, places.size <= motions.size * lanes
  proved require schedule.has_each_star_once(queue) and is_permutation_of_places(places)
  proved require every place in count..queue.size { places[queue[place].star] == place }
  claim is_only_reordered(motions, places, old motions, old places)
  claim every place, turn in queue { places[turn.star] == place }

  for place, turn in queue[..count] {
    // A cycle never moves a star that's already in its place.
    invariant every at in 0..queue.size {
      if at < place or at >= count { places[queue[at].star] == at }
    }

    if places[turn.star] != place { move_cycle(queue, place, edit motions, edit places) }
  }
}

// Fills the place `first` with the star that the queue has there, and then the place that it left,
// until the star that was pushed out has its own.
fn move_cycle(queue: [Turn], first: Size, edit motions: [Motions], edit places: [Size]) {
  proved require first < queue.size == places.size, places.size <= motions.size * lanes
  proved require schedule.has_each_star_once(queue) and is_permutation_of_places(places)
  claim is_only_reordered(motions, places, old motions, old places)
  claim every at, turn in queue {
    if at == first or (old places)[turn.star] == at { places[turn.star] == at }
  }

  pushed_out = motions[first / lanes].lane(first % lanes)
  var to = first
  loop {
    invariant every star, place in places {
      place < queue.size and (place == (old places)[star] or queue[place].star == star)
    }

    // The place `to` is free, and every star but the one that was pushed out has another.
    invariant every star, place in places {
      if (old places)[star] == first {
        place == first
      } else {
        place != to and identical(lane_at(motions, place), lane_at(old motions, (old places)[star]))
      }
    }

    invariant every a in 0..places.size {
      every b in 0..places.size {
        if places[a] == places[b] {
          a == b or (old places)[a] == first or (old places)[b] == first
        }
      }
    }

    invariant every spare in places.size..motions.size * lanes {
      identical(lane_at(motions, spare), lane_at(old motions, spare))
    }

    from = replace(edit places[queue[to].star], to)
    if from == first { break }
    put(edit motions, to, motions[from / lanes].lane(from % lanes))
    to = from
  }

  put(edit motions, to, pushed_out)
}

inline fn put(edit motions: [Motions], place: Size, lane: Lane) {
  claim place < motions.size * lanes and identical(lane_at(motions, place), lane)
  claim every other in 0..motions.size * lanes {
    if other != place {
      identical(lane_at(motions, other), lane_at(old motions, other))
    }
  }

  motions[place / lanes].set_lane(place % lanes, lane)
}
