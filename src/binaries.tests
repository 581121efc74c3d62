import ./galaxy { Galaxy }
import ./helpers { FewStars, scattered, star }

fn found_in(cluster: [Star], physics: Physics = Physics {}) -> List<Binary> {
  find(Population.of(cluster, physics))
}

// Their escape speed is 2.
fn passing_at(speed: F64) -> List<Star> {
  [star(3.0, [0.0; 3]), star(1.0, [2.0, 0.0, 0.0], [0.0, speed, 0.0])]
}

test "a pair's orbit is Kepler's" {
  [binary] = found_in(passing_at(1.0)) else panic("there's one binary")
  expect (binary.first, binary.second, binary.binding_energy) == (0, 1, 1.125)
  expect binary.semi_major_axis.is_near(4.0 / 3.0, 1e-15)
    and binary.eccentricity.is_near(0.5, 1e-15)
  expect found_in(passing_at(F64(2).sqrt()))[0].eccentricity < 1e-7
}

test "stars at their escape speed aren't bound" {
  expect found_in(passing_at(1.999)).size == 1 and found_in(passing_at(2.0)).is_empty()
}

test "softening and the turning axes both count" {
  expect found_in(passing_at(1.9), Physics { softening: 1.5 }).is_empty()
  expect found_in(passing_at(1.9), Physics { galaxy: Galaxy { spin: 0.1 } }).is_empty()
  expect found_in(passing_at(-2.1), Physics { galaxy: Galaxy { spin: 0.1 } }).size == 1
}

test "the tightest pair is first, and a triple's outer star is in none" {
  line = [0.0, 2.0, 5.0, 100.0, 101.0].map(x => star(1.0, [x, 0.0, 0.0]))
  expect found_in(line).map(binary => (binary.first, binary.second)) == [(3, 4), (0, 1)]
}

test "tightest means the most binding energy, and not the smallest orbit" {
  line = [(1.0, 0.0), (1.0, 1.0), (5.0, 100.0), (5.0, 102.0)].map(((mass, x)) => star(mass, [
    x,
    0.0,
    0.0,
  ]))
  expect found_in(line).map(binary => binary.binding_energy) == [12.5, 1.0]
}

test "an orbit is as it's seen from axes that don't turn" {
  expect found_in(passing_at(0.5), Physics { galaxy: Galaxy { spin: 0.25 } })
    == found_in(passing_at(1.0))
}

test "no star is in two pairs, and every orbit is an ellipse" (count: FewStars, seed: Int) {
  var paired = Set<Int>()
  for binary in found_in(scattered(count, seed).map(one => Star { ..one, mass: 1.0 })) {
    expect not paired.has(binary.first) and not paired.has(binary.second)
    paired.extend([binary.first, binary.second])
    expect binary.semi_major_axis > 0.0 and 0.0 <= binary.eccentricity <= 1.0
  }
}
