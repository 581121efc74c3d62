import ./galaxy { Galaxy }
import ./helpers { FewStars, equal_masses, origin, scattered, star }
import ./members
import ./plummer
import ./population { Population }
import ./survey { first_snapshot }

// With a center and pairs that the test chooses. The cluster is looked for within the radius.
fn judged_from(center: Vector, cluster: [Star], pairs: [Binary], radius: F64) -> List<Standing> {
  population = Population.of(cluster, Physics {})
  judge(population, pairs, center, members.velocity(population, center, radius), radius)
}

fn judged(cluster: [Star], radius: F64, physics: Physics = Physics {}) -> List<Standing> {
  first_snapshot(cluster, radius, physics).standings
}

fn escaped(cluster: [Star], radius: F64, physics: Physics = Physics {}) -> List<Bool> {
  judged(cluster, radius, physics).map(standing => standing.has_escaped)
}

// Its escape speed is 1 at a distance of 2, and 0.5 at 8.
const sun = star(1.0, [0.0; 3])

fn comet(x: F64, speed: F64) -> Star { star(1e-30, [x, 0.0, 0.0], [0.0, speed, 0.0]) }

test "a star has to be both unbound and beyond the radius" {
  expect escaped([sun, comet(2.0, 0.99)], 4.0) == [false, false]
  expect escaped([sun, comet(2.0, 100.0)], 4.0) == [false, false]
  expect escaped([sun, comet(8.0, 0.49)], 4.0) == [false, false]
  expect escaped([sun, comet(8.0, 0.51)], 4.0) == [false, true]
}

test "a star that's just on the radius, or just at the escape speed, remains" {
  expect escaped([sun, comet(8.0, 9.0)], 8.0) == [false, false]
  expect escaped([sun, comet(8.0, 0.5)], 4.0) == [false, false]
}

test "the turning of the axes counts" {
  physics = Physics { galaxy: Galaxy { spin: 0.1 } }
  expect escaped([sun, comet(8.0, 0.0)], 4.0, physics) == [false, true]
  expect escaped([sun, comet(8.0, -0.8)], 4.0, physics) == [false, false]
}

test "a tight pair goes or stays as one, however fast its stars circle" {
  (speed, leaves) = each((0.4, false), (0.6, true))
  cluster = [
    star(0.5, [0.0, 0.0, -0.01]),
    star(0.5, [0.0, 0.0, 0.01]),
    star(0.003, [8.0, 0.0, 0.0], [speed, -0.5, 0.0]),
    star(0.001, [8.001, 0.0, 0.0], [speed, 1.5, 0.0]),
  ]
  expect escaped(cluster, 4.0) == [false, false, leaves, leaves]
}

test "a pair's hold on each other doesn't round the cluster's pull away" {
  (speed, leaves) = each((0.49, false), (0.51, true))
  apart = each(1e-3, 1e-19, 1e-30)
  cluster = [
    star(5e5, [0.0, 0.0, -0.01]),
    star(5e5, [0.0, 0.0, 0.01]),
    star(1.0, [8e6, 0.0, 0.0], [speed, 0.0, 0.0]),
    star(1.0, [8e6, apart, 0.0], [speed, 0.0, 0.0]),
  ]
  pairs = binaries.find(Population.of(cluster, Physics {}))
  found = judged_from(origin, cluster, pairs, 4.0)
  expect found.map(standing => standing.has_escaped) == [false, false, leaves, leaves]
}

// The light star is too fast for the cluster. But the pair's center of mass is at rest at x = 10,
// so as one body they remain.
test "a pair is one body only if it's smaller than its distance from the center" {
  (apart, light_escapes) = each((9.9, false), (10.1, true))
  cluster = [
    star(100.0, [0.0; 3]),
    star(0.75, [10.0 - 0.25 * apart, 0.0, 0.0], [0.0, -2.0, 0.0]),
    star(0.25, [10.0 + 0.75 * apart, 0.0, 0.0], [0.0, 6.0, 0.0]),
  ]
  pair = Binary {
    first: 1,
    second: 2,
    binding_energy: 1.0,
    semi_major_axis: 1.0,
    eccentricity: 0.0,
  }

  found = judged_from(origin, cluster, [pair], 4.0)
  expect found.map(standing => standing.has_escaped) == [false, false, light_escapes]
}

test "a wide pair that's the whole cluster remains" {
  pair = [
    star(0.3, [-70.0, 0.0, 0.0], [0.1, 0.07, 0.0]),
    star(0.7, [30.0, 0.0, 0.0], [0.1, -0.03, 0.0]),
  ]
  expect escaped(pair, 4.0) == [false, false]
}

test "a heavy runaway doesn't make the stars that it left look unbound" {
  runaway = star(0.5, [0.0, 0.0, 1e6], [0.0, 0.0, 30.0])
  expect escaped([sun, comet(8.0, 0.4), runaway], 4.0) == [false, false, true]
}

test "a fast star within the radius doesn't make the others look unbound" {
  intruder = star(0.1, [0.0, 0.0, 2.0], [10.0, 0.0, 0.0])
  expect escaped([sun, comet(8.0, 0.0), intruder], 4.0) == [false, false, false]
}

// The two would need a speed of 0.61 to part.
test "a runaway doesn't split a wide pair of heavy stars" {
  companion = star(0.5, [8.0, 0.0, 0.0], [0.0, 0.55, 0.0])
  runaway = star(0.1, [0.0, 0.0, 1000.0], [0.0, -5.0, 0.0])
  expect escaped([sun, companion, runaway], 4.0) == [false, false, true]
}

type Percent = Int where 1 <= it <= 99
type Height = Int where 1 <= it <= 12

// Kepler says whether the two part, with no need for the cluster's velocity. The third star is too
// fast to stay, and its pull can't hold a pair at 1.5 times its escape speed.
test "a companion escapes just if it would part from its sun, whatever flies by" (
  mass: Percent,
  speed: Percent,
  parts: Bool,
  third_mass: Percent,
  height: Height,
  heading: u8,
) {
  fraction = F64(speed) / 100.0 + if parts { 1.5 } else { 0.0 }
  escape_speed = (2.0 * (1.0 + F64(mass) / 100.0) / 8.0).sqrt()
  angle = F64(heading)
  cluster = [
    sun,
    star(F64(mass) / 100.0, [8.0, 0.0, 0.0], [0.0, fraction * escape_speed, 0.0]),
    star(
      F64(third_mass) / 200.0,
      [0.0, 0.0, F64(height)],
      [10.0 * angle.cos(), 10.0 * angle.sin(), 0.0],
    ),
  ]
  expect escaped(cluster, 4.0)[..2] == [false, parts]
}

test "a binary escapes just if its whole mass would part from its sun" (
  mass: Percent,
  share: Percent,
  parts: Bool,
) {
  total = F64(mass) / 100.0
  first = total * F64(share) / 100.0
  speed = (2.0 * (1.0 + total) / 8.0).sqrt() * if parts { 1.001 } else { 0.999 }
  cluster = [
    sun,
    star(first, [8.0, 0.0, 0.05], [0.0, speed, 0.0]),
    star(total - first, [8.0, 0.0, -0.05], [0.0, speed, 0.0]),
  ]
  expect escaped(cluster, 4.0) == [false, parts, parts]
}

test "a fast star in a whole cluster gets none of its bound stars written off" (
  seed: Int,
  mass: Percent,
) {
  cluster = plummer.generate(equal_masses(40), seed)
  intruder = star(F64(mass) / 200.0, [0.0, 0.0, 1.0], [30.0, 0.0, 0.0])
  flags = escaped(cluster + [intruder], 2.0)
  for index, alone in judged(cluster, 2.0) {
    if alone.energy < -0.05 { expect not flags[index] }
  }
}

test "of two stars that part, one is what's left of the cluster" {
  parting = [
    star(1.0, [-9.0, 0.0, 0.0], [-1.0, 0.0, 0.0]),
    star(1.0, [9.0, 0.0, 0.0], [1.0, 0.0, 0.0]),
  ]
  expect escaped(parting, 4.0) == [false, true]

  // Seen from a center between them, both have gone.
  expect remaining(parting, judged_from(origin, parting, [], 4.0)).is_empty()
}

test "the flags don't depend on where the cluster is, or how fast it's going" (
  count: FewStars,
  seed: Int,
) {
  cluster = scattered(count, seed)
  moved = cluster.map(one => Star {
    ..one,
    position: one.position + vec3(100.0, -50.0, 7.0),
    velocity: one.velocity + vec3(0.0, 30.0, -4.0),
  })

  expect escaped(moved, 2.0) == escaped(cluster, 2.0)
}

test "a single star's energy matches a plain sum over the others" {
  seed = each(1..=8)
  cluster = scattered(40, seed)
  found = judged_from(origin, cluster, [], 3.0)
  expect 0 < remaining(cluster, found).size < cluster.size

  // The velocity is that of these stars. They're the bound ones, and one that's in a bound group.
  bound = members.bound_stars(Population.of(cluster, Physics {}))
  var momentum = vec3(0.0, 0.0, 0.0), exceptions = 0
  for index, one in cluster {
    if bound.has(one) { momentum = momentum + one.velocity.scale(one.mass) }
    if bound.has(one) != (found[index].energy <= 0.0) { exceptions += 1 }
  }

  expect exceptions == Int(seed == 7)
  drift = momentum.scale(1.0 / bound.sum(one => one.mass))
  for index, one in cluster {
    var expected = (one.velocity - drift).length().powi(2) / 2.0
    for other in cluster {
      if other != one {
        expected -= other.mass / (other.position - one.position).length()
      }
    }

    expect found[index].energy.is_near(expected, 1e-12)
  }
}
