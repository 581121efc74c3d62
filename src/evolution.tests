import math { pi, tau }
import vectors { vec3 }
import ./energy { Energy }
import ./helpers { FewStars, equal_masses, scattered, star }
import ./plain
import ./plummer

fn evolve(
  initial: [Star],
  time: F64,
  physics: Physics = Physics {},
  accuracy: F64 = 0.01,
) -> Evolution {
  var evolution = Evolution(initial, physics, time, accuracy)
  evolution.advance_to_snapshot()
  evolution
}

fn largest_gap(found: [Star], expected: [Star]) -> F64 {
  var gap = 0.0
  for index, one in found {
    gap = max(gap, (one.position - expected[index].position).length())
  }

  gap
}

// Two stars at their farthest, on an orbit whose semi-major axis is 1 and whose period is 2π.
fn kepler_pair(eccentricity: F64) -> List<Star> {
  apart = 1.0 + eccentricity
  speed = ((1.0 - eccentricity) / apart).sqrt()
  [
    star(0.75, [-0.25 * apart, 0.0, 0.0], [0.0, -0.25 * speed, 0.0]),
    star(0.25, [0.75 * apart, 0.0, 0.0], [0.0, 0.75 * speed, 0.0]),
  ]
}

test "a pair comes back after one period" {
  pair = kepler_pair(each(0.0, 0.5, 0.99))
  expect largest_gap(evolve(pair, tau).stars, pair) < 1e-4
}

test "halving the steps makes the error about 16 times smaller" {
  pair = kepler_pair(0.5)
  coarse = largest_gap(evolve(pair, tau, accuracy: 0.004).stars, pair)
  fine = largest_gap(evolve(pair, tau, accuracy: 0.001).stars, pair)
  expect 12.0 < coarse / fine < 24.0
}

test "a binary's energy barely drifts in a hundred orbits" {
  pair = kepler_pair(0.0)
  after = Energy.of(evolve(pair, 100.0 * tau).stars, 0.0, Galaxy {})
  expect after.error_since(Energy.of(pair, 0.0, Galaxy {})) is some(error) and error.abs() < 1e-5
}

// Chenciner and Montgomery's orbit. The third star starts with no acceleration.
test "three stars go around the figure eight" {
  eight = [
    star(1.0, [0.97000436, -0.24308753, 0.0], [0.466203685, 0.43236573, 0.0]),
    star(1.0, [-0.97000436, 0.24308753, 0.0], [0.466203685, 0.43236573, 0.0]),
    star(1.0, [0.0, 0.0, 0.0], [-0.93240737, -0.86473146, 0.0]),
  ]
  expect largest_gap(evolve(eight, 6.32591398).stars, eight) < 1e-4
}

test "a close pair takes short steps, and distant stars don't" {
  var cluster = kepler_pair(0.9)
  alone = evolve(cluster, tau).steps
  for k in 1..=10 { cluster.push(star(1e-6, [0.0, 0.0, 1000.0 * F64(k)])) }
  expect alone > 300 and evolve(cluster, tau).steps < 2 * alone
}

test "a star whose pulls cancel doesn't stall the run" {
  mass = each(0.001, 1e-7, 1e-9, 1e-12, 1e-30)
  var ring: List<Star> = [star(1.0, [0.0, 0.0, 0.0])]
  for k in 0..7 {
    angle = tau * F64(k) / 7.0
    ring.push(star(mass, [angle.cos(), angle.sin(), 0.0], [-angle.sin(), angle.cos(), 0.0]))
  }

  expect evolve(ring, 1.0).steps < 1000
}

// A ring's stars are all equally far, so their errors cancel too. These two stars' errors don't.
test "a star that's balanced between unequal stars doesn't stall the run" {
  balanced = [
    star(1.0, [0.0; 3]),
    star(1e-7, [-1.0, 0.0, 0.0], [-1e9, 0.0, 0.0]),
    star(9e-7, [3.0, 0.0, 0.0], [3e9, 0.0, 0.0]),
  ]
  physics = Physics { softening: each(0.0, 1e-12) }
  (_, plain_steps) = plain.evolve(balanced, physics, 1e-9, 0.01, 1)
  expect evolve(balanced, 1e-9, physics).steps < 2 * plain_steps
}

test "a star whose pulls only nearly cancel doesn't stall the run" {
  offset = each(1e-14, 1e-13, 1e-12, 1e-11, 1e-10)
  nearly = [
    star(1.0, [offset, 0.0, 0.0]),
    star(1e-7, [-1.0, 0.0, 0.0], [-1e9, 0.0, 0.0]),
    star(9e-7, [3.0, 0.0, 0.0], [3e9, 0.0, 0.0]),
  ]
  (_, plain_steps) = plain.evolve(nearly, Physics {}, 1e-9, 0.01, 1)
  expect evolve(nearly, 1e-9).steps < min(2 * plain_steps, 1000)
}

fn expect_energy_kept(before: [Star], after: [Star], physics: Physics) {
  start = Energy.of(before, physics.softening, physics.galaxy)
  end = Energy.of(after, physics.softening, physics.galaxy)
  expect (end.total() - start.total()).abs() < 1e-3 * max(start.kinetic, start.mutual.abs())
}

test "a lattice keeps its energy as it falls onto its middle star" {
  lattice =
    List.filled_by(27, k => star(1.0 / 27.0, [F64(k / 9 - 1), F64(k / 3 % 3 - 1), F64(k % 3 - 1)]))
  physics = Physics { softening: 0.01 }
  var evolution = Evolution(lattice, physics, 1.0, 0.01)
  for _ in 0..4 { evolution.advance_to_snapshot() }
  expect_energy_kept(lattice, evolution.stars, physics)
}

// Six copies of each star, turned and reflected so that their pulls on the origin cancel.
fn sixfold(seeds: [Star]) -> List<Star> {
  seeds.flat_map(one => List.filled_by(6, k => {
    (angle, up) = (tau * F64(k) / 6.0, if k % 2 == 0 { 1.0 } else { -1.0 })
    Star {
      ..one,
      position: turned(one.position, angle, up),
      velocity: turned(one.velocity, angle, up),
    }
  }))
}

fn turned(v: Vector, angle: F64, up: F64) -> Vector {
  vec3(v.x * angle.cos() - v.y * angle.sin(), v.x * angle.sin() + v.y * angle.cos(), up * v.z)
}

type Decades = Int where 0 <= it <= 40

test "a star that's balanced among any others is followed as well as one that isn't" (
  seed: Int,
  lightness: Decades,
  has_galaxy: Bool,
) {
  set_time_limit(120s)
  physics = Physics { softening: 0.05, galaxy: Galaxy { spin: if has_galaxy { 0.3 } else { 0.0 } } }
  others = sixfold(scattered(2, seed))
    .map(one => Star { ..one, mass: one.mass / 6.0 * F64(10).powi(-lightness) })
  balanced = others + [star(1.0, [0.0; 3])]
  evolution = evolve(balanced, 1.0, physics)
  expect_energy_kept(balanced, evolution.stars, physics)
  expect evolution.steps < 10 * evolve(others + [star(1.0, [0.01; 3])], 1.0, physics).steps
}

type Copies = Int where 2 <= it <= 20
type Course = at_rest | drifting | circling_the_galaxy | balanced_among_others

test "a star that's listed several times goes as one, in about as many steps for each" (
  copies: Copies,
  course: Course,
  seed: Int,
  has_galaxy: Bool,
) {
  set_time_limit(120s)
  spin = if has_galaxy { 0.3 } else { 0.0 }
  physics = Physics { softening: 0.01, galaxy: Galaxy { spin } }
  drawn = scattered(1, seed)[0]
  x = drawn.position.x
  (one, others): (Star, List<Star>) = match course {
    :at_rest => (star(1.0, [0.0; 3]), [])
    :drifting => (Star { ..drawn, mass: 1.0 }, [])
    :circling_the_galaxy => (star(1.0, [x, 0.0, 0.0], [0.0, -1.5 * spin * x, 0.0]), [])
    :balanced_among_others => (
      star(1.0, [0.0; 3]),
      [star(1.0, [5.0, 0.0, 0.0], [0.0, 0.5, 0.0]), star(1.0, [-5.0, 0.0, 0.0], [0.0, -0.5, 0.0])],
    )
  }

  alone = evolve(others + [one], 1.0, physics)
  listed =
    evolve(others + List.filled(copies, Star { ..one, mass: 1.0 / F64(copies) }), 1.0, physics)

  // Past one block, the others' pull on each copy is summed in a different order. That rounding
  // parts them, and then they really do swing about each other, which takes short steps.
  if others.is_empty() or listed.stars.size <= lanes {
    expect listed.steps < copies * (alone.steps + 30)
  }

  expect largest_gap(listed.stars, alone.stars + List.filled(copies - 1, alone.stars[others.size]))
    < 1e-6
}

test "a softened pair far from the origin passes through itself" {
  far = [star(0.5, [1e8 - 1.0, 0.0, 0.0]), star(0.5, [1e8 + 1.0, 0.0, 0.0])]
  expect evolve(far, 4.0, Physics { softening: 0.001 }).steps < 10_000
}

test "a lone star goes straight, in one step" {
  evolution = evolve([star(1.0, [1.0, 2.0, 3.0], [0.5, 0.0, -1.0])], 4.0)
  expect evolution.stars == [star(1.0, [3.0, 2.0, -1.0], [0.5, 0.0, -1.0])]
  expect evolution.steps == 1
}

const at_rest: List<Star> = [star(0.5, [-1.0, 0.0, 0.0]), star(0.5, [1.0, 0.0, 0.0])]

test "stars that start at rest fall together on time" {
  fallen = evolve(at_rest, pi / 2.0 + 1.0).stars
  expect fallen[1].position.x.is_near(0.5, 1e-5)
}

test "a collision stops the run, unless it's softened" {
  expect evolve(at_rest, 4.0) fails :step_too_short(_)
  expect evolve(at_rest, 4.0, Physics { softening: 0.01 }).stars[0].position.x > 0.0
}

test "a collision that's far from the origin stops the run" {
  far = [star(0.5, [1e8 - 1.0, 0.0, 0.0]), star(0.5, [1e8 + 1.0, 0.0, 0.0])]
  expect evolve(far, 4.0) fails :stuck(_)
}

type Digits = Int where 0 <= it <= 13

test "a collision stops the run wherever it is, at any accuracy" (
  remoteness: Digits,
  lightness: Digits,
  is_careful: Bool,
) {
  set_time_limit(120s)
  x = F64(10).powi(remoteness)
  pair = [star(1.0, [x, -x, 0.0]), star(F64(10).powi(-lightness), [x + 2.0, -x, 0.0])]
  expect evolve(pair, 4.0, accuracy: if is_careful { 1e-4 } else { 0.01 }) fails _
}

test "a run stops if its steps are too long to work with" {
  pair = [star(1.0, [0.0; 3]), star(1.0, [1e120, 0.0, 0.0])]
  expect evolve(pair, 1e110) fails :step_too_short(_)
  expect evolve(pair, 1e170) fails :not_finite(_)
}

// The light star is bound, but its squared distance overflows, so it would feel no pull.
test "stars too far apart to pull each other are refused, at the start or at a snapshot" {
  heavy = star(1e200, [0.0; 3])
  expect evolve([heavy, star(1.0, [1e160, 0.0, 0.0])], 1.0) fails :out_of_range(1)
  expect evolve([heavy, star(1.0, [100.0, 0.0, 0.0])], 1.0, Physics {
    softening: 1e160,
  }) fails :out_of_range(0)

  expect evolve([heavy, star(1.0, [1e153, 0.0, 0.0])], 1.0) succeeds

  leaving = [star(1.0, [0.0; 3]), star(1.0, [1e150, 0.0, 0.0], [1e100, 0.0, 0.0])]
  var evolution = Evolution(leaving, Physics {}, 1e55, 0.01)
  expect evolution.advance_to_snapshot() fails :out_of_range(1)
  expect evolution.stars == leaving
}

test "stars in one place are refused" {
  expect evolve([star(1.0, [1.0; 3]), star(1.0, [1.0; 3])], 1.0) fails :not_finite(0)
}

// Stars 9 and 10 are in the second block, and their short steps take them to the front of the
// queue.
fn after_nine_others(pair: [Star]) -> List<Star> {
  List.filled_by(9, k => star(1e-300, [0.0, 1e3 * F64(k + 1), 0.0])) + pair
}

test "a breakdown names its own star, wherever that is in the queue" {
  one = star(1.0, [0.0; 3])
  expect evolve(after_nine_others([one, one]), 1.0) fails :not_finite(9)
  expect evolve(after_nine_others([one, star(1.0, [1e-20, 0.0, 0.0])]), 1.0) fails :step_too_short(
    9
  )
  expect evolve(after_nine_others(at_rest), 4.0) fails :step_too_short(9)

  // These are too light to notice each other. With one long step, they meet exactly at its end.
  meeting = [
    star(1e-300, [-1.0, 0.0, 0.0], [1.0, 0.0, 0.0]),
    star(1e-300, [1.0, 0.0, 0.0], [-1.0, 0.0, 0.0]),
  ]
  expect evolve(after_nine_others(meeting), 2.0) fails :step_too_short(9)
  expect evolve(after_nine_others(meeting), 1.0, accuracy: 1e4) fails :not_finite(9)
}

// A plain version: leapfrog, with one tiny step for all.
fn leapfrog(initial: [Star], time: F64, softening: F64, steps: Int) -> List<Star> {
  var cluster = copy initial
  dt = time / F64(steps)
  for _ in 0..steps {
    for edit one in cluster { one.position = one.position + one.velocity.scale(dt / 2.0) }
    for i in 0..cluster.size {
      for j in 0..cluster.size {
        r = cluster[j].position - cluster[i].position
        kick = dt * cluster[j].mass / (r.dot(r) + softening * softening).sqrt().powi(3)
        cluster[i].velocity = cluster[i].velocity + r.scale(kick)
      }
    }

    for edit one in cluster { one.position = one.position + one.velocity.scale(dt / 2.0) }
  }

  cluster
}

test "a cluster follows a plain integrator, on one core or several" {
  cluster = scattered(each(13, 70), 5)
  var evolution = Evolution(cluster, Physics { softening: 0.1 }, 0.25, 0.005)
  for _ in 0..2 { evolution.advance_to_snapshot() }
  expect largest_gap(evolution.stars, leapfrog(cluster, 0.5, 0.1, 400)) < 1e-5
}

test "every star reaches the snapshot, with its mass" (count: FewStars, seed: Int) {
  cluster = scattered(count, seed)
  after = evolve(cluster, 0.1, Physics { softening: 0.01 }).stars
  expect after.map(one => one.mass) == cluster.map(one => one.mass)
  for index, one in after {
    expect one.is_finite() and one.position != cluster[index].position
  }
}

// Hill's equations have an exact solution for a lone star: an ellipse that drifts along the orbit.
test "a lone star follows its epicycle, to fourth order" {
  physics = Physics { galaxy: Galaxy { spin: 0.5 } }
  lone = [star(1.0, [3.0, 0.0, 1.0], [0.0, -2.5, 0.0])]
  exact = [star(1.0, [2.0 + F64(5).cos(), -15.0 - 2.0 * F64(5).sin(), F64(5).cos()])]
  coarse = largest_gap(evolve(lone, 10.0, physics, 0.01).stars, exact)
  fine = largest_gap(evolve(lone, 10.0, physics, 0.0025).stars, exact)
  expect coarse < 1e-4 and coarse / fine > 12.0
}

test "energy is kept, with a galaxy or without" {
  physics = Physics { softening: 0.01, galaxy: Galaxy { spin: each(0.0, 0.1) } }
  cluster = scattered(24, each(1..4))
  before = Energy.of(cluster, physics.softening, physics.galaxy)
  after = Energy.of(evolve(cluster, 5.0, physics).stars, physics.softening, physics.galaxy)
  expect (after.total() - before.total()).abs() < 1e-5 * before.mutual.abs()
}

// Only their rounding differs, so the two take the same steps, and end far closer to each other
// than to the true orbits. `unit` is the cluster's size.
fn expect_plain_answers(cluster: [Star], physics: Physics, interval: Positive, unit: F64 = 1.0) {
  var evolution = Evolution(cluster, physics, interval, 0.01)
  for _ in 0..2 { evolution.advance_to_snapshot() }
  (expected, steps) = plain.evolve(cluster, physics, interval, 0.01, 2)
  expect evolution.steps == steps
  expect largest_gap(evolution.stars, expected) < 1e-11 * unit
  for index, one in evolution.stars {
    expect (one.velocity - expected[index].velocity).length() < 1e-9
  }
}

test "any stars take the plain version's steps" (count: FewStars, seed: Int, has_galaxy: Bool) {
  galaxy = Galaxy { spin: if has_galaxy { 0.3 } else { 0.0 } }
  expect_plain_answers(scattered(count, seed), Physics { softening: 0.01, galaxy }, 0.1)
}

test "a Plummer sphere with a hard binary takes the plain version's steps" {
  var cluster = plummer.generate(equal_masses(each(15, 128, 300)), 1)
  host = cluster[9]
  cluster.push(Star {
    mass: 0.02,
    position: host.position + vec3(0.004, 0.0, 0.0),
    velocity: host.velocity + vec3(0.0, 1.5, 0.5),
  })

  expect_plain_answers(cluster, Physics { softening: 0.001, galaxy: Galaxy { spin: 0.1 } }, 0.01)
}

test "one star that's listed twice takes the plain version's steps" {
  expect_plain_answers(
    List.filled(2, star(1.0, [1.0; 3], [0.5; 3])),
    Physics { softening: 0.001 },
    1.0,
  )
}

test "stars in very large and very small units take the plain version's steps" {
  unit = each(1e-30, 1e-20, 1e-19, 1e-18, 1e16, 1e18, 1e19, 1e30)
  cluster = scattered(27, 3).map(one => Star {
    mass: one.mass * unit,
    position: one.position.scale(unit),
    velocity: one.velocity,
  })

  expect_plain_answers(cluster, Physics {}, 0.1 * unit, unit)
}

test "a pair that parts to a vast distance takes the plain version's steps" {
  pair = [star(1e15, [0.0; 3]), star(1e15, [1e15, 0.0, 0.0], [0.0, 2.02, 0.0])]
  expect_plain_answers(pair, Physics {}, 1e21, 1e21)
}

test "stars whose softening is too long to estimate take the plain version's steps" {
  pair = [star(1e36, [0.0; 3]), star(1e36, [1e12, 0.0, 0.0])]
  expect_plain_answers(pair, Physics { softening: 1e20 }, 5e11, 1e12)
}
