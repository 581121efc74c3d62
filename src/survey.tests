import vectors { vec3 }
import ./galaxy { Galaxy }
import ./helpers { FewStars, equal_masses, scattered, star }
import ./plummer
import ./report

// A tight pair, and a third star that's as heavy as both.
fn trio(distance: F64, speed: F64) -> List<Star> {
  [
    star(0.5, [-0.125, 0.0, 0.0]),
    star(0.5, [0.125, 0.0, 0.0]),
    star(1.0, [0.0, distance, 0.0], [0.0, speed, 0.0]),
  ]
}

test "an escape is noted once, and undone if the star comes back" {
  var survey = Survey(trio(50.0, 0.0), Physics {}, 100.0)
  var changes = List<List<Size>>(), masses = List<F64>()
  for number, (distance, speed) in [
    (50.0, 5.0),
    (200.0, 5.0),
    (300.0, 5.0),
    (300.0, 0.0),
    (400.0, 5.0),
  ] {
    cluster = trio(distance, speed)
    snapshot = survey.observe(cluster, number, 10.0 * F64(number), 0)
    changes.push(snapshot.changed)
    masses.push(snapshot.remaining_mass)
  }

  expect changes == [[], [2], [], [2], [2]]
  expect masses == [2.0, 1.0, 1.0, 2.0, 1.0]
  expect survey.half_life == 10.0
}

test "the half-life goes by mass, and not by the number of stars" {
  (runaway_mass, half_life): (F64, F64?) = each((0.499, none), (0.5, 7.0))
  cluster = [
    star(1.0, [0.0; 3]),
    star(runaway_mass, [1000.0, 0.0, 0.0], [5.0, 0.0, 0.0]),
    star(runaway_mass, [-1000.0, 0.0, 0.0], [-5.0, 0.0, 0.0]),
  ]
  var survey = Survey(cluster, Physics {}, 100.0)
  expect survey.observe(cluster, 0, 7.0, 0).escaped_count() == 2
  expect survey.half_life == half_life
}

pub fn first_snapshot(
  cluster: [Star],
  escape_radius: F64,
  physics: Physics = Physics {},
) -> Snapshot {
  var survey = Survey(cluster, physics, escape_radius)
  survey.observe(cluster, 0, 0.0, 0)
}

test "the half-mass radius leaves out the stars that have escaped" {
  cluster = trio(1000.0, 5.0) + [star(1.0, [0.0, 0.0, 2000.0], [0.0, 0.0, 5.0])]
  snapshot = first_snapshot(cluster, 100.0)
  expect snapshot.escaped_count() == 2
  expect snapshot.half_mass_radius is some(radius) and radius.is_near(0.125, 1e-9)
}

test "a light binary that flies past a heavy star is what escapes" {
  cluster = [
    star(1000.0, [0.0; 3]),
    star(1.0, [200.0, 0.0, 0.0], [30.0, 0.0, 0.0]),
    star(1.0, [200.0, 0.125, 0.0], [30.0, 0.0, 0.0]),
  ]
  var survey = Survey(cluster, Physics {}, 100.0)
  snapshot = survey.observe(cluster, 0, 0.0, 0)
  expect snapshot.half_mass_radius == 0.0
  expect snapshot.changed == [1, 2] and survey.half_life is none
}

// The escaped stars turn into a dense knot, in the cluster or far from it.
test "wherever the escaped stars go, the center is that of the others alone" (
  count: FewStars,
  seed: Int,
  knot_x: u8,
) {
  before = scattered(count, seed).map(one => Star { ..one, velocity: one.velocity.scale(4.0) })
  var survey = Survey(before, Physics {}, 2.0), after = copy before, stayed = List<Star>()
  for index, standing in survey.observe(before, 0, 0.0, 0).standings {
    edit one = after[index]
    if standing.has_escaped {
      one.position = vec3(F64(knot_x), 0.0, 0.0) + one.position.scale(1e-3)
    } else {
      stayed.push(one)
    }
  }

  expect survey.observe(after, 1, 1.0, 0).center == first_snapshot(stayed, 2.0).center
}

test "if every star had escaped, they all count" {
  cluster = scattered(9, 1)
  var survey = Survey { ..Survey(cluster, Physics {}, 2.0), had_escaped: List.filled(9, true) }
  expect survey.observe(cluster, 1, 1.0, 0).center == first_snapshot(cluster, 2.0).center
}

test "a star that has returned counts again at the next snapshot" {
  var survey = Survey(trio(200.0, 5.0), Physics {}, 100.0), heights = List<F64>()
  for number, cluster in [trio(200.0, 5.0), trio(0.25, 5.0), trio(0.25, 5.0)] {
    heights.push(survey.observe(cluster, number, F64(number), 0).center.y)
  }

  expect heights[1] == 0.0 and heights[2] > 0.0
}

// These are too far apart for their pull to count, so their energy is half the speed squared.
fn parting(speed: F64) -> List<Star> {
  [star(0.5, [0.0, -1e30, 0.0], [0.0, -speed, 0.0]), star(0.5, [0.0, 1e30, 0.0], [0.0, speed, 0.0])]
}

test "the worst energy error is the largest so far, as a gain or a loss" {
  var survey = Survey(parting(2.0), Physics {}, 100.0), errors = List<F64?>(), worst = List<F64>()
  for number, speed in [2.0, 1.0, 2.0, 4.0, 3.0] {
    cluster = parting(speed)
    errors.push(survey.observe(cluster, number, F64(number), 0).energy_error)
    worst.push(survey.worst_error)
  }

  expect errors == [0.0, -0.75, 0.0, 3.0, 1.25]
  expect worst == [0.0, 0.75, 0.75, 3.0, 3.0]
}

test "an energy that stops being a number isn't forgotten" {
  physics = Physics { galaxy: Galaxy { spin: 1e100 } }
  var survey = Survey(parting(2.0), physics, 100.0)
  overflowing = [star(0.5, [0.0; 3]), star(0.5, [1e100, 0.0, 0.0], [1e200, 0.0, 0.0])]
  for cluster in [overflowing[..], parting(0.0)] {
    _ = survey.observe(cluster, 0, 0.0, 0)
    expect report.energy_warning(survey.worst_error) is not none
    expect survey.worst_error.is_nan()
  }
}

// The energy about the center of mass, from the pairs' differences alone, so with no center in it.
fn energy_of_pairs(cluster: [Star], spin: F64) -> F64 {
  var total = 0.0
  for index, a in cluster {
    for b in cluster[..index] {
      (r, v) = (a.position - b.position, a.velocity - b.velocity)
      motion = 0.5 * (v.length_squared() + spin * spin * (r.z * r.z - 3.0 * r.x * r.x))
      total += a.mass * b.mass * (motion / stars.total_mass(cluster) - 1.0 / r.length())
    }
  }

  total
}

type Triple = [i16; 3]

fn moved(cluster: [Star], place: Triple, speed: Triple) -> List<Star> {
  cluster.map(one => Star {
    ..one,
    position: one.position + vec3(F64(place[0]), F64(place[1]), F64(place[2])),
    velocity: one.velocity + vec3(F64(speed[0]), F64(speed[1]), F64(speed[2])),
  })
}

test "the energy error is the stars' own, wherever they are and however fast they all go" (
  count: FewStars,
  seed: Int,
  has_galaxy: Bool,
  places: [Triple; 2],
  speeds: [Triple; 2],
) {
  spin = if has_galaxy { 0.3 } else { 0.0 }
  cluster = scattered(count, seed)
  heated = cluster.map(one => Star { ..one, velocity: one.velocity.scale(3.0) })
  (before, after) = (moved(cluster, places[0], speeds[0]), moved(heated, places[1], speeds[1]))
  var survey = Survey(before, Physics { galaxy: Galaxy { spin } }, 2.0)
  found = survey.observe(after, 0, 0.0, 0).energy_error
  if count == 1 {
    expect found is none and survey.worst_error == 0.0
  } else {
    start = energy_of_pairs(before, spin)
    expected = (energy_of_pairs(after, spin) - start) / start.abs()
    expect found is some(error) and error.is_near(expected, 1e-9 * expected.abs())
    expect survey.worst_error.is_near(expected.abs(), 1e-9 * expected.abs())
  }
}

type Share = Int where 1 <= it <= 48

// At a speed of 49 they're exactly parabolic, and each star's part of that is a whole number.
fn passing(share: Share, speed: F64) -> List<Star> {
  [
    star(49.0 * F64(share), [0.0; 3]),
    star(49.0 * F64(49 - share), [2.0, 0.0, 0.0], [0.0, speed, 0.0]),
  ]
}

test "a parabolic pair's error is blank however it moves, and its drift still counts" (
  share: Share,
  speed: Triple,
) {
  var survey = Survey(moved(passing(share, 49.0), [0; 3], speed), Physics {}, 100.0)
  faster = moved(passing(share, 98.0), [0; 3], speed)
  expect survey.observe(faster, 0, 0.0, 0).energy_error is none
  expect survey.worst_error == 3.0
}

type Step = Int where 0 <= it <= 9

// A group beside or inside a cluster whose mass and size are 1. It has from 0.1% to 30% of that
// mass, is from 0.2 to 1e-5 across, and is up to 1,000 away.
data Group { count: FewStars, mass: Step, size: Step, away: Step, stir: Step, seed: Int }

fn Group.distance(self) -> F64 {
  [0.0, 0.3, 0.6, 1.0, 2.0, 5.0, 15.0, 30.0, 100.0, 1000.0][@away]
}

// Its stars as they'd be at rest at the origin.
fn Group.own_stars(self) -> List<Star> {
  (mass, size) = (0.3 * F64(0.53).powi(@mass), 0.2 / F64(3).powi(@size))
  drawn = stars.centered(scattered(@count, @seed))
  drawn.map(one => Star {
    mass: one.mass * mass / stars.total_mass(drawn),
    position: one.position.scale(0.5 * size / (1.0 + one.position.length())),
    velocity: one.velocity.scale(0.2 * F64(@stir) * (mass / size).sqrt()),
  })
}

// `pace` is its speed along x, as a multiple of the escape speed. If it's flying apart, it's that
// of its slowest star, or the cluster could really catch a part of it.
fn Group.stars(self, pace: F64) -> List<Star> {
  own = @own_stars()
  (mass, depths) = (stars.total_mass(own), energy.potentials(own, 0.0))
  distance = @distance()
  var speed = pace * (2.0 * (1.0 + mass) / distance.hypot(0.5)).sqrt(), holds_together = true
  for index, one in own {
    if 0.5 * one.velocity.length_squared() * mass > -depths[index] * (mass - one.mass) {
      holds_together = false
    }
  }

  if not holds_together {
    speed -= own.map(one => one.velocity.x).min() else panic("it has stars")
  }

  own.map(one => Star {
    ..one,
    position: one.position + vec3(0.6, 0.0, 0.8).scale(distance),
    velocity: one.velocity + vec3(speed, 0.0, 0.0),
  })
}

// The comet goes at half of its escape speed, so it soon shows an error in the cluster's velocity.
fn expect_bound_stars_remain(seed: Int, group: [Star], radius: F64) {
  cluster =
    plummer.generate(equal_masses(60), seed) + [star(1e-9, [0.0, 25.0, 0.0], [-0.14, 0.0, 0.0])]
  both = cluster + group
  found = first_snapshot(both, radius).standings
  pairs = binaries.find(Population.of(both, Physics {}))
  expect not found[60].has_escaped
  for index, alone in first_snapshot(cluster, radius).standings {
    is_carried_off = pairs.any(pair => pair.first == index and pair.second >= cluster.size)
    if alone.energy < -0.05 and not is_carried_off { expect not found[index].has_escaped }
  }
}

test "a light group that's passing or leaving never gets a bound star flagged" (
  seed: Int,
  group: Group,
  pace: Step,
  is_radius_small: Bool,
) {
  radius = if is_radius_small { 0.001 } else { 2.0 }
  expect_bound_stars_remain(seed, group.stars(2.0 * F64(1.5).powi(pace)), radius)
}

test "a group that's flying apart, or only just holds together, gets no bound star flagged" {
  (seed, group) = each(
    (0, Group { count: 13, mass: 0, size: 4, away: 0, stir: 9, seed: 8 }),
    (20, Group { count: 16, mass: 0, size: 1, away: 3, stir: 9, seed: 60 }),
  )
  expect_bound_stars_remain(seed, group.stars(2.0), 2.0)
}

// A group that's inside the cluster may draw the center part of the way there.
test "a light group, however dense, doesn't take the center from the cluster" (
  seed: Int,
  group: Group,
  pace: Step,
) {
  cluster = plummer.generate(equal_masses(60), seed)
  center = first_snapshot(cluster + group.stars(F64(pace)), 20.0).center
  expect shape.half_mass_radius(cluster, center) is some(found)
    and shape.half_mass_radius(cluster, first_snapshot(cluster, 20.0).center) is some(alone)
    and found < alone * if group.distance() < 5.0 { 1.75 } else { 1.15 }
}

// Two thirds of the mass has left since the last snapshot, so none of it is flagged yet.
test "the center stays on what's left of a cluster, though its tails outweigh it" (
  seed: Int,
  count: FewStars,
) {
  remnant = plummer.generate(equal_masses(count + 6), seed)
  tails = List.filled_by(100, k => {
    y = if k < 80 { 60.0 + 5.0 * F64(k) } else { -F64(k) * 7.0 + 500.0 }
    star(0.02, [0.0, y, 0.0], [0.0, 0.05 * y, 0.0])
  })

  center = first_snapshot(remnant + tails, 20.0).center
  expect remnant.any(one => one.position.length() >= center.length())
}

type Exponent = Int where -6 <= it <= 6

test "the escape radius only decides which of a whole cluster's unbound stars are flagged" (
  count: FewStars,
  seed: Int,
  exponent: Exponent,
) {
  cluster = plummer.generate(equal_masses(count + 1), seed)
  usual = first_snapshot(cluster, 20.0).standings

  // A handful can be just a hard binary and some stars that it leaves behind, which isn't whole.
  if 2 * usual.count(standing => standing.energy <= 0.0) <= cluster.size { return }

  radius = F64(10).powi(exponent)
  expect first_snapshot(cluster, radius).center == first_snapshot(cluster, 20.0).center
  expect (
    first_snapshot(cluster.reversed(), radius).center - first_snapshot(cluster, radius).center
  ).length() < 1e-9
  for index, standing in first_snapshot(cluster, radius).standings {
    expect standing.energy == usual[index].energy
  }
}

test "no escape radius lets a distant group pull the center from a few stars" (
  group: Group,
  exponent: Exponent,
) {
  first_mass = each(0.5, 0.6)
  pair = [star(first_mass, [0.25, 0.0, 0.0]), star(1.0 - first_mass, [-0.25, 0.0, 0.0])]
  distant = Group { ..group, away: max(group.away, 5) }.stars(3.0)
  expect first_snapshot(pair + distant, F64(10).powi(exponent)).center.length() <= 0.25
}
