import ./helpers { equal_masses, scattered }

fn expect_balanced(cluster: [Star], mass: F64, radius: F64) {
  expect stars.total_mass(cluster).is_near(mass, 1e-12 * mass)
  (found, unit) = (Energy.of(cluster, 0.0, Galaxy {}), mass * mass / radius)
  expect (found.mutual / unit).is_near(-0.5, 1e-12) and (found.kinetic / unit).is_near(0.25, 1e-12)
  tolerance = 1e-12 / F64(cluster.size)
  for axis in 0..3 {
    moment = cluster.sum(star => star.mass * star.position.component(axis))
    momentum = cluster.sum(star => star.mass * star.velocity.component(axis))
    expect moment.abs() < tolerance * mass * radius
    expect momentum.abs() < tolerance * (mass * unit).sqrt()
  }
}

test "a cluster is at rest at the origin, in Hénon's units" (more: u8, seed: Int) {
  count = 2 + Int(more) % 50
  cluster = generate(equal_masses(count), seed)
  expect cluster.size == count
  expect_balanced(cluster, 1.0, 1.0)
}

test "the seed decides the cluster" {
  expect generate(equal_masses(10), 1) == generate(equal_masses(10), 1)
    and generate(equal_masses(10), 1) != generate(equal_masses(10), 2)
}

test "a seed gives the same stars as it always has" {
  expect generate(equal_masses(3), 2)[2] == Star {
    mass: 1.0 / 3.0,
    position: vec3(-0.26498819537191715, 0.3553414724706544, -0.26690096675119146),
    velocity: vec3(-0.0822211720826527, 0.664483507352064, 0.6320603810381447),
  }
}

// In these units, 10%, 50% and 90% of a Plummer sphere are within 0.309, 0.769 and 2.18.
test "the stars have Plummer's profile, and no direction is favored" {
  cluster = generate(equal_masses(2000), 1)
  for (radius, share) in [(0.309, 0.1), (0.769, 0.5), (2.18, 0.9)] {
    inside = cluster.count(star => star.position.length() < radius)
    expect (F64(inside) / 2000.0).is_near(share, 0.03)
  }

  for axis in 0..3 {
    mean_square = cluster.sum(star => star.mass * star.velocity.component(axis).powi(2))
    expect mean_square.is_near(1.0 / 6.0, 0.015)
  }
}

test "a star's mean square speed is a quarter of its escape speed's square" {
  var rng = random.new(1), total = 0.0
  for _ in 0..5000 { total += draw_speed_fraction(edit rng).powi(2) }
  expect (total / 5000.0).is_near(0.25, 0.01)
}

test "whatever its masses, a cluster is at rest at the origin, in balance" (more: u8, seed: Int) {
  masses: List<Positive> = scattered(2 + Int(more) % 50, seed).map(star => 40.0 * star.mass)
  shares = generate(masses, seed)
  expect_balanced(shares, 1.0, 1.0)

  whole = with_masses(shares, masses)
  expect whole.map(star => star.mass) == masses
  expect_balanced(whole, masses.sum(mass => mass), 1.0)
}

test "at any size, a cluster is at rest at the origin, in balance" {
  radius = each(1e-100, 0.8, 8.0, 1e100)
  masses: List<Positive> = [0.01, 150.0, 2.0, 0.3]
  expect_balanced(with_masses(resized(generate(masses, 1), radius), masses), 152.31, radius)
}
