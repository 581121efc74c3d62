import ./evolution { Physics }
import ./helpers { equal_masses, scattered, star }
import ./plummer

fn center_of(cluster: [Star], reach: F64 = 20.0) -> Vector {
  center_near_densest(Population.of(cluster, Physics {}), reach)
}

test "the center of one or two stars is their center of mass" {
  expect center_of([star(3.0, [1.0, 2.0, 3.0])]) == vec3(1.0, 2.0, 3.0)
  expect center_of([star(3.0, [0.0; 3]), star(1.0, [8.0, 0.0, 0.0])]) == vec3(2.0, 0.0, 0.0)
}

test "the center follows the cluster, and not a long tail of escaped stars" {
  place = vec3(5.0, -20.0, 1.0)
  var cluster = plummer.generate(equal_masses(100), 1)
    .map(one => Star { ..one, position: one.position + place })
  for k in 1..=200 { cluster.push(star(0.01, [0.0, 10.0 * F64(k), 0.0])) }
  expect (center_of(cluster) - place).length() < 0.3
}

test "the center stays on a remnant of a few stars" {
  var cluster = plummer.generate(equal_masses(each(2..=6)), 1)
  for k in 1..=10 { cluster.push(star(0.2, [1000.0 * F64(k), 0.0, 0.0])) }
  expect center_of(cluster).length() < 1.0
}

type Handful = Int where 1 <= it <= 6

test "of two small groups, the center is on a heavy one and not on a tight one" (
  heavy_count: Handful,
  light_count: Handful,
  seed: Int,
) {
  group = scattered(heavy_count + light_count, seed)
  cluster = List.filled_by(group.size, at => {
    within = group[at].position.scale(1.0 / (1.0 + group[at].position.length()))
    if at < heavy_count {
      Star { ..group[at], mass: 1.0, position: within }
    } else {
      Star { ..group[at], mass: 0.1, position: within.scale(1e-3) + vec3(100.0, 0.0, 0.0) }
    }
  })

  expect center_of(cluster).length() <= 1.0
}

test "stars in one place are the center" {
  expect center_of([star(1.0, [2.0; 3]), star(1.0, [2.0; 3]), star(2.0, [9.0; 3])])
    == vec3(2.0, 2.0, 2.0)
}

test "the center doesn't depend on the units" {
  unit = each(1e-100, 1e100)
  cluster = scattered(20, 1)
  scaled =
    cluster.map(one => Star { ..one, mass: one.mass * unit, position: one.position.scale(unit) })
  expect (center_of(scaled, 20.0 * unit).scale(1.0 / unit) - center_of(cluster)).length() < 1e-12
}
