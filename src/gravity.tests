import vectors { vec3 }
import ./helpers { FewStars, scattered, star }
import ./plain

fn expect_plain_forces(cluster: [Star], softening: Softening) {
  blocks = pack(cluster)
  for index in 0..cluster.size {
    plain.expect_sum(pull_on(blocks, index, softening), plain.terms_on(cluster, index, softening))
  }
}

test "forces match a plain double loop" (count: FewStars, seed: Int, soft: Bool) {
  expect_plain_forces(scattered(count, seed), if soft { 0.05 } else { 0.0 })
}

test "forces match however full the last block is" {
  expect_plain_forces(scattered(each(1..26), 1), 0.0)
}

test "forces match in a larger cluster" { expect_plain_forces(scattered(301, 2), 0.001) }

test "forces match in very large and very small units" {
  unit = each(1e-30, 1e-20, 1e-19, 1e-18, 1e16, 1e30)
  cluster = scattered(11, 3).map(one => Star { ..one, position: one.position.scale(unit) })
  expect_plain_forces(cluster, 0.0)
}

test "a star at the origin isn't pulled by the empty lanes there" {
  blocks = pack([star(1.0, [0.0, 0.0, 0.0]), star(8.0, [2.0, 0.0, 0.0], [1.0, 3.0, 0.0])])
  expect pull_on(blocks, 0, 0.0)
    == Pull { acceleration: vec3(2.0, 0.0, 0.0), jerk: vec3(-2.0, 3.0, 0.0), potential: -4.0 }
}

test "softened stars may share a place" {
  expect_plain_forces([star(1.0, [1.0, 1.0, 1.0]), star(2.0, [1.0; 3], [0.0, 1.0, 0.0])], 0.1)
}
