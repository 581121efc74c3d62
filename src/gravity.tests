import vectors { vec3 }
import ./estimate
import ./helpers { FewStars, scattered, star }

const tolerance = 1e-12

// The inner half of the plain double loop: one term for each other star.
fn plain_terms(cluster: [Star], index: Size, softening: F64) -> List<Pull> {
  var terms = List<Pull>()
  for j, other in cluster {
    if j == index { continue }
    r = other.position - cluster[index].position
    v = other.velocity - cluster[index].velocity
    distance = (r.dot(r) + softening * softening).sqrt()
    terms.push(Pull {
      acceleration: r.scale(other.mass / distance.powi(3)),
      jerk: v.scale(other.mass / distance.powi(3))
        - r.scale(3.0 * other.mass * r.dot(v) / distance.powi(5)),
      potential: -other.mass / distance,
    })
  }

  terms
}

// Terms can cancel, so the error is measured against their sizes and not against their sum.
fn is_sum_of(found: Vector, terms: [Vector]) -> Bool {
  var total = vec3(0.0, 0.0, 0.0)
  for term in terms { total = total + term }
  (found - total).length() <= tolerance * terms.sum(term => term.length())
}

fn expect_plain_pull(pull: Pull, terms: [Pull]) {
  expect is_sum_of(pull.acceleration, terms.map(term => term.acceleration))
  expect is_sum_of(pull.jerk, terms.map(term => term.jerk))
  potential = terms.sum(term => term.potential)
  expect (pull.potential - potential).abs() <= tolerance * potential.abs()
}

fn expect_plain_forces(cluster: [Star], softening: Softening) {
  blocks = pack(cluster)
  is_in_reach = cluster.all(one => one.position.length() <= estimate.max_reach)
  for index in 0..cluster.size {
    terms = plain_terms(cluster, index, softening)
    expect_plain_pull(pull_on(blocks, index, softening), terms)
    if is_in_reach {
      expect_plain_pull(estimate.pull_on(blocks, index, softening), terms)
    }
  }
}

test "forces match a plain double loop" (count: FewStars, seed: Int, soft: Bool) {
  expect_plain_forces(scattered(count, seed), if soft { 0.05 } else { 0.0 })
}

test "they match however full the last block is" {
  expect_plain_forces(scattered(each(1..26), 1), 0.0)
}

test "they match in a larger cluster" { expect_plain_forces(scattered(301, 2), 0.001) }

test "they match in very large and very small units" {
  unit = each(1e-30, 1e-20, 1e-19, 1e-18, 1e16, 1e30)
  cluster = scattered(11, 3).map(one => Star { ..one, position: one.position.scale(unit) })
  expect_plain_forces(cluster, 0.0)
}

test "a star at the origin isn't pulled by the empty lanes there" {
  blocks = pack([star(1.0, [0.0, 0.0, 0.0]), star(8.0, [2.0, 0.0, 0.0], [1.0, 3.0, 0.0])])
  expect pull_on(blocks, 0, 0.0)
    == Pull { acceleration: vec3(2.0, 0.0, 0.0), jerk: vec3(-2.0, 3.0, 0.0), potential: -4.0 }
}

test "softened stars may share a place" {
  expect_plain_forces([star(1.0, [1.0, 1.0, 1.0]), star(2.0, [1.0; 3], [0.0, 1.0, 0.0])], 0.1)
}
