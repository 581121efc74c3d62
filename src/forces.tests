import ./helpers { FewStars, scattered, star }
import ./plain
import ./stars { Star }

// Estimates twice, so that both directions are tried, and scratch space is used again.
fn expect_plain_forces(cluster: [Star], due: Size, shares: Size, softening: Softening) {
  motions = gravity.pack(cluster)
    .map(block => Motions { mass: block.mass, position: block.position, velocity: block.velocity })
  terms = List.filled_by(due, index => plain.terms_on(cluster, index, softening))
  var forces = Forces(motions.size)
  for is_exact in [false, false, true] {
    if is_exact { forces.stop_estimating() }
    job = Job { due, now: Instant { tick: 0.0, tick_length: 1.0 }, softening }
    forces.sum_in_shares(motions, job, min(shares, motions.size), 2)
    for index in 0..due {
      plain.expect_sum(forces.on_block(index / lanes).get(index % lanes), terms[index])
    }
  }
}

type FewShares = Int where 1 <= it <= 5

test "forces match a plain double loop" (
  count: FewStars,
  due: FewStars,
  shares: FewShares,
  seed: Int,
  soft: Bool,
) {
  expect_plain_forces(
    scattered(count, seed),
    min(due, count),
    shares,
    if soft { 0.05 } else { 0.0 },
  )
}

test "forces match however full the last block is" {
  count = each(1..26)
  expect_plain_forces(scattered(count, 1), count, each(1, 2), 0.0)
}

test "forces match however many stars are due" {
  expect_plain_forces(scattered(43, 4), each(1..=43), each(1, 4), 0.0)
}

test "forces match in a larger cluster" {
  expect_plain_forces(scattered(301, 2), each(150, 301), each(1, 4, max_shares), 0.001)
}

// One pair has no other terms to hide its error behind.
test "a pair matches at every distance in reach, even where an F32 runs out of digits" {
  var distance = 1e-25
  while distance < estimate.max_reach {
    pair = [star(1.0, [-distance, 0.0, 0.0]), star(2.0, [distance, 0.0, 0.0], [3.0, 1.0, 0.0])]
    expect_plain_forces(pair, 2, 1, 0.0)
    distance *= 1.03
  }
}

test "whole blocks' forces match, even where an F32 runs out of digits" {
  unit = each(1e-30, 1e-20, 1e-19, 1e-18, 1e16)
  cluster = scattered(27, 3).map(one => Star { ..one, position: one.position.scale(unit) })
  expect_plain_forces(cluster, 19, each(1, 2), 0.0)
}

test "a star at the origin isn't pulled by the empty lanes there" {
  expect_plain_forces([star(1.0, [0.0; 3])] + scattered(18, 5), each(1, 19), each(1, 2), 0.0)
}

test "softened stars may share a place" {
  cluster = List.filled_by(17, k => star(1.0, [1.0; 3], [0.0, F64(k), 0.0]))
  expect_plain_forces(cluster, 17, 1, 0.1)
}
