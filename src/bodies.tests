import vectors { vec3 }
import ./evolution { Physics }
import ./helpers { FewStars, origin, scattered, star }

fn gathered(cluster: [Star], physics: Physics = Physics {}) -> List<Body> {
  gather(Population.of(cluster, physics), origin, 0.5)
}

fn sizes(cluster: [Star]) -> List<Size> { gathered(cluster).map(body => body.stars.size) }

const sun = star(0.997, [0.0; 3])

// Their Hill radius is a tenth of their distance, and 0.5 apart it takes a speed of 0.1095 to part.
test "two stars are one body if they're close, and aren't just flying past" {
  (apart, speed, expected): (F64, F64, List<Size>) =
    each((0.99, 0.0, [1, 2]), (1.01, 0.0, [1, 1, 1]), (0.5, 0.109, [1, 2]), (0.5, 0.11, [1, 1, 1]))
  pair = [star(0.002, [10.0, 0.0, 0.0]), star(0.001, [10.0 + apart, 0.0, 0.0], [0.0, speed, 0.0])]
  expect sizes([sun] + pair) == expected
}

test "a triple is one body, however fast its inner pair circles" {
  triple = [
    star(0.1, [1000.5, 0.0, 0.0], [0.0, 0.0, 0.7]),
    star(0.1, [1000.0, 0.0, 0.0], [0.0, 22.0, 0.0]),
    star(0.1, [1000.0001, 0.0, 0.0], [0.0, -22.0, 0.0]),
  ]
  expect sizes([sun] + triple) == [1, 3]
}

test "two stars that fly past each other hold each other little more than the cluster does" {
  pair = [star(0.002, [10.0, 0.0, 0.0]), star(0.001, [10.0, 1e-4, 0.0], [0.0, 0.0, 50.0])]
  found = gathered([sun] + pair)
  expect found.size == 3 and found[1..].all(body => body.potential.is_near(-0.15, 1e-9))
}

test "rounding never adds to the cluster's pull on a very tight pair" {
  pair = [star(0.003, [10.0, 0.0, 0.0]), star(0.001, [10.0, F64(10).powi(-each(1..=30)), 0.0])]
  expect -0.0997 <= gathered([sun] + pair)[1].potential <= 0.0
}

test "each star is in one body, whose motion and potential match plain sums" (
  count: FewStars,
  seed: Int,
) {
  // These are too slow to fly past each other.
  cluster = scattered(count, seed).map(one => Star { ..one, velocity: one.velocity.scale(1e-3) })
  found = gathered(cluster, Physics { softening: 0.05 })
  held = found.flat_map(body => body.stars)
  expect held.size == count and cluster.all(one => held.has(one))
  for body in found {
    var momentum = vec3(0.0, 0.0, 0.0), depth = 0.0
    for one in body.stars {
      momentum = momentum + one.velocity.scale(one.mass)
      for other in cluster.filter(other => not body.stars.has(other)) {
        depth -= one.mass * other.mass / (other.position - one.position).length().hypot(0.05)
      }
    }

    expect body.mass.is_near(stars.total_mass(body.stars), 1e-12)
    expect (body.velocity - momentum.scale(1.0 / body.mass)).length() < 1e-12
    deepest = -1.5 * stars.total_mass(cluster) / max(body.stars[0].position.length(), 0.5)
    expect body.potential.is_near(max(depth / body.mass, deepest), 1e-9)
  }
}
