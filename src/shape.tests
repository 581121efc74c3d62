import ./helpers { FewStars, origin, scattered, star }

test "half the mass is within the radius, and less is within any smaller one" (
  count: FewStars,
  seed: Int,
) {
  cluster = scattered(count, seed)
  radius = half_mass_radius(cluster, origin) else panic("there are stars")
  half = stars.total_mass(cluster) / 2.0
  expect stars.total_mass(cluster.filter(one => one.position.length() <= radius)) >= half
  expect stars.total_mass(cluster.filter(one => one.position.length() < radius)) < half
}

test "rounding doesn't move the middle of equal stars" {
  count = each(1..=30)
  line = List.filled_by(count, k => star(0.1, [0.0, F64(count - k), 0.0]))
  expect half_mass_radius(line, origin) == F64(count.ceil_div(2))
}

expect half_mass_radius([], origin) is none

test "the middle goes by mass, and is midway if the halves tie" {
  line = [star(1.0, [0.0, 5.0, -1.0]), star(1.0, [1.0, 3.0, -2.0]), star(1.0, [9e9, 4.0, -9.0])]
  expect middle(line) == vec3(1.0, 4.0, -2.0)
  expect middle(line[..2]) == vec3(0.5, 4.0, -1.5)
  expect middle(line + [star(3.1, [7.0; 3])]) == vec3(7.0, 7.0, 7.0)
}
