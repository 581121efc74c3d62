import ./helpers { star }

test "the tide balances the cluster at the tidal radius" {
  galaxy = Galaxy.with_tidal_radius(4.0, 8.0)
  expect galaxy.pull(vec3(4.0, 0.0, 0.0), vec3(0.0, 0.0, 0.0)).x.is_near(8.0 / 16.0, 1e-15)
}

test "a star at rest in the turning axes is really going around" {
  expect Galaxy { spin: 0.5 }.unturned_velocity(star(1.0, [2.0, 4.0, 9.0])) == vec3(-2.0, 1.0, 0.0)
}
