import ./helpers { star }

test "the tide balances the cluster at the tidal radius" {
  galaxy = Galaxy.with_tidal_radius(4.0, 8.0)
  expect galaxy.pull(vec3(4.0, 0.0, 0.0), vec3(0.0, 0.0, 0.0)).x.is_near(8.0 / 16.0, 1e-15)
}

test "an orbit's tidal radius gives that orbit's galaxy" {
  (spin, mass) = (each(1e-150, 0.03, 7.0, 1e150), each(1e-30, 1.0, 1e30))
  expect Galaxy.with_tidal_radius(tidal_radius(spin, mass), mass).spin.is_near(spin, 1e-14 * spin)
}

test "a star at rest in the turning axes is really going around" {
  expect Galaxy { spin: 0.5 }.unturned_velocity(star(1.0, [2.0, 4.0, 9.0])) == vec3(-2.0, 1.0, 0.0)
}
