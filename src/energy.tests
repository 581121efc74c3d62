import ./helpers { star }

test "each pair counts once" {
  pair = [star(2.0, [0.0; 3], [0.0, 3.0, 0.0]), star(10.0, [0.0, 0.0, 4.0])]
  expect Energy.of(pair, 0.0, Galaxy { spin: 0.5 })
    == Energy { kinetic: 9.0, mutual: -5.0, tidal: 20.0 }
  expect Energy.of(pair, 3.0, Galaxy {}).mutual == -4.0
}

test "a gain is a positive error, and there's none relative to 0" {
  bound = Energy { kinetic: 1.0, mutual: -5.0, tidal: 0.0 }
  expect Energy { ..bound, tidal: 1.0 }.error_since(bound) == 0.25
  expect bound.error_since(Energy { ..bound, kinetic: 5.0 }) is none
}
