import ./helpers { FewStars, scattered, star }

test "each pair counts once" {
  pair = [star(2.0, [0.0; 3], [0.0, 3.0, 0.0]), star(10.0, [0.0, 0.0, 4.0])]
  expect Energy.of(pair, 0.0, Galaxy { spin: 0.5 })
    == Energy { kinetic: 9.0, mutual: -5.0, tidal: 20.0 }
  expect Energy.of(pair, 3.0, Galaxy {}).mutual == -4.0
}

test "a gain is a positive error, and there's none relative to 0" {
  bound = Energy { kinetic: 1.0, mutual: -5.0, tidal: 0.0 }
  expect Energy { ..bound, tidal: 1.0 }.error_since(bound) == 0.25
  expect bound.error_since(Energy { ..bound, kinetic: 5.0 }) is none
}

test "a drift is the error's size, or from 0 a fraction of the energies that canceled" {
  bound = Energy { kinetic: 1.0, mutual: -5.0, tidal: 0.0 }
  expect Energy { ..bound, tidal: -1.0 }.drift_since(bound) == 0.25
  for parabolic in [Energy { ..bound, kinetic: 5.0 }, Energy { ..bound, tidal: 4.0 }] {
    expect bound.drift_since(parabolic) == 0.8
  }

  still = Energy { kinetic: 0.0, mutual: 0.0, tidal: 0.0 }
  expect still.drift_since(still) == 0.0
}

test "potentials match the exact ones, in any units" (count: FewStars, seed: Int, soft: Bool) {
  for unit in [1e-30, 1e-20, 1e-19, 1.0, 1e17, 1e19, 1e30] {
    cluster = scattered(count, seed).map(one => Star { ..one, position: one.position.scale(unit) })
    softening = if soft { 0.05 * unit } else { 0.0 }
    found = potentials(cluster, softening)
    for index, exact in exact_potentials(cluster, softening) {
      expect (found[index] - exact).abs() <= 2e-15 * exact.abs()
    }
  }
}

test "a potential can leave out a star's partner" {
  line = [star(1.0, [0.0; 3]), star(7.0, [0.0; 3]), star(10.0, [0.0, 4.0, 0.0])]
  expect potential_without(line, 0, 1, 0.0) == -2.5 and potential_without(line, 1, 0, 3.0) == -2.0
}

test "potentials match the exact ones with a softening that's too long to estimate" {
  pair = [star(1.0, [0.0; 3]), star(2.0, [1.0, 0.0, 0.0])]
  expect potentials(pair, 1e25) == exact_potentials(pair, 1e25)
}
