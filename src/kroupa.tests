test "limits are read as LOW:HIGH" {
  expect Limits.read("0.01:150") == Limits { low: 0.01, high: 150.0 }
  expect Limits.read("3:3e0") == Limits { low: 3.0, high: 3.0 }
}

test "limits in any other form aren't read" {
  expect Limits.read(each("", ":", "1", "1:", ":1", "1:2:3", "1-2", "1,2", "a:b", "1 :2")) is none
}

test "limits that are out of range or out of order aren't read" {
  expect Limits.read(each("0.00999:1", "1:150.01", "2:1", "-1:1", "nan:1", "1:nan", "1:inf"))
    is none
}

test "from 0.08 to 10, the mean is 0.471, and 76.4% are under 0.5" {
  masses = draw(Limits { low: 0.08, high: 10.0 }, 200_000, 1)
  expect (masses.sum(mass => mass) / 200_000.0).is_near(0.471, 0.005)
  expect (F64(masses.count(mass => mass < 0.5)) / 200_000.0).is_near(0.764, 0.003)
}

// The integral of dN/dm from `low` to `high`, a piece at a time. The factors make the pieces meet.
fn number_between(low: F64, high: F64) -> F64 {
  [(0.0, 0.08, 1.0, -0.3), (0.08, 0.5, 0.08, -1.3), (0.5, 150.0, 0.04, -2.3)].sum(piece => {
    (start, end, factor, slope) = piece
    (from, to) = (low.clamp(start, end), high.clamp(start, end))
    factor * (to.pow(slope + 1.0) - from.pow(slope + 1.0)) / (slope + 1.0)
  })
}

// Kolmogorov's test. By chance, the gap would pass 0.014 about once in a thousand tries.
test "the masses follow the law, whichever of its pieces the limits take in" {
  (low, high) = each(
    (0.01, 150.0),
    (0.01, 0.07),
    (0.03, 0.3),
    (0.1, 0.4),
    (0.3, 0.8),
    (0.5, 2.0),
    (20.0, 150.0),
  )
  for rank, mass in draw(Limits { low, high }, 20_000, 1).sorted_by(mass => mass) {
    expect (number_between(low, mass) / number_between(low, high)).is_near(
      F64(rank) / 20_000.0,
      0.014,
    )
  }
}

test "equal limits give just that mass" {
  mass = each(0.01, 0.08, 0.1, 0.5, 3.0, 150.0)
  expect draw(Limits { low: mass, high: mass }, 50, 1).all(drawn => drawn == mass)
}

test "limits that are one digit apart give one or the other" {
  low = each(0.01, 0.08, 0.3, 149.0)
  high = low.nextafter(150.0)
  expect draw(Limits { low, high }, 50, 1).all(drawn => drawn == low or drawn == high)
}

test "the seed decides the masses" {
  limits = Limits { low: 0.08, high: 10.0 }
  expect draw(limits, 10, 1) == draw(limits, 10, 1) and draw(limits, 10, 1) != draw(limits, 10, 2)
}
