// Draws stars' masses by Kroupa's law (2001). They're in solar masses.
import random { Rng }
import ./stars { Positive }

pub data Limits { low: F64, high: F64 } where 0.01 <= low <= high <= 150.0

Limits is Shown {
  fn text(self) -> Text { "{@low}:{@high}" }
}

pub Limits is FromText {
  misfit = "has to be LOW:HIGH, with 0.01 <= LOW <= HIGH <= 150"

  fn read(text: Str) -> Limits? {
    (before, after) = text.cut(':')
    (low, high) = (try before.to_float(), try (try after).to_float())
    if 0.01 <= low <= high <= 150.0 { Limits { low, high } } else { none }
  }
}

// The masses where the law's slope changes.
const first_bend = 0.08
const second_bend = 0.5

// A seed's first stream places the stars, so these come from its second.
pub fn draw(limits: Limits, count: Size, seed: Int) -> List<Positive> {
  claim result.size == count
  claim every mass in result { limits.low <= mass <= limits.high }

  var rng = random.stream(seed, 1), masses = List<Positive>()
  for _ in 0..count { masses.push(draw_mass(edit rng, limits)) }
  masses
}

// Tries masses that are spread evenly in their logarithm, and keeps each by how common it is.
fn draw_mass(edit rng: Rng, limits: Limits) -> Positive {
  claim limits.low <= result <= limits.high

  peak = density(first_bend.clamp(limits.low, limits.high))
  loop {
    mass = limits.low * (limits.high / limits.low).pow(rng.float())
    is_within = limits.low <= mass <= limits.high  // Rounding could take it just outside.
    if is_within and peak * rng.float() < density(mass) { return mass }
  }
}

// dN/d(ln m), which is m times dN/dm. It's highest at the first bend.
fn density(mass: F64) -> F64 {
  if mass < first_bend { return (mass / first_bend).pow(0.7) }
  if mass <= second_bend { return (mass / first_bend).pow(-0.3) }
  (second_bend / first_bend).pow(-0.3) * (mass / second_bend).pow(-1.3)
}
