// Generates a Plummer sphere, by the method of Aarseth, Hénon and Wielen (1974).
import math { tau }
import random { Rng }
import vectors { vec3 }
import ./energy { Energy }
import ./galaxy { Galaxy }
import ./stars { Positive, Star, Vector }

pub type Count = Int where it >= 2, "has to be at least 2"

// The model has no edge. Its outermost thousandth is left out, as is usual.
const mass_kept = 0.999

// The cluster is at rest at the origin, in Hénon's units: its mass is 1, its kinetic energy 1/4 and
// its potential energy -1/2, without softening. Its stars share that mass in proportion to
// `masses`.
pub fn generate(masses: [Positive], seed: Int) -> List<Star> {
  require masses.size >= 2

  total = masses.sum(mass => mass)
  var rng = random.new(seed), cluster = List<Star>()
  var middle = vec3(0.0, 0.0, 0.0), drift = vec3(0.0, 0.0, 0.0)
  for mass in masses {
    star = draw_star(edit rng, mass / total)
    middle = middle + star.position.scale(star.mass)
    drift = drift + star.velocity.scale(star.mass)
    cluster.push(star)
  }

  for edit star in cluster {
    star.position = star.position - middle
    star.velocity = star.velocity - drift
  }

  // A seed has to give the same stars to the last digit, however the faster sums are tuned.
  drawn = Energy.with_potentials(cluster, energy.exact_potentials(cluster, 0.0), Galaxy {})
  for edit star in cluster {
    star.position = star.position.scale(drawn.mutual / -0.5)
    star.velocity = star.velocity.scale((0.25 / drawn.kinetic).sqrt())
  }

  cluster
}

// Gives a generated cluster's stars the very masses that it was made from, and speeds to suit.
pub fn with_masses(cluster: [Star], masses: [Positive]) -> List<Star> {
  require masses.size == cluster.size

  speedup = masses.sum(mass => mass).sqrt()
  List.filled_by(cluster.size, index => Star {
    mass: masses[index],
    position: cluster[index].position,
    velocity: cluster[index].velocity.scale(speedup),
  })
}

// A generated cluster with another virial radius, and speeds to suit.
pub fn resized(cluster: [Star], radius: Positive) -> List<Star> {
  cluster.map(star => Star {
    mass: star.mass,
    position: star.position.scale(radius),
    velocity: star.velocity.scale(1.0 / radius.sqrt()),
  })
}

fn draw_star(edit rng: Rng, mass: F64) -> Star {
  radius = 1.0 / ((mass_kept * rng.float()).pow(-2.0 / 3.0) - 1.0).sqrt()
  escape_speed = (2.0 / radius.hypot(1.0)).sqrt()
  speed = draw_speed_fraction(edit rng) * escape_speed
  position = draw_direction(edit rng).scale(radius)
  Star { mass, position, velocity: draw_direction(edit rng).scale(speed) }
}

// A fraction q of the escape speed has the density q²(1 - q²)^3.5, which stays under 0.1.
fn draw_speed_fraction(edit rng: Rng) -> F64 {
  loop {
    q = rng.float()
    if 0.1 * rng.float() < q * q * (1.0 - q * q).pow(3.5) { return q }
  }
}

fn draw_direction(edit rng: Rng) -> Vector {
  z = 2.0 * rng.float() - 1.0
  angle = tau * rng.float()
  across = (1.0 - z * z).sqrt()
  vec3(across * angle.cos(), across * angle.sin(), z)
}
