// The galaxy's pull, by Hill's equations. The origin is on a circular orbit around a distant point
// mass, and the axes turn with it: x points away from the galaxy, and y along the orbit.
import vectors { vec3 }
import ./stars { Positive, Star, Vector }

// The orbit's angular speed. At 0 there's no galaxy, and the axes don't turn.
pub data Galaxy { spin: F64 = 0.0 }

// The galaxy whose tide balances the pull of `mass` at `radius` along x.
pub fn Galaxy.with_tidal_radius(radius: Positive, mass: F64) -> Galaxy {
  Galaxy { spin: (mass / (3.0 * radius)).sqrt() / radius }
}

// Where the tide of an orbit with this angular speed balances the pull of `mass`. The roots are
// taken first, so that nothing overflows unless the radius does.
pub fn tidal_radius(spin: F64, mass: F64) -> F64 { (mass / 3.0).cbrt() / spin.cbrt().powi(2) }

// Adds the tidal, centrifugal and Coriolis terms to `plus`. They're linear, so a velocity and an
// acceleration in place of the position and the velocity give the jerk.
pub inline fn Galaxy.pull(
  self,
  position: Vector,
  velocity: Vector,
  plus: Vector = vec3(0.0, 0.0, 0.0),
) -> Vector {
  (coriolis, tide) = (2.0 * @spin, @spin * @spin)
  vec3(
    position.x.mul_add(3.0 * tide, velocity.y.mul_add(coriolis, plus.x)),
    velocity.x.mul_add(-coriolis, plus.y),
    position.z.mul_add(-tide, plus.z),
  )
}

// For each unit of mass. The Coriolis force does no work, so it has no part in this.
pub fn Galaxy.potential(self, position: Vector) -> F64 {
  turning = position.scale(@spin)
  0.5 * (turning.z * turning.z - 3.0 * turning.x * turning.x)
}

// The star's velocity as it's seen from axes that don't turn.
pub fn Galaxy.unturned_velocity(self, star: Star) -> Vector {
  star.velocity + vec3(-star.position.y, star.position.x, 0.0).scale(@spin)
}
