// Stars, and the first lines of their files, for the tests of several modules.
import random
import vectors { vec3 }
import ./stars { Positive, Star, Vector }

pub const header = "mass,x,y,z,vx,vy,vz\n"
pub const real_header = "mass_msun,x_pc,y_pc,z_pc,vx_kms,vy_kms,vz_kms\n"

pub const origin = vec3(0.0, 0.0, 0.0)

pub type FewStars = Int where 1 <= it <= 40

pub fn star(mass: Positive, position: [F64; 3], velocity: [F64; 3] = [0.0; 3]) -> Star {
  Star {
    mass,
    position: vec3(position[0], position[1], position[2]),
    velocity: vec3(velocity[0], velocity[1], velocity[2]),
  }
}

fn random_vector(edit rng: random.Rng, size: F64) -> Vector {
  vec3(rng.normal(), rng.normal(), rng.normal()).scale(size)
}

// Stars of unequal mass, from a dense middle out to a thin halo. Some are fast enough to leave.
pub fn scattered(count: Size, seed: Int) -> List<Star> {
  var rng = random.new(seed), cluster = List<Star>()
  for _ in 0..count {
    mass = rng.normal().exp() / F64(count)
    reach = rng.normal().exp()
    cluster.push(Star {
      mass,
      position: random_vector(edit rng, reach),
      velocity: random_vector(edit rng, 0.5),
    })
  }

  cluster
}

pub fn equal_masses(count: Size) -> List<Positive> { List.filled(count, 1.0) }
