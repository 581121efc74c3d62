// The energy of all the stars, escaped or not. Only the integrator's errors change its total, which
// in a galaxy is the Jacobi integral.
import math
import parallel
import ./estimate
import ./galaxy { Galaxy }
import ./gravity { Softening }
import ./stars { Star }

// Each star's potential from all the others.
pub fn potentials(cluster: [Star], softening: Softening) -> List<F64> {
  if cluster.all(star => max(star.position.length(), softening) <= estimate.max_reach) {
    blocks = gravity.pack(cluster)
    found = parallel.filled_by(cluster.size, index => estimate.potential(blocks, index, softening))
    if found.all(potential => potential.is_finite()) { return found }
  }

  exact_potentials(cluster, softening)
}

pub fn exact_potentials(cluster: [Star], softening: Softening) -> List<F64> {
  blocks = gravity.pack(cluster)
  parallel.filled_by(cluster.size, index => gravity.pull_on(blocks, index, softening).potential)
}

// A star's potential from all the others but its partner. It's summed anew, since a tight partner's
// term may have rounded the rest away in the whole potential.
pub fn potential_without(cluster: [Star], index: Size, partner: Size, softening: Softening) -> F64 {
  var potential = 0.0
  for at, other in cluster {
    if at == index or at == partner { continue }
    square = (other.position - cluster[index].position).length_squared() + softening * softening
    potential -= other.mass / square.sqrt()
  }

  potential
}

pub data Energy { kinetic: F64, mutual: F64, tidal: F64 }

pub fn Energy.of(cluster: [Star], softening: Softening, host: Galaxy) -> Energy {
  Energy.with_potentials(cluster, potentials(cluster, softening), host)
}

pub fn Energy.with_potentials(cluster: [Star], depths: [F64], host: Galaxy) -> Energy {
  mutual = 0.5 * math.sum_of_pairs(cluster, depths, (star, depth) => star.mass * depth)
  Energy.with_mutual(cluster, mutual, host)
}

fn Energy.with_mutual(cluster: [Star], mutual: F64, host: Galaxy) -> Energy {
  Energy {
    kinetic: 0.5 * cluster.sum(star => star.mass * star.velocity.length_squared()),
    mutual,
    tidal: cluster.sum(star => star.mass * host.potential(star.position)),
  }
}

// The part of these stars' energy that's about their center of mass. The rest belongs to the whole
// cluster's place and motion, and could dwarf any error. The tide is linear, so each is conserved.
pub fn Energy.internal(self, cluster: [Star], host: Galaxy) -> Energy {
  Energy.with_mutual(stars.centered(cluster), @mutual, host)
}

pub fn Energy.total(self) -> F64 { @kinetic + @mutual + @tidal }

// The total's change, as a fraction of its size at the start, or none if it started at 0.
pub fn Energy.error_since(self, start: Energy) -> F64? {
  if start.total() == 0.0 { return none }
  (@total() - start.total()) / start.total().abs()
}

// The size of that error. If the total started at 0, it's a fraction of the energies that canceled
// there, so that a parabolic encounter that goes wrong is still noticed.
pub fn Energy.drift_since(self, start: Energy) -> F64 {
  if @error_since(start) is some(error) { return error.abs() }
  if @total() == 0.0 { 0.0 } else { @total().abs() / max(start.kinetic, start.mutual.abs()) }
}
