// Some stars, with what each one's surroundings are among just those stars. That takes a look at
// every pair, so it's worked out once, and shared by all that's measured from it.
import ./energy
import ./evolution { Physics }
import ./neighbors { Neighbor }
import ./stars { Star }

pub data Population {
  stars: [Star],
  near: List<List<Neighbor>>,
  potentials: List<F64>,
  physics: Physics,
}

pub fn Population.of(cluster: [Star], physics: Physics) -> Population {
  from cluster

  Population {
    stars: cluster,
    near: neighbors.find(cluster),
    potentials: energy.potentials(cluster, physics.softening),
    physics,
  }
}
