// Which of the stars are the cluster, and so where it is.
import ./evolution { Physics }
import ./members
import ./neighbors { Neighbor }
import ./shape { Bulk }
import ./stars { Star, Vector }

// If the cluster isn't whole, there's nothing to go by but where its stars are densest.
pub fn center(
  cluster: [Star],
  near: [List<Neighbor>],
  potentials: [F64],
  escape_radius: F64,
  physics: Physics,
) -> Vector {
  bulk = whole_cluster(cluster, near, potentials, physics).map(bound => Bulk.of(bound))
  shape.center(cluster, near, escape_radius, bulk)
}

// The stars that are bound together, if they have most of the mass. One star isn't a cluster.
fn whole_cluster(
  cluster: [Star],
  near: [List<Neighbor>],
  potentials: [F64],
  physics: Physics,
) -> List<Star>? {
  bound =
    members.find(cluster, near, potentials, shape.middle(cluster), F64.infinity(), physics).stars
  if bound.size < 2 or stars.total_mass(bound) <= 0.5 * stars.total_mass(cluster) { return none }
  bound
}
