// Which of the stars are the cluster, and so where it is.
import ./members
import ./population { Population }
import ./shape { Bulk }
import ./stars { Star, Vector }

// The cluster's center, and how far around there it's looked for.
pub data Place { center: Vector, reach: F64 }

// This many half-mass radii hold 95% of a Plummer sphere.
const radii_in_reach = 4.0

pub fn find(population: Population, escape_radius: F64) -> Place {
  // If it isn't whole, there's nothing to go by but the escape radius, and where it's densest.
  bound = whole_cluster(population)
    else return Place { center: shape.center(population, escape_radius), reach: escape_radius }

  bulk = Bulk.of(bound)
  var reach = radii_in_reach * bulk.radius

  // A star with half of the mass leaves the cluster no such radius, so its companion gives the
  // size.
  if bulk.radius == 0.0 {
    companion = bound.map(star => bulk.distance_to(star)).sorted()[1]
    reach = min(radii_in_reach * companion, escape_radius)
  }

  Place { center: shape.center(population, reach, bulk), reach }
}

// The stars that are bound together, if they have most of the mass. One star isn't a cluster.
fn whole_cluster(population: Population) -> List<Star>? {
  cluster = population.stars
  bound = members.find(population, shape.middle(cluster), F64.infinity()).stars
  if bound.size < 2 or stars.total_mass(bound) <= 0.5 * stars.total_mass(cluster) { return none }
  bound
}
