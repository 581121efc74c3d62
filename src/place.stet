// Which of the stars are the cluster, and so where it is.
import ./density
import ./members
import ./population { Population }
import ./shape
import ./stars { Star, Vector }

// The cluster's center, and how far around there it's looked for.
pub data Place { center: Vector, reach: F64 }

pub fn find(population: Population, escape_radius: F64) -> Place {
  match whole_cluster(population) {
    some(bound) => {
      middle = shape.middle(bound)
      reach = reach_of_whole(bound, middle, escape_radius)
      Place { center: density.center_near_middle(population, middle, reach), reach }
    }

    // There's nothing to go by but the escape radius, and where the stars are densest.
    none => Place {
      center: density.center_near_densest(population, escape_radius),
      reach: escape_radius,
    }
  }
}

// The stars that are bound together, if they have most of the mass. One star isn't a cluster.
fn whole_cluster(population: Population) -> List<Star>? {
  bound = members.bound_stars(population)
  half = 0.5 * stars.total_mass(population.stars)
  if bound.size < 2 or stars.total_mass(bound) <= half { return none }
  bound
}

// This many half-mass radii hold 95% of a Plummer sphere.
const radii_in_reach = 4.0

// A whole cluster is looked for by its own size.
fn reach_of_whole(bound: [Star], middle: Vector, escape_radius: F64) -> F64 {
  size = shape.half_mass_radius(bound, middle) else panic("there are stars")
  if size != 0.0 { return radii_in_reach * size }

  // A star at the middle has half of the mass, so its nearest companion has to give the size.
  distances = bound.map(star => (star.position - middle).length()).sorted()
  [_heavy_star, companion, ..] = distances else panic("a whole cluster has at least two stars")
  min(radii_in_reach * companion, escape_radius)
}
