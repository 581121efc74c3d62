// Each star's nearest neighbors, which show where the pairs are and where the cluster is densest.
import parallel
import ./stars { Star }

pub data Neighbor { star: Size, distance: F64 }

// Six is the usual number for a density. Among a handful of stars that would reach them all.
const most_neighbors = 6

// A list for each star, nearest first. Of two that are equally near, the earlier star comes first.
pub fn find(cluster: [Star]) -> List<List<Neighbor>> {
  count = min(most_neighbors, cluster.size / 2)
  parallel.filled_by(cluster.size, index => nearest(cluster, index, count))
}

fn nearest(cluster: [Star], index: Size, count: Size) -> List<Neighbor> {
  position = cluster[index].position
  var found = List<(Size, F64)>()  // each with its distance squared, which needs no square root
  for at, other in cluster {
    if at == index { continue }
    square = (other.position - position).length_squared()
    if found.size == count and square >= found[count - 1].1 { continue }

    found.insert(found.partition_point(kept => kept.1 <= square), (at, square))
    found.truncate(count)
  }

  found.map(((star, square)) => Neighbor { star, distance: square.sqrt() })
}
