// Each star's nearest neighbors, which show where the pairs are and where the cluster is densest.
import parallel
import ./gravity { Block }
import ./rows { lanes }
import ./stars { Star }

pub data Neighbor { star: Size, distance: F64 }

// Six is the usual number for a density.
const most_neighbors = 6

// A list for each star, nearest first. Of two that are equally near, the earlier star comes first.
pub fn find(cluster: [Star]) -> List<List<Neighbor>> {
  count = min(most_neighbors, cluster.size - 1)
  blocks = gravity.pack(cluster)
  parallel.filled_by(cluster.size, index => nearest(blocks, cluster.size, index, count))
}

// Until the end, each distance is squared, which needs no square root.
simd fn nearest(blocks: [Block], size: Size, index: Size, count: Size) -> List<Neighbor> {
  position = blocks[index / lanes].position.get(index % lanes)
  var found = List<Neighbor>(), farthest = F64.infinity()
  found.reserve(count)
  for at, block in blocks {
    var squares = [0.0; lanes], near_lanes: u64 = 0
    for k in 0..lanes {
      squares[k] = (position - block.position.get(k)).length_squared()
    }

    for k in 0..lanes {
      near_lanes |= if squares[k] <= farthest { u64(1) << k } else { 0 }
    }

    while near_lanes != 0 {
      lane = near_lanes.trailing_zeros()
      near_lanes &= near_lanes - 1
      star = at * lanes + lane
      if star == index or star >= size { continue }

      square = (position - block.position.get(lane)).length_squared()
      keep_if_nearer(edit found, count, Neighbor { star, distance: square })
      if found.size == count { farthest = found[count - 1].distance }
    }
  }

  for edit neighbor in found { neighbor.distance = neighbor.distance.sqrt() }
  found
}

inline fn keep_if_nearer(edit found: List<Neighbor>, count: Size, neighbor: Neighbor) {
  if found.size < count {
    found.push(neighbor)
  } else if neighbor.distance >= found[count - 1].distance {
    return
  }

  var at = found.size - 1
  while at > 0 and found[at - 1].distance > neighbor.distance {
    found[at] = found[at - 1]
    at -= 1
  }

  found[at] = neighbor
}
