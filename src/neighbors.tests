import ./helpers { FewStars, scattered, star }

test "neighbors match a full sort" (count: FewStars, seed: Int) {
  cluster = scattered(count, seed)
  for index, near in find(cluster) {
    sorted = List
      .filled_by(count, at => at)
      .filter(at => at != index)
      .sorted_by(at => (cluster[at].position - cluster[index].position).length())
    expect near.map(neighbor => neighbor.star) == sorted.first_items(min(6, count - 1))
  }
}

test "a tie goes to the earlier star" {
  line = [star(1.0, [-1.0, 0.0, 0.0]), star(1.0, [0.0; 3]), star(1.0, [1.0, 0.0, 0.0])]
  expect find(line)[1] == [Neighbor { star: 0, distance: 1.0 }, Neighbor { star: 2, distance: 1.0 }]
}

test "stars too far apart to measure are still neighbors" {
  far = [star(1.0, [-1e200, 0.0, 0.0]), star(1.0, [1e200, 0.0, 0.0])]
  expect find(far)[0] == [Neighbor { star: 1, distance: F64.infinity() }]
}
