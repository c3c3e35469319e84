fn edges_of(pairs: [(Int, Int)]) -> List<Edge> {
  pairs.filter(((from, to)) => from != to).map(((from, to)) => Edge { from, to })
}

expect score([]) == 0

// A loop has four links and four stops, and a short cut across it adds no stop.
expect score(edges_of([(1, 2), (2, 3), (3, 4), (4, 1), (1, 3)])) == 4

test "the score is the largest cluster, until a link merges two" {
  apart = edges_of([(8, 9), (1, 2), (3, 2)])
  expect find(apart) == [[8, 9], [1, 2, 3]] and score(apart) == 3
  expect score(apart + edges_of([(9, 3)])) == 5
}

type FewStops = Int where 0 <= it < 12

// Every stop starts with its own label, and each link gives all of one label's stops the other's.
fn plain_score(edges: [Edge]) -> Int {
  var labels = List.filled_by(12, stop => stop)
  for edge in edges {
    (kept, lost) = (labels[edge.from], labels[edge.to])
    labels = labels.map(label => if label == lost { kept } else { label })
  }

  edges.map(edge => labels.count(label => label == labels[edge.from])).max() else 0
}

test "the score matches a plain model" (pairs: List<(FewStops, FewStops)>) {
  edges = edges_of(pairs.map(((from, to)) => (Int(from), Int(to))))
  expect score(edges) == plain_score(edges)
}

test "a very long route is one cluster" {
  expect score(List.filled_by(20_000, stop => Edge { from: stop + 1, to: stop })) == 20_001
}
