import ./samples { Small, at, outline_of }

test "the outline stops at the points along a side, and leaves out those within" {
  corners = [at(0, 0), at(1, 0), at(2, 0), at(2, 2), at(0, 2), at(0, 1)]
  sides = sides_around(Set.of(corners + [at(1, 1)]))
  expect Set.of(sides)
    == Set.of(List.filled_by(6, i => Side { from: corners[i], to: corners[(i + 1) % 6] }))
}

test "one point or none has no outline" {
  expect sides_around(Set()).is_empty() and sides_around(Set.of([at(1, 1)])).is_empty()
}

test "the outline is the one that trying every pair of points finds" (pairs: List<(Small, Small)>) {
  points = Set.of([at(0, 0), at(1, 0), at(0, 1)] + pairs.map(((load, angle)) => at(load, angle)))
  expect Set.of(sides_around(points).map(side => (side.from, side.to))) == outline_of(points.keys())
}
