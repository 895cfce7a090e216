import ./samples { at }

// The tests are named a, b, c and so on.
fn standing_name(forces: [Int]) -> Text {
  rows = List.filled_by(forces.size, i => {
    Test { name: "abcde"[i..i + 1], point: at(1, 2), force: forces[i] }
  })

  standing = standing_tests(rows)
  expect standing.size == 1 and standing == standing_tests(rows.reversed())
  standing[at(1, 2)].name
}

test "the middle test by force stands for its point, or the earlier of two" {
  expect standing_name([5]) == "a"
  expect standing_name([9, 7]) == "b"
  expect standing_name([140, 90, 100]) == "c"
  expect standing_name([4, 3, -1, 2]) == "d"
}

test "equal forces go by name" {
  expect standing_name([5, 5]) == "a"
  expect standing_name([5, 5, 5]) == "b"
  expect standing_name([5, 9, 5, 5, 5]) == "d"
}
