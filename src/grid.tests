test "a cord joins each pair of neighbors, and no other pair" {
  for one in 0..knot_count {
    for other in 0..knot_count {
      distance = (one / 5 - other / 5).abs() + (one % 5 - other % 5).abs()
      expect (cord_between(one, other) is not none) == (distance == 1)
    }
  }
}

test "no two cords join the same knots" {
  for cord in 0..cord_count {
    expect cord_between(ends(cord).first, ends(cord).second) == cord
    expect cord_between(ends(cord).second, ends(cord).first) == cord
  }
}

test "knots are named by column and row" {
  expect knot_name(knot_at(0, 0)) == "a1"
  expect knot_name(knot_at(6, 4)) == "g5"
  expect cord_between(knot_at(2, 2), knot_at(2, 1)).map(cord => cord_name(cord)) == "c2-c3"
}

test "every knot has the name that's drawn beside it, and is found by that name" {
  for column, letter in "a b c d e f g".words().list() {
    for row in 0..5 {
      name = "{letter}{row + 1}"
      expect knot_name(column * 5 + row) == name and knot_named(name) == column * 5 + row
    }
  }
}
