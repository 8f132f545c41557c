test "the chart looks the same upside down" {
  square: Square = each(0..square_count)
  expect seabed(square) == seabed(opposite(square))
  expect (pier_at(square) is none) == (pier_at(opposite(square)) is none)
}

test "the piers are where the drawing has them" {
  pier = each(Pier.all)
  expect symbol_at(pier.square) == pier.letter[0]
  expect seabed(pier.square) is none
}

expect seabed(square_at(1, 4)) == 5
expect seabed(square_at(5, 0)) == 0
expect seabed(square_at(4, 3)) is none

// The proofs of depths take the seabed as given, so it's written out again here. -1 is land or a
// pier. The other half follows from the first test.
test "the seabed is the one that the game was tuned on" {
  northern_half = [
    [-1, 2, -1, 3, 2, 0, 1, 3, -1, 2, -1],
    [1, 3, 4, 4, 3, 1, 2, 3, 4, 3, 1],
    [0, 1, 2, 3, 3, 3, 3, 3, 2, 1, 0],
    [2, 3, 2, 1, -1, 1, 1, 2, 3, 3, 2],
    [-1, 5, 3, 2, 1, 2, 1, 2, 3, 5, -1],
  ]

  for row, depths in northern_half {
    for column, depth in depths { expect (seabed(square_at(column, row)) else -1) == depth }
  }
}
