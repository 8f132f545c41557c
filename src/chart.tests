test "the chart looks the same upside down" {
  square: Square = each(0..square_count)
  expect seabed(square) == seabed(opposite(square))
  expect (pier_at(square) is none) == (pier_at(opposite(square)) is none)
}

test "the piers are where the drawing has them" {
  pier = each(Pier.all)
  expect symbol_at(pier.square) == pier.letter[0]
  expect seabed(pier.square) is none
}

expect seabed(square_at(1, 4)) == 5
expect seabed(square_at(5, 0)) == 0
expect seabed(square_at(4, 3)) is none
