import ./chart { square_at }

const east_gale = Card { direction: :east, strength: :gale }
const west_gale = Card { direction: :west, strength: :gale }
const north_wind = Card { direction: :north, strength: :wind }
const south_breeze = Card { direction: :south, strength: :breeze }

fn depths_along(played: [Card], row: chart.Row) -> List<Int> {
  List.filled_by(chart.columns, column => Tide.after(played).depth(square_at(column, row)))
}

test "in a calm the depths are the chart's" {
  expect depths_along([], 1) == [1, 3, 4, 4, 3, 1, 2, 3, 4, 3, 1]
}

test "a gale piles water on one shore and bares mud on the other" {
  expect depths_along([east_gale], 1) == [0, 1, 2, 3, 2, 1, 3, 4, 6, 5, 4]
}

test "cards add up before the tide is rounded" {
  expect depths_along([east_gale, north_wind], 1) == [0, 2, 4, 4, 4, 3, 4, 6, 7, 7, 6]
  expect depths_along([east_gale, west_gale], 1) == depths_along([], 1)
}

test "only the last three cards count" (older: List<Card>) {
  latest: List<Card> = [east_gale, north_wind, south_breeze]
  expect Tide.after(older + latest) == Tide { east: 3, south: -1 }
}

test "land and piers never flood" {
  flood = Tide.after([east_gale, east_gale, east_gale])
  expect flood.depth(square_at(10, 0)) == 0 and flood.depth(chart.Pier.c.square) == 0
  expect flood.depth(square_at(10, 3)) == 11
}
