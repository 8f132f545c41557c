// Wind cards, and the tide that they make.
import ./chart { Square }

// A wind is named for where it blows to, so that its name, its arrow and its flood agree.
pub table Direction | dx: Int | dy: Int | arrow: Str {
  north             | 0       | -1      | "↑"
  east              | 1       | 0       | "→"
  south             | 0       | 1       | "↓"
  west              | -1      | 0       | "←"
}

pub table Strength | force: Int | title: Str {
  breeze           | 1          | "Breeze"
  wind             | 2          | "Wind"
  gale             | 3          | "Gale"
}

pub data Card { direction: Direction, strength: Strength }

// A card is shown with an arrow for each unit of its force.
pub fn Card.arrows(self) -> Text { @direction.arrow.repeat(@strength.force) }
pub fn Card.title(self) -> Text { "{@strength.title} {@arrows()}" }

// Returns true for the half of the chart that this card blows away from. The middle column or row
// is in neither half.
pub fn Card.blows_away_from(self, square: Square) -> Bool {
  east = chart.column_of(square) - chart.columns / 2
  south = chart.row_of(square) - chart.rows / 2
  @direction.dx * east + @direction.dy * south < 0
}

// The tide is counted in twentieths, since it changes by a fifth of the wind's force from one
// column to the next, and by a quarter from one row to the next.
const parts = 20

// The slope of the water: how far it stands above its calm level at the east and the south shore.
pub data Tide { east: Int, south: Int } where -9 <= east <= 9 and -9 <= south <= 9

// Returns the tide that one card would make by itself, which is flat before the first was played.
fn tide_from(played: [Card], turns_ago: Int) -> Tide {
  card = played.get(played.size - turns_ago) else return Tide { east: 0, south: 0 }
  force = card.strength.force
  Tide { east: card.direction.dx * force, south: card.direction.dy * force }
}

// Returns the tide after these cards, of which the last is the latest.
pub fn Tide.after(played: [Card]) -> Tide {
  (a, b, c) = (tide_from(played, 1), tide_from(played, 2), tide_from(played, 3))
  Tide { east: a.east + b.east + c.east, south: a.south + b.south + c.south }
}

// Returns how far the tide raises the water on a square, in twentieths.
fn Tide.lift(self, square: Square) -> Int {
  from_east = @east * (chart.column_of(square) - chart.columns / 2) * 4
  from_south = @south * (chart.row_of(square) - chart.rows / 2) * 5
  from_east + from_south
}

// Returns the depth of the water, which is 0 on mud, land and piers.
pub fn Tide.depth(self, square: Square) -> Int {
  seabed = chart.seabed(square) else return 0
  lift = @lift(square)
  max(seabed + (lift + lift.sign() * parts / 2) / parts, 0)
}

// How far one card raises the water on a square, in twentieths: by its force at the shore that it
// blows to, by as much less at the other shore, and evenly in between.
pub spec fn lift(card: Card, square: Square) -> Int {
  column = square % 11
  row = square / 11
  slope = match card.direction {
    :east => (column - 5) * 4
    :west => (5 - column) * 4
    :south => (row - 4) * 5
    :north => (4 - row) * 5
  }

  match card.strength {
    :breeze => slope
    :wind => 2 * slope
    :gale => 3 * slope
  }
}

spec fn lift_from(played: [Card], turns_ago: Int, square: Square) -> Int {
  if 1 <= turns_ago <= played.size { lift(played[played.size - turns_ago], square) } else { 0 }
}

// The rule for depths, as the README gives it. The tide is rounded to the nearest whole
// unit, and a half goes away from zero, so that ebb and flood are alike.
pub spec fn depth_by_rule(played: [Card], square: Square) -> Int {
  seabed = chart.seabed(square) else return 0
  tide = lift_from(played, 1, square) + lift_from(played, 2, square) + lift_from(played, 3, square)
  max(if tide >= 0 { seabed + (tide + 10) / 20 } else { seabed - (10 - tide) / 20 }, 0)
}

pub proof fn depths_follow_the_rule(played: [Card], square: Square) {
  claim Tide.after(played).depth(square) == depth_by_rule(played, square)

  one_card_lifts(played, 1, square)
  one_card_lifts(played, 2, square)
  one_card_lifts(played, 3, square)
}

proof fn one_card_lifts(played: [Card], turns_ago: Int, square: Square) {
  require 1 <= turns_ago <= 3
  claim tide_from(played, turns_ago).lift(square) == lift_from(played, turns_ago, square)
}

// No card ever lowers the water on the side that it blows to, or raises it on the other.
pub proof fn wind_piles_water_ahead(card: Card, square: Square) {
  claim if ahead(card, square) >= 0 { depth_by_rule([card], square) >= depth_by_rule([], square) }
  claim if ahead(card, square) <= 0 { depth_by_rule([card], square) <= depth_by_rule([], square) }
}

// How far downwind of the middle of the lagoon a square is.
spec fn ahead(card: Card, square: Square) -> Int {
  card.direction.dx * (square % 11 - 5) + card.direction.dy * (square / 11 - 4)
}
