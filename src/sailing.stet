// Where one boat can sail in one move.
import ./chart { Square }
import ./wind { Card, Direction, Tide }

// The straight headings come first, so a route only zigzags when that helps.
pub table Heading | dx: Int | dy: Int {
  north           | 0       | -1
  east            | 1       | 0
  south           | 0       | 1
  west            | -1      | 0
  northeast       | 1       | -1
  southeast       | 1       | 1
  southwest       | -1      | 1
  northwest       | -1      | -1
}

// Returns the square from which a step on this heading arrives at `square`.
pub fn step_back(square: Square, heading: Heading) -> Square? {
  claim every from: Square {
    (result == from)
      == (from % 11 + heading.dx == square % 11 and from / 11 + heading.dy == square / 11)
  }

  column = try chart.Column.of(chart.column_of(square) - heading.dx)
  row = try chart.Row.of(chart.row_of(square) - heading.dy)
  chart.square_at(column, row)
}

// Returns what a step costs, or none if it heads straight into the wind.
fn step_cost(heading: Heading, wind: Direction) -> Int? {
  if heading.dx == -wind.dx and heading.dy == -wind.dy { return none }
  is_tacking = heading.dx * wind.dx + heading.dy * wind.dy < 0
  if is_tacking { 2 } else { 1 }
}

pub type Draft = Int where 1 <= it <= 3

// All that decides where a boat can go. `range` is how much its steps may cost in all.
pub data Passage {
  start: Square,
  draft: Draft,
  range: Size,
  wind: Direction,
  tide: Tide,
  other_boats: List<Square>,
}

fn Passage.is_open(self, square: Square) -> Bool {
  @tide.depth(square) >= @draft and not @other_boats.has(square)
}

// The rule for moves: a boat can reach the square that it's on, and any that's one step on from a
// square that it can reach with enough left to pay for the step. Every square on the way, even the
// first, has to be deep enough and free.
pub spec fn can_reach(passage: Passage, square: Square, budget: Int) -> Bool {
  if budget < 0 { return false }
  if passage.tide.depth(square) < passage.draft or passage.other_boats.has(square) { return false }
  square == passage.start or any heading: Heading {
    not is_upwind(heading, passage.wind)
      and step_back(square, heading) is some(from)
      and can_reach(passage, from, budget - if is_tack(heading, passage.wind) { 2 } else { 1 })
  }
}

spec fn is_upwind(heading: Heading, wind: Direction) -> Bool {
  (wind, heading) is (:north, :south) | (:east, :west) | (:south, :north) | (:west, :east)
}

spec fn is_tack(heading: Heading, wind: Direction) -> Bool {
  match wind {
    :north => heading is :southeast | :southwest
    :east => heading is :northwest | :southwest
    :south => heading is :northeast | :northwest
    :west => heading is :northeast | :southeast
  }
}

// For each square, whether the boat can reach it on some budget.
type Layer = List<Bool> where it.size == chart.square_count

spec fn are_right(passage: Passage, layers: [Layer]) -> Bool {
  every budget in 0..layers.size {
    every square in 0..chart.square_count {
      layers[budget][square] == can_reach(passage, square, budget)
    }
  }
}

// Returns the square before `square` on some route, and the budget that it takes to get there.
// `layers` has a layer for each budget that's less than the one to be spent.
fn Passage.last_step(self, layers: [Layer], square: Square) -> (Square, Int)? {
  for heading in Heading.all {
    cost = step_cost(heading, @wind) else continue
    from = step_back(square, heading) else continue
    budget = layers.size - cost
    if budget >= 0 and layers[budget][from] { return (from, budget) }
  }

  none
}

fn Passage.is_reached(self, layers: [Layer], square: Square) -> Bool {
  claim if are_right(self, layers) { result == can_reach(self, square, layers.size) }

  @is_open(square) and (square == @start or @last_step(layers, square) is not none)
}

// Returns a layer for each budget from 0 to the boat's range.
fn Passage.layers(self) -> List<Layer> {
  claim result.size == @range + 1 and are_right(self, result)

  var layers = List<Layer>()
  for budget in 0..@range + 1 {
    invariant layers.size == budget and are_right(self, layers)

    layer = List.filled_by(chart.square_count, square => @is_reached(layers, square))
    layers.push(layer)
  }

  layers
}

// Returns every square where the move can end. That includes the start, unless the boat is aground.
pub fn Passage.destinations(self) -> List<Square> {
  claim every square: Square { result.has(square) == can_reach(self, square, @range) }

  reached = @layers()[@range]
  var found = List<Square>()
  for square in 0..chart.square_count {
    invariant every other: Square { found.has(other) == (other < square and reached[other]) }

    if reached[square] { found.push(square) }
  }

  found
}

// Returns the squares of a cheapest route, from the start to `end`.
pub fn Passage.route(self, end: Square) -> List<Square>? {
  layers = @layers()
  var budget = try layers.find_where(layer => layer[end])
  var square = end, route: List<Square> = [end]
  while square != @start {
    (square, budget) =
      @last_step(layers[..budget], square) else panic("a reached square has a last step")
    route.push(square)
  }

  route.reversed()
}
