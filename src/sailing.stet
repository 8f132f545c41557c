// Where one boat can sail in one move.
import ./chart { Square }
import ./wind { Card, Direction, Tide }

// The straight headings come first, so a route only zigzags when that helps.
pub table Heading | dx: Int | dy: Int {
  north           | 0       | -1
  east            | 1       | 0
  south           | 0       | 1
  west            | -1      | 0
  northeast       | 1       | -1
  southeast       | 1       | 1
  southwest       | -1      | 1
  northwest       | -1      | -1
}

// Returns the square from which a step on this heading arrives at `square`.
pub fn step_back(square: Square, heading: Heading) -> Square? {
  claim every from: Square {
    (result == from)
      == (from % 11 + heading.dx == square % 11 and from / 11 + heading.dy == square / 11)
  }

  column = try chart.Column.of(chart.column_of(square) - heading.dx)
  row = try chart.Row.of(chart.row_of(square) - heading.dy)
  chart.square_at(column, row)
}

// Returns what a step costs, or none if it heads straight into the wind.
fn step_cost(heading: Heading, wind: Direction) -> Int? {
  if heading.dx == -wind.dx and heading.dy == -wind.dy { return none }
  is_tacking = heading.dx * wind.dx + heading.dy * wind.dy < 0
  if is_tacking { 2 } else { 1 }
}

pub type Draft = Int where 1 <= it <= 3

// No route needs more than a tack into every square.
type Range = Size where it <= 2 * chart.square_count

// All that decides where a boat can go. `range` is how much its steps may cost in all.
pub data Passage {
  start: Square,
  draft: Draft,
  range: Range,
  wind: Direction,
  tide: Tide,
  other_boats: List<Square>,
}

fn Passage.is_open(self, square: Square) -> Bool {
  @tide.depth(square) >= @draft and not @other_boats.has(square)
}

// The rule for moves: a boat can reach the square that it's on, and any that's one step on from a
// square that it can reach with enough left to pay for the step. Every square on the way, even the
// first, has to be deep enough and free.
pub spec fn can_reach(passage: Passage, square: Square, budget: Int) -> Bool {
  if budget < 0 { return false }
  if passage.tide.depth(square) < passage.draft or passage.other_boats.has(square) { return false }
  square == passage.start or any heading: Heading {
    not is_upwind(heading, passage.wind)
      and step_back(square, heading) is some(from)
      and can_reach(passage, from, budget - if is_tack(heading, passage.wind) { 2 } else { 1 })
  }
}

spec fn is_upwind(heading: Heading, wind: Direction) -> Bool {
  (wind, heading) is (:north, :south) | (:east, :west) | (:south, :north) | (:west, :east)
}

spec fn is_tack(heading: Heading, wind: Direction) -> Bool {
  match wind {
    :north => heading is :southeast | :southwest
    :east => heading is :northwest | :southwest
    :south => heading is :northeast | :northwest
    :west => heading is :northeast | :southeast
  }
}

// For each square, whether the boat can reach it on some budget.
type Layer = List<Bool> where it.size == chart.square_count

spec fn are_right(passage: Passage, layers: [Layer]) -> Bool {
  every budget in 0..layers.size {
    every square in 0..chart.square_count {
      layers[budget][square] == can_reach(passage, square, budget)
    }
  }
}

// Returns the square before `square` on some route, and the budget that it takes to get there.
// `layers` has a layer for each budget that's less than the one to be spent.
fn Passage.last_step(self, layers: [Layer], square: Square) -> (Square, Int)? {
  claim if result is some((from, budget)) {
    0 <= budget < layers.size
      and layers[budget][from]
      and is_safe_step(from, square, @wind)
      and budget == layers.size - cost_between(from, square, @wind)
  }

  for heading in Heading.all {
    cost = step_cost(heading, @wind) else continue
    from = step_back(square, heading) else continue
    budget = layers.size - cost
    if budget >= 0 and layers[budget][from] { return (from, budget) }
  }

  none
}

fn Passage.is_reached(self, layers: [Layer], square: Square) -> Bool {
  claim if are_right(self, layers) { result == can_reach(self, square, layers.size) }

  @is_open(square) and (square == @start or @last_step(layers, square) is not none)
}

// Returns a layer for each budget from 0 to the boat's range.
fn Passage.layers(self) -> List<Layer> {
  claim result.size == @range + 1 and are_right(self, result)

  var layers = List<Layer>()
  for budget in 0..@range + 1 {
    invariant layers.size == budget and are_right(self, layers)

    layer = List.filled_by(chart.square_count, square => @is_reached(layers, square))
    layers.push(layer)
  }

  layers
}

// Returns every square where the move can end. That includes the start, unless the boat is aground.
pub fn Passage.destinations(self) -> List<Square> {
  claim every square: Square { result.has(square) == can_reach(self, square, @range) }

  reached = @layers()[@range]
  var found = List<Square>()
  for square in 0..chart.square_count {
    invariant every other: Square { found.has(other) == (other < square and reached[other]) }

    if reached[square] { found.push(square) }
  }

  found
}

// What a route must never do, said without the headings or `can_reach`: jump a square, touch water
// that's too shallow or another boat, head straight into the wind, or cost more than the range.
pub spec fn is_safe_route(passage: Passage, route: [Square], end: Square) -> Bool {
  route.first() == passage.start
    and route.last() == end
    and every square in route {
      passage.tide.depth(square) >= passage.draft and not passage.other_boats.has(square)
    }
    and every at in 1..route.size { is_safe_step(route[at - 1], route[at], passage.wind) }
    and route_cost(route, passage.wind) <= passage.range
}

spec fn is_safe_step(from: Square, to: Square, wind: Direction) -> Bool {
  (dx, dy) = (to % 11 - from % 11, to / 11 - from / 11)
  max(dx.abs(), dy.abs()) == 1 and not (dx == -wind.dx and dy == -wind.dy)
}

spec fn cost_between(from: Square, to: Square, wind: Direction) -> Int {
  if (to % 11 - from % 11) * wind.dx + (to / 11 - from / 11) * wind.dy < 0 { 2 } else { 1 }
}

spec fn route_cost(route: [Square], wind: Direction) -> Int {
  if route.size < 2 { return 0 }
  cost_between(route[0], route[1], wind) + route_cost(route[1..], wind)
}

proof fn more_budget_reaches_as_far(passage: Passage, square: Square, less: Int, more: Int) {
  require less <= more, can_reach(passage, square, less)
  claim can_reach(passage, square, more)
  decreases less

  prove every heading: Heading {
    cost = if is_tack(heading, passage.wind) { 2 } else { 1 }
    if step_back(square, heading) is some(from) and can_reach(passage, from, less - cost) {
      can_reach(passage, from, more - cost)
    }
  } by {
    cost = if is_tack(heading, passage.wind) { 2 } else { 1 }
    if step_back(square, heading) is some(from) and can_reach(passage, from, less - cost) {
      more_budget_reaches_as_far(passage, from, less - cost, more - cost)
    }
  }
}

// No safe route is ruled out: a boat can reach the end of any of them.
pub proof fn every_safe_route_is_allowed(passage: Passage, route: [Square], end: Square) {
  require is_safe_route(passage, route, end)
  claim can_reach(passage, end, passage.range)

  reaches_along(passage, route, 0)
  more_budget_reaches_as_far(passage, end, route_cost(route, passage.wind), passage.range)
}

proof fn reaches_along(passage: Passage, route: [Square], spent: Int) {
  require route.size > 0, can_reach(passage, route[0], spent)
  require every square in route { passage.is_open(square) }
  require every at in 1..route.size { is_safe_step(route[at - 1], route[at], passage.wind) }
  claim can_reach(passage, route[route.size - 1], spent + route_cost(route, passage.wind))

  if route.size > 1 {
    reaches_one_further(passage, route[0], route[1], spent)
    reaches_along(passage, route[1..], spent + cost_between(route[0], route[1], passage.wind))
  }
}

proof fn reaches_one_further(passage: Passage, from: Square, to: Square, spent: Int) {
  require can_reach(passage, from, spent), passage.is_open(to), is_safe_step(from, to, passage.wind)
  claim can_reach(passage, to, spent + cost_between(from, to, passage.wind))

  heading = Heading.all.first_where(heading => step_back(to, heading) == from)
  prove heading is some(found)
    and step_back(to, found) == from
    and not is_upwind(found, passage.wind)
    and cost_between(from, to, passage.wind) == if is_tack(found, passage.wind) { 2 } else { 1 }
}

// Returns the squares of a cheapest route, from the start to `end`.
pub fn Passage.route(self, end: Square) -> List<Square>? {
  claim (result is not none) == can_reach(self, end, @range)
  claim if result is some(route) { is_safe_route(self, route, end) }

  layers = @layers()
  var budget = try layers.find_where(layer => layer[end])
  proof more_budget_reaches_as_far(self, end, budget, @range)
  var square = end, route: List<Square> = [end]
  while square != @start {
    invariant 0 <= budget <= @range and can_reach(self, square, budget)
    invariant route.first() == square and route.last() == end
    invariant every other in route { @is_open(other) }
    invariant every at in 1..route.size { is_safe_step(route[at - 1], route[at], @wind) }
    invariant budget + route_cost(route, @wind) <= @range

    (square, budget) =
      @last_step(layers[..budget], square) else panic("a reached square has a last step")
    route.insert(0, square)
  }

  route
}
