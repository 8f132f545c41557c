import ./chart { column_of, row_of, square_at }

const calm = Tide { east: 0, south: 0 }

fn skiff_at(start: Square, range: Size, wind: Direction) -> Passage {
  Passage { start, draft: 1, range, wind, tide: calm, other_boats: [] }
}

test "a step straight into the wind isn't allowed, and a tack costs two" {
  near = skiff_at(square_at(7, 2), 1, :east).destinations()
  expect near == [
    square_at(7, 1),
    square_at(8, 1),
    square_at(7, 2),
    square_at(8, 2),
    square_at(7, 3),
    square_at(8, 3),
  ]

  further = skiff_at(square_at(7, 2), 2, :east).destinations()
  expect further.has(square_at(6, 1)) and not further.has(square_at(6, 2))
}

test "a square that's dead upwind can be reached by tacking" {
  route = skiff_at(square_at(7, 2), 4, :east).route(square_at(5, 2))
  expect route is some([_, middle, _]) and row_of(middle) != 2
}

test "a boat that's aground goes nowhere, even with deep water beside it" {
  passage = Passage { ..skiff_at(square_at(5, 4), 5, :east), draft: 3 }
  expect passage.destinations().is_empty() and passage.route(square_at(7, 4)) is none
}

test "a deep boat can't hop over a shoal, or over a boat in the channel" {
  barge = Passage { ..skiff_at(square_at(4, 2), 3, :east), draft: 3 }
  expect barge.destinations().has(square_at(6, 2))
  expect not Passage { ..barge, other_boats: [square_at(5, 2)] }.destinations().has(square_at(6, 2))
  expect not Passage { ..barge, start: square_at(2, 4), range: 6 }.destinations()
    .has(square_at(8, 4))
}

test "no step leaves one side of the chart for the other" {
  square: Square = each(0..chart.square_count)
  heading = each(Heading.all)
  from = step_back(square, heading) else return
  expect (column_of(square) - column_of(from), row_of(square) - row_of(from))
    == (heading.dx, heading.dy)
}

type ShortRange = Size where it <= 7
type Played = List<Card> where it.size <= 32
type OtherBoats = List<Square> where it.size <= 32

test "each destination has a cheapest route that keeps the rules" (
  start: Square,
  draft: Draft,
  range: ShortRange,
  wind: Direction,
  played: Played,
  other_boats: OtherBoats,
) {
  passage = Passage { start, draft, range, wind, tide: Tide.after(played), other_boats }
  within = List.filled_by(range, less => Passage { ..passage, range: less }.destinations())
  for end in passage.destinations() {
    route = passage.route(end) else panic("there's no route")
    expect route.first() == start and route.last() == end
    expect route.all(square => passage.tide.depth(square) >= draft and not other_boats.has(square))

    var spent = 0
    for at in 1..route.size {
      (dx, dy) =
        (column_of(route[at]) - column_of(route[at - 1]), row_of(route[at]) - row_of(route[at - 1]))
      expect max(dx.abs(), dy.abs()) == 1 and (dx, dy) != (-wind.dx, -wind.dy)
      spent += if dx * wind.dx + dy * wind.dy < 0 { 2 } else { 1 }
    }

    expect spent <= range and (spent == 0 or not within[spent - 1].has(end))
  }
}
