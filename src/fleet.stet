// The two sides, their boats and their cargo.
import ./chart { Pier, Square }
import ./sailing { Draft, Heading }

pub type Side = player | master

pub table Side.rival(self) -> Side {
  :player => :master
  :master => :player
}

// A boat's range is its speed plus the wind's force. It earns `points` for each delivery.
pub table Kind | title: Str | draft: Draft | speed: Size | points: Size {
  skiff        | "Skiff"    | 1            | 3           | 2
  cutter       | "Cutter"   | 2            | 2           | 3
  barge        | "Barge"    | 3            | 1           | 5
}

// README.md's table of boats, written out again so that a slip in the one above can't go unnoticed.
claim every kind: Kind {
  (kind, kind.draft, kind.speed, kind.points) is (:skiff, 1, 3, 2)
    | (:cutter, 2, 2, 3)
    | (:barge, 3, 1, 5)
}

// How many of its owner's turns a boat misses when a gale strands it.
pub const stranding_turns = 2

pub data Boat {
  side: Side,
  kind: Kind,
  square: Square,
  bound_for: Pier,
  stranded_turns: Size = 0,
  has_sailed: Bool = false,
}

pub const boat_count = 6
pub type BoatId = Int where 0 <= it < boat_count

// Each side's boats, in the order skiff, cutter, barge.
pub table boats_of(side: Side) -> [BoatId; 3] {
  :player => [0, 1, 2]
  :master => [3, 4, 5]
}

// A boat can unload on any of the squares that touch a pier, even at a corner.
pub fn is_berth(square: Square, pier: Pier) -> Bool {
  claim result
    == (square == pier.square
      or any heading: Heading { sailing.step_back(square, heading) == pier.square })

  (chart.column_of(square) - chart.column_of(pier.square)).abs() <= 1
    and (chart.row_of(square) - chart.row_of(pier.square)).abs() <= 1
}

// A pier ships to the three piers that aren't next to it, each in turn. A lane says which is next.
pub type Lane = Int where 0 <= it < 3

pub fn destination(origin: Pier, lane: Lane) -> Pier { Pier.all[(Int(origin) + 2 + lane) % 6] }

// The rule for cargo: the piers that each pier ships to, in the order that it takes them.
spec fn customers(origin: Pier) -> [Pier; 3] {
  match origin {
    :a => [:c, :d, :e]
    :b => [:d, :e, :f]
    :c => [:e, :f, :a]
    :d => [:f, :a, :b]
    :e => [:a, :b, :c]
    :f => [:b, :c, :d]
  }
}

// Says that a pier's cargo for `next` is the one that comes after its cargo for `last`.
pub spec fn ships_in_turn(origin: Pier, last: Pier, next: Pier) -> Bool {
  [first, second, third] = customers(origin)
  (last, next) == (first, second)
    or (last, next) == (second, third)
    or (last, next) == (third, first)
}

// The master's boats start where the player's would be on an upside-down chart, and so does their
// cargo.
pub fn starting_boats(lanes: [Lane; 3]) -> [Boat; boat_count] {
  [
    moored(:player, :skiff, chart.square_at(2, 7), destination(:e, lanes[0])),
    moored(:player, :cutter, chart.square_at(2, 1), destination(:a, lanes[1])),
    moored(:player, :barge, chart.square_at(1, 4), destination(:f, lanes[2])),
    moored(:master, :skiff, chart.square_at(8, 1), destination(:b, lanes[0])),
    moored(:master, :cutter, chart.square_at(8, 7), destination(:d, lanes[1])),
    moored(:master, :barge, chart.square_at(9, 4), destination(:c, lanes[2])),
  ]
}

fn moored(side: Side, kind: Kind, square: Square, bound_for: Pier) -> Boat {
  Boat { side, kind, square, bound_for }
}

test "the two sides start alike" (lanes: [Lane; 3]) {
  boats = starting_boats(lanes)
  at = each(0..3)
  (mine, theirs) = (boats[boats_of(:player)[at]], boats[boats_of(:master)[at]])
  expect mine.side == :player and theirs.side == :master and mine.kind == theirs.kind
  expect theirs.square == chart.opposite(mine.square)
  expect theirs.bound_for.square == chart.opposite(mine.bound_for.square)
}

test "one side's three boats can't fill all of a pier's berths" {
  pier = each(Pier.all)
  var berths = 0
  for square in 0..chart.square_count {
    if is_berth(square, pier) and chart.seabed(square) is some(depth) and depth >= 2 { berths += 1 }
  }

  expect berths > 3
}

test "a pier's berths are the squares that touch it" {
  squares = List.filled_by(chart.square_count, square => square)
  expect squares.filter(square => is_berth(square, :f)) == [33, 34, 44, 45, 55, 56]
  expect squares.filter(square => is_berth(square, :d)) == [84, 85, 86, 95, 96, 97]
}
