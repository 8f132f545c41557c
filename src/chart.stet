// The lagoon as it is in a dead calm: its squares, its seabed and its piers.

pub const columns = 11
pub const rows = 9
pub const square_count = columns * rows

// Squares are numbered row by row, from the northwest corner.
pub type Square = Int where 0 <= it < square_count
pub type Column = Int where 0 <= it < columns
pub type Row = Int where 0 <= it < rows

pub fn column_of(square: Square) -> Column { square % columns }
pub fn row_of(square: Square) -> Row { square / columns }
pub fn square_at(column: Column, row: Row) -> Square { row * columns + column }

// A digit is the depth in a calm, # is land and a letter is a pier. The chart looks the same upside
// down, so neither side has the better water.
const drawing: [Str; rows] = [
  "#2A32013B2#",
  "13443123431",
  "01233333210",
  "2321#112332",
  "F532121235C",
  "233211#1232",
  "01233333210",
  "13432134431",
  "#2E31023D2#",
]

fn symbol_at(square: Square) -> u8 { drawing[row_of(square)][column_of(square)] }

pub type Seabed = Int where 0 <= it <= 9

const seabeds: List<Seabed?> =
  List.filled_by(square_count, square => { Seabed.of(Int(symbol_at(square)) - Int('0')) })

// Returns the depth in a calm, or none for land and piers.
pub fn seabed(square: Square) -> Seabed? { seabeds[square] }

// The piers, clockwise from the northwest.
pub table Pier | letter: Str | square: Square {
  a            | "A"         | square_at(2, 0)
  b            | "B"         | square_at(8, 0)
  c            | "C"         | square_at(10, 4)
  d            | "D"         | square_at(8, 8)
  e            | "E"         | square_at(2, 8)
  f            | "F"         | square_at(0, 4)
}

pub fn pier_at(square: Square) -> Pier? { Pier.all.first_where(pier => pier.square == square) }

// Returns where a square lands when the chart is turned upside down.
pub fn opposite(square: Square) -> Square { square_count - 1 - square }
