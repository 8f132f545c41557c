// The selected boat, the squares that it can sail to, and the cursor.
part of app

// Returns the squares that the selected boat can sail to with the selected card. A forecast has
// none.
pub fn App.highlights(self) -> List<Square> {
  claim every square: Square {
    result.has(square) == (@forecast is none and @game.may_sail(@boat, square))
  }

  if @forecast is none { @game.destinations(@boat) } else { [] }
}

fn App.select_boat(edit self, id: BoatId) {
  proved require @game.boats[id].side is :player

  @boat = id
  @cursor = @game.boats[id].square
  @notice = none
}

pub fn App.cycle_boat(edit self, step: Int) {
  @select_boat(own_boats[(@boat + step).floor_mod(own_boats.size)])
}

// Moves on to the next boat that can sail, if the selected one can't and there is one.
fn App.skip_hindered_boat(edit self) {
  if @game.hindrance(@boat) is none { return }
  for step in 1..own_boats.size {
    id = own_boats[(@boat + step) % own_boats.size]
    if @game.hindrance(id) is none { return @select_boat(id) }
  }
}

// The cursor stops at the edge of the chart.
pub fn App.move_cursor(edit self, dx: Int, dy: Int) {
  @notice = none
  column = chart.Column.of(chart.column_of(@cursor) + dx) else return
  row = chart.Row.of(chart.row_of(@cursor) + dy) else return
  @cursor = chart.square_at(column, row)
}

// Moves the cursor to the next square, in reading order, where the selected boat would deliver.
pub fn App.seek_delivery(edit self) {
  boat = @game.boats[@boat]
  berths = @scene().destinations(@boat).filter(square => fleet.is_berth(square, boat.bound_for))
  next = berths.first_where(square => square > @cursor) else berths.first()
  if next is some(square) {
    @cursor = square
    @notice = none
  } else {
    @notice =
      :refusal("The {boat.kind.name} has no {if @forecast is none { "★" } else { "☆" }} to go to.")
  }
}
