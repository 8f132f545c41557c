// Short lines for the log, which say what has happened in a turn.
import ./fleet { Side }
import ./game { Game }

table owner(side: Side) -> Str {
  :player => "Your"
  :master => "Rival"
}

// Compares the game at the start of a turn with the game at a later point in that turn.
pub fn since(start: Game, now: Game) -> List<Text> {
  card = now.wind() else return []
  actor = if now.mover() is :player { "You play" } else { "Master plays" }
  var lines: List<Text> = ["{actor} {card.title()}"]
  for id, boat in now.boats {
    before = start.boats[id]
    name = "{owner(boat.side)} {boat.kind.name}"
    if boat.stranded_turns > before.stranded_turns { lines.push(" {name} stranded!") }
    if boat.bound_for != before.bound_for {
      lines.push(" {name} +{boat.kind.points} at {before.bound_for.letter}")
    }
  }

  lines
}
