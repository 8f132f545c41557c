// The water and the boats that are on the screen, which in a forecast aren't the real game's.
import ./chart { Square }
import ./fleet { Boat, BoatId }
import ./game as rules { Game, Refusal }
import ./wind { Card, Tide }

// A forecast's game has cards in its hands that nobody has drawn yet. So the game is private, and
// nothing here gives out a hand.
pub type Scene { game: Game }

pub fn Scene.new(take game: Game) -> Scene { Scene { game } }

pub fn Scene.played(self) -> [Card] { @game.played }
pub fn Scene.wind(self) -> Card? { @game.wind() }
pub fn Scene.tide(self) -> Tide { @game.tide() }
pub fn Scene.depth(self, square: Square) -> Int { @game.depth(square) }

pub fn Scene.boat(self, id: BoatId) -> Boat { @game.boats[id] }
pub fn Scene.is_afloat(self, id: BoatId) -> Bool { @game.is_afloat(id) }
pub fn Scene.is_hemmed_in(self, id: BoatId) -> Bool { @game.is_hemmed_in(id) }
pub fn Scene.range(self, id: BoatId) -> Int? { @game.passage(id)?.range }
pub fn Scene.destinations(self, id: BoatId) -> List<Square> { @game.destinations(id) }
pub fn Scene.refusal(self, id: BoatId, to: Square) -> Refusal? { @game.refusal(id, to) }
