// One side's wind cards.
import random { Rng }
import ./wind { Card, Direction, Strength }

pub const hand_size = 4
pub type Slot = Int where 0 <= it < hand_size

// Both sides get these cards for each direction, so luck only decides their order.
const suit: [Strength; 5] = [:breeze, :breeze, :wind, :wind, :gale]

// The hand is face up, for both sides to see. The pile is private, so no other module can peek.
pub type Cards { pub readonly hand: [Card; hand_size], pile: List<Card> }

pub fn Cards.deal(edit rng: Rng) -> Cards {
  var deck = List<Card>()
  for direction in Direction.all {
    for strength in suit { deck.push(Card { direction, strength }) }
  }

  rng.shuffle(edit deck)
  Cards { hand: [deck[0], deck[1], deck[2], deck[3]], pile: copy deck[hand_size..] }
}

// Draws a card in place of the one that was played. The pile lasts as long as the game does.
pub fn Cards.replace(edit self, slot: Slot) {
  @hand[slot] = @pile.pop() else panic("the pile has a card for each round")
}

test "a side gets one gale, two winds and two breezes in each direction" (seed: u32, slot: Slot) {
  var rng = random.new(seed)
  var cards = Cards.deal(edit rng), seen = List<Card>()
  for _ in 0..16 {
    seen.push(cards.hand[slot])
    cards.replace(slot)
  }

  seen.extend(cards.hand)
  for direction in Direction.all {
    counts = Strength.all.map(strength => seen.count(card => card == Card { direction, strength }))
    expect counts == [2, 2, 1]
  }
}
