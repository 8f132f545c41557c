// One side's wind cards.
import random { Rng }
import ./wind { Card, Direction, Strength }

pub const hand_size = 4
pub type Slot = Int where 0 <= it < hand_size

// Both sides get these cards for each direction, so luck only decides their order.
const suit: [Strength; 5] = [:breeze, :breeze, :wind, :wind, :gale]

// The hand is face up, for both sides to see. The pile is private, so no other module can peek.
pub type Cards { pub readonly hand: [Card; hand_size], pile: List<Card> }

// These let claims speak of the pile. No code can call them.
pub spec fn Cards.draws_left(self) -> Int { @pile.size }

pub spec fn Cards.copies_held(self, card: Card) -> Int {
  @hand.count_of(card) + @pile.count_of(card)
}

// The rule for a draw: the top of the pile takes this slot, and the other cards stay where they
// are.
pub spec fn Cards.is_after_draw(self, before: Cards, slot: Slot) -> Bool {
  before.pile == @pile + [@hand[slot]]
    and every other: Slot { other == slot or @hand[other] == before.hand[other] }
}

// The rule for a deck: one gale, two winds and two breezes in each direction.
pub spec fn copies_dealt(card: Card) -> Int {
  if card.strength is :gale { 1 } else { 2 }
}

const full_deck: List<Card> =
  Direction.all.flat_map(direction => suit.map(strength => Card { direction, strength }))

pub fn Cards.deal(edit rng: Rng) -> Cards {
  claim result.draws_left() == 16
  claim every card: Card { result.copies_held(card) == copies_dealt(card) }

  var deck = copy full_deck
  prove every card: Card { deck.count_of(card) == copies_dealt(card) }
  rng.shuffle(edit deck)
  prove deck == [deck[0], deck[1], deck[2], deck[3]] + deck[hand_size..]
  Cards { hand: [deck[0], deck[1], deck[2], deck[3]], pile: copy deck[hand_size..] }
}

// Draws a card in place of the one that was played. The pile lasts as long as the game does.
pub fn Cards.replace(edit self, slot: Slot) {
  proved require @draws_left() > 0
  claim never panics
  claim @is_after_draw(old self, slot) and @draws_left() == (old self).draws_left() - 1

  // The card that was played is gone, and no other card is lost or gained.
  claim every card: Card {
    @copies_held(card) == (old self).copies_held(card) - if card == old @hand[slot] { 1 } else { 0 }
  }

  @hand[slot] = @pile.pop() else panic("the pile has a card for each round")
}

test "a side gets one gale, two winds and two breezes in each direction" (seed: u32, slot: Slot) {
  var rng = random.new(seed)
  var cards = Cards.deal(edit rng), seen = List<Card>()
  for _ in 0..16 {
    seen.push(cards.hand[slot])
    cards.replace(slot)
  }

  seen.extend(cards.hand)
  for direction in Direction.all {
    counts = Strength.all.map(strength => seen.count(card => card == Card { direction, strength }))
    expect counts == [2, 2, 1]
  }
}
