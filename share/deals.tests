import random

// The seats, as in src/cast.tests.
const bo = 0
const cy = 1
const ann = 2

fn offered(edit game: Game, payer: Seat, rival: Seat, price: Price) -> Offer {
  game.play(payer, :offer(rival, price))
  game.offers.last() else panic("it was just made")
}

test "a deal moves the coins, and freezes the paid skater for just one turn" {
  var game = game_with("C2 E4 C7")
  offer = offered(edit game, bo, cy, 3)
  expect purses(game) == [10, 10, 10] and not game.skaters[cy].is_frozen
  game.play(cy, :accept(offer))
  expect purses(game) == [7, 13, 10] and game.skaters[cy].is_frozen
  expect game.play(cy, :accept(offer)) fails Refusal.offer_is_gone
  expect game.play(bo, :call_off(offer)) fails Refusal.too_late_to_call_off

  game.play(bo, :slide(:south_west))
  expect game.play(cy, each(Move.slide(:east), Move.offer(ann, 1))) fails Refusal.you_are_frozen
  game.play(cy, :stand)
  game.play(ann, :stand)
  game.play(bo, :slide(:east))
  expect game.skaters[bo].flags.size == 1
  game.play(cy, :slide(:east))
}

test "an offer lapses when the payer slides" {
  var game = game_with("C2 E4 C7")
  offer = offered(edit game, bo, ann, 3)
  game.play(bo, :slide(:east))
  expect game.play(ann, :accept(offer)) fails Refusal.offer_is_gone
}

test "an offer outlasts someone else's slide, but not the turn that it was for" {
  var game = game_with("C2 E4 C7")
  offer = offered(edit game, bo, ann, 3)
  game.play(bo, :stand)
  game.play(cy, :slide(:east))
  expect game.offers == [offer]
  game.play(ann, each(Move.slide(:east), Move.stand, Move.leave))
  expect game.offers.is_empty()
}

test "a late answer to a lapsed offer doesn't accept a new one at the same price" {
  var game = game_with("C2 E4")
  lapsed = offered(edit game, bo, cy, 3)
  game.play(bo, :slide(:east))
  game.play(cy, :stand)
  _ = offered(edit game, bo, cy, 3)
  expect game.play(cy, :accept(lapsed)) fails Refusal.offer_is_gone
}

test "a counter-offer replaces the offer, and only the payer can accept it" {
  var game = game_with("C2 E4 C7")
  offer = offered(edit game, bo, cy, 2)
  expect game.play(each(bo, ann), :accept(offer)) fails Refusal.not_yours_to_answer
  expect game.play(cy, :counter(offer, 2)) fails Refusal.price_is_not_higher
  expect game.play(cy, :counter(offer, 11)) fails Refusal.too_few_coins
  game.play(cy, :counter(offer, 10))

  counter = copy game.offers[0]
  expect game.play(bo, :accept(offer)) fails Refusal.offer_is_gone
  expect game.play(cy, :accept(counter)) fails Refusal.not_yours_to_answer
  expect game.play(ann, :call_off(counter)) fails Refusal.not_yours_to_answer
  game.play(bo, :accept(counter))
  expect purses(game) == [0, 20, 10] and game.skaters[cy].is_frozen
}

test "the same coins can't be spent twice" {
  var game = game_with("C2 E4 C7")
  second_price = each(4, 5)
  (to_cy, to_ann) = (offered(edit game, bo, cy, 6), offered(edit game, bo, ann, second_price))
  game.play(cy, :accept(to_cy))
  expect game.offers.has(to_ann) == (second_price == 4)
}

test "one turn can't be sold twice" {
  var game = game_with("C2 E4 C7")
  bos = offered(edit game, bo, ann, 2)
  game.play(bo, :stand)
  cys = offered(edit game, cy, ann, 3)
  game.play(ann, :accept(bos))
  expect game.play(ann, :accept(cys)) fails Refusal.offer_is_gone
  expect game.play(cy, :offer(ann, 3)) fails Refusal.rival_is_frozen
}

test "an offer that makes no sense is refused" {
  var game = game_with("C2 E4 C7")
  expect game.play(cy, :offer(bo, 1)) fails Refusal.not_your_turn
  expect game.play(bo, :offer(each(bo, 5), 1)) fails Refusal.not_a_rival
  expect game.play(bo, :offer(cy, 11)) fails Refusal.too_few_coins
  game.play(bo, :offer(cy, 10))
  expect game.play(bo, :offer(cy, 1)) fails Refusal.already_bargaining

  game.turn = Turn { round: last_round, seat: cy }
  expect game.play(cy, :offer(bo, 1)) fails Refusal.no_turn_left
  game.play(cy, :offer(ann, 1))
}

// Most moves that are drawn blindly are refused, so this picks from the ones that might work.
fn likely_moves(game: Game, price: Price) -> List<(Seat, Move)> {
  seat = game.turn.seat
  var moves: List<(Seat, Move)> = [(seat, :stand), (seat, :slide(Direction.all[price % 8]))]
  for rival in 0..game.skaters.size {
    moves.push((seat, :offer(rival, price)))
    moves.push((rival, :tip(price % game.skaters.size, price)))
  }

  for offer in game.offers {
    moves.push((offer.awaits(), :accept(offer)))
    moves.push((offer.paid, if price == 1 { :leave } else { :counter(offer, price) }))
  }

  moves
}

test "whatever has happened, every open offer can be accepted" (seed: Int) {
  var game = game_with("C1 E7 G3 A5"), rng = random.new(seed)
  for _ in 0..80 {
    moves = likely_moves(game, 1 + rng.below(9))
    (seat, move) = moves[rng.below(moves.size)]
    game.play(seat, move) catch _ { continue }
    if game.is_over() { return }
    for offer in game.offers {
      var accepted = copy game
      accepted.play(offer.awaits(), :accept(offer))
      expect purses(accepted).sum() == 40 and accepted.skaters[offer.paid].is_frozen
    }
  }
}
