import ./pond { at, squares }

// A game on the duck pond, with a skater on each of the named squares.
pub fn game_with(skaters: Str, flags: Str = "C4 D4 D2") -> Game {
  Game {
    course: Course { pond: :duck_pond, flags: squares(flags) },
    skaters: squares(skaters).map(square => Skater { square }),
  }
}

// By seat.
pub fn purses(game: Game) -> List<Int> { game.skaters.map(skater => Int(skater.coins)) }

test "stopping on a flag collects it, and passing over one doesn't" {
  var game = game_with("A4 E4")
  game.play(0, :slide(:east))
  expect game.skaters[0].square == at("D4") and game.skaters[0].flags == squares("D4")
}

test "a flag counts once for each skater, and stays for the others" {
  var game = game_with("A4 D1 E4 D5")
  for _ in 0..2 {
    for direction in [Direction.east, Direction.west] {
      game.play(0, :slide(direction))
      for seat in 1..4 { game.play(seat, :stand) }
    }
  }

  game.play(0, :stand)
  game.play(1, :slide(:south))
  expect game.skaters.map(skater => skater.flags.size) == [1, 1, 0, 0]
}

test "a move out of turn, or into an obstacle, is refused" {
  var game = game_with("A4 B4")
  expect game.play(1, each(Move.stand, Move.slide(:east))) fails Refusal.not_your_turn
  expect game.play(0, :slide(each(Direction.east, Direction.west))) fails Refusal.way_is_blocked
}

test "the third flag ends the race" {
  var game = game_with("A4 E4")
  game.skaters[0].flags = squares("C4 D2")
  expect not game.is_over()
  game.play(0, :slide(:east))
  expect game.ending() == :three_flags
  expect game.play(1, :slide(:east)) fails Refusal.race_is_over
}

test "the ice thaws once everyone has had 30 turns" {
  var game = game_with("A4 E4")
  for turn in 0..60 { game.play(turn % 2, :stand) }
  expect game.ending() == :thaw
}

test "someone who leaves loses their turns, but still works as a brake" {
  var game = game_with("E4 A4 C1")
  game.play(0, :leave)
  game.play(1, :slide(:east))
  game.play(2, :stand)
  expect game.skaters[1].square == at("D4") and game.turn == Turn { round: 2, seat: 1 }
  expect game.play(0, :stand) fails Refusal.you_have_left
  game.play(2, :leave)
  expect game.ending() == :walkover
}

test "the next heat moves the order round, and carries on only the purses" {
  var game = game_with("A4 E4 D1")
  game.play(0, :slide(:east))
  game.play(1, :offer(2, 10))
  game.play(2, :accept(game.offers[0]))
  game.offers.push(Offer { payer: 0, paid: 1, price: 1, round: 1 })
  next = game.next_heat([])
  expect next.skaters == [
    Skater { square: at("G3"), coins: 10 },
    Skater { square: at("C1"), coins: 0 },
    Skater { square: at("E7"), coins: 20 },
  ]
  expect next.offers.is_empty() and next.turn == Turn { round: 1, seat: 1 }
}

test "in any heat, everyone who is still in has 30 turns, in that heat's order" {
  (heat, leaver) = (each(2..=6), each(0..4))
  var game = game_with("A4 E4 D1 D7").next_heat([leaver]), order: List<Seat> = [1, 2, 3, 0]
  for _ in 2..heat {
    game = game.next_heat([])
    order = order[1..] + [order[0]]
  }

  expect order.map(seat => game.skaters[seat].square) == squares("C1 E7 G3 A5")
  order.retain(seat => seat != leaver)
  for round in 1..=30 {
    for seat in order {
      expect game.turn == Turn { round, seat } and game.slides_left(seat) == 31 - round
      game.play(seat, :stand)
      expect game.slides_left(seat) == 30 - round
    }
  }

  expect game.ending() == :thaw
}

test "in a later heat's last round, only those who have yet to skate can be paid" {
  var game = game_with("A4 E4 D1").next_heat([])
  game.turn = Turn { round: 30, seat: 2 }
  expect game.play(2, :offer(1, 1)) fails Refusal.no_turn_left
  game.play(2, :offer(0, 1))
}
