import ./game { Turn, game_with }
import ./pond { squares }

// A heat that has thawed, with these purses.
fn thawed(game: Game, coins: [Int]) -> Game {
  var ended = Game { ..game, turn: Turn { ..game.turn, round: 31 } }
  for seat, purse in coins { ended.skaters[seat].coins = purse }
  ended
}

fn points(cup: Cup, game: Game) -> List<List<Int>> {
  cup.results(game).map(heat => heat.map(score => score.points))
}

test "a skater who is still in scores for each rival below them, but not for one who is level" {
  var game = thawed(game_with("C1 D1 E1 A3 A4 A5"), [25, 0, 10, 10, 10, 5])
  game.skaters[1].flags = squares("D4")
  game.skaters[2].flags = squares("D4 C4")
  game.skaters[2].has_left = true
  game.skaters[5].has_left = true
  expect points(Cup { length: 2 }, game) == [[4, 5, 0, 2, 2, 0]]
}

test "a heat is scored once it's over, and its scores stay as the next begins" {
  var cup = Cup { length: 2 }, game = game_with("C1 E7 G3")
  expect points(cup, game).is_empty() and cup.places(game) == [1, 1, 1]
  game = thawed(game, [7, 13, 10])
  expect points(cup, game) == [[0, 2, 1]] and cup.is_on_break(game)

  cup.ready = [0, 2]
  cup.begin_heat(edit game)
  expect points(cup, game) == [[0, 2, 1]] and cup.heat() == 2 and cup.ready.is_empty()
  game = thawed(game, [13, 7, 10])
  expect points(cup, game) == [[0, 2, 1], [2, 0, 1]] and cup.is_over(game)
  expect cup.places(game) == [1, 3, 2]
}

test "places go by still being in, then points, then coins, and flags don't come into it" {
  scored =
    [(9, 0), (4, 0), (3, 0), (3, 3), (3, 0)].map(((points, flags)) => Score { points, flags })
  var game = game_with("C1 D1 E1 A3 A4")
  for seat, coins in [20, 0, 12, 9, 9] { game.skaters[seat].coins = coins }
  game.skaters[0].has_left = true
  expect Cup { length: 3, earlier: [scored] }.places(game) == [5, 1, 2, 3, 3]
}

test "leaving in a break changes no points, and ends the cup if only one skater is left" {
  game = thawed(game_with("C1 E7 G3"), [7, 13, 10])
  var cup = Cup { length: 3, leavers: [1] }
  expect cup.is_on_break(game) and cup.places(game) == [2, 3, 1]
  cup.leavers.push(2)
  expect cup.is_over(game) and cup.places(game) == [1, 2, 3] and points(cup, game) == [[0, 2, 1]]
}

test "a tip in a break changes no points, but breaks ties in the cup, and is carried on" {
  var game = thawed(game_with("C1 E7 G3"), [12, 12, 6]), cup = Cup { length: 3 }
  expect cup.places(game) == [1, 1, 3]
  cup.tip(game, 0, 2, 12)
  cup.tip(game, 2, 1, 1)
  expect points(cup, game) == [[1, 1, 0]] and cup.places(game) == [2, 1, 3]
  expect cup.tip(game, 0, 1, 1) fails Refusal.tip_is_too_large

  cup.begin_heat(edit game)
  expect game.skaters.map(skater => Int(skater.coins)) == [0, 13, 17]
  expect points(cup, game) == [[1, 1, 0]] and cup.purses is none
}

test "someone who has left, in the heat or in the break, neither tips nor is tipped" {
  var game = thawed(game_with("C1 E7 G3 A5"), []), cup = Cup { length: 3, leavers: [2] }
  game.skaters[3].has_left = true
  expect cup.tip(game, each(2, 3), 0, 1) fails Refusal.you_have_left
  expect cup.tip(game, 0, each(0, 2, 3, 4), 1) fails Refusal.nobody_to_tip
}
