import ./game { game_with }
import ./pond { squares }

test "flags come before coins, a tie shares a place, and anyone who has left is last" {
  var game = game_with("C1 D1 E1 A3 A4")
  game.skaters[0].coins = 25
  game.skaters[1].flags = squares("D4")
  game.skaters[1].coins = 0
  game.skaters[2].flags = squares("D4 C4")
  game.skaters[2].has_left = true
  expect List.filled_by(5, seat => place_of(game, seat)) == [2, 1, 5, 3, 3]
}
