// Who has won, and where everyone else has come.
import ./course { Seat }
import ./game { Game, Move, Skater }
import ./referee

// Counts from 1. Skaters who are level share a place.
pub fn place_of(game: Game, seat: Seat) -> Int {
  claim result == 1 + game.skaters.count(other => score(other) > score(game.skaters[seat]))

  own = game.skaters[seat]
  1 + game.skaters.count(other => is_ahead(other, own))
}

// What a heat that has ended is worth in a cup.
pub fn points_for(game: Game, seat: Seat) -> Int {
  claim result == referee.points_earned(game, game.skaters[seat])

  own = game.skaters[seat]
  if own.has_left { 0 } else { game.skaters.count(other => is_ahead(own, other)) }
}

fn is_ahead(skater: Skater, other: Skater) -> Bool {
  // No pile of coins makes up for a flag.
  claim if not other.has_left and other.flags.size > skater.flags.size { not result }

  if skater.has_left != other.has_left { return other.has_left }
  if skater.flags.size != other.flags.size { return skater.flags.size > other.flags.size }
  skater.coins > other.coins
}

// What places go by, with the most important first.
spec fn score(skater: Skater) -> (Bool, Int, Int) {
  (not skater.has_left, skater.flags.size, skater.coins)
}

// Of those who are still racing, the most flags wins, and then the most coins. So the last one left
// wins, and someone who has left can't.
pub proof fn who_wins(game: Game, seat: Seat) {
  require seat < game.skaters.size and any skater in game.skaters { not skater.has_left }

  spec own = game.skaters[seat]
  claim (place_of(game, seat) == 1)
    == (not own.has_left and every other in game.skaters {
      other.has_left
        or other.flags.size < own.flags.size
        or (other.flags.size == own.flags.size and other.coins <= own.coins)
    })
}

// Whoever has three flags after a move is the only winner, however many coins the others have.
// Nothing calls this, but it's proved for every game and move.
pub fn third_flag_wins(edit game: Game, mover: Seat, move: Move, holder: Seat, seat: Seat) -> Bool
    fails nothing {
  require max(mover, max(holder, seat)) < game.skaters.size
  claim result

  game.play(mover, move) catch _ { return true }
  game.skaters[holder].flags.size < 3 or (place_of(game, seat) == 1) == (seat == holder)
}
