// Who has won, and where everyone else has come.
import ./course { Seat }
import ./game { Game, Skater }

// Counts from 1. Skaters who are level share a place.
pub fn place_of(game: Game, seat: Seat) -> Int {
  own = game.skaters[seat]
  1 + game.skaters.count(other => is_ahead(other, own))
}

fn is_ahead(skater: Skater, other: Skater) -> Bool {
  // No pile of coins makes up for a flag.
  claim if not other.has_left and other.flags.size > skater.flags.size { not result }

  if skater.has_left != other.has_left { return other.has_left }
  if skater.flags.size != other.flags.size { return skater.flags.size > other.flags.size }
  skater.coins > other.coins
}
