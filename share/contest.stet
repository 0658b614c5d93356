// The questions whose answers depend on whether it's a single race or a cup. The server and the
// page both ask them here, with the game that's on the ice and the cup if there is one. In a cup
// that game is only the latest heat, so it can't answer for itself.
import ./course { Seat }
import ./cup { Cup }
import ./game { Coins, Game }
import ./standings { place_of }

pub fn is_over(game: Game, cup: Cup?) -> Bool { cup?.is_over(game) else game.is_over() }

pub fn is_on_break(game: Game, cup: Cup?) -> Bool { cup?.is_on_break(game) else false }

// This counts someone who has left in a break, though the heat that has ended doesn't.
pub fn has_left(game: Game, cup: Cup?, seat: Seat) -> Bool {
  cup?.has_left(game, seat) else game.skaters[seat].has_left
}

pub fn coins(game: Game, cup: Cup?, seat: Seat) -> Coins {
  cup?.coins(game, seat) else game.skaters[seat].coins
}

// In a cup, these two are over all its finished heats.
pub fn place(game: Game, cup: Cup?, seat: Seat) -> Int {
  cup?.places(game)[seat] else place_of(game, seat)
}

pub fn flag_count(game: Game, cup: Cup?, seat: Seat) -> Int {
  cup?.total(game, seat).flags else game.skaters[seat].flags.size
}
