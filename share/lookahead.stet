// Looking ahead: where a skater could slide, if everyone else stayed put.
part lookahead/flags
part lookahead/hints
part lookahead/previews
part lookahead/specs
part lookahead/wins

import ./course { Seat, flags_to_win }
import ./game { Game }
import ./pond { Direction, Square, is_last_free_square, only_one_last_free_square }
import ./referee

// `brake` is the skater who would stop this slide, or none if the bank would.
pub data Slide { key direction: Direction, start: Square, end: Square, brake: Seat? }

// Longer plans seldom survive the other skaters' turns.
const longest_route = 3

pub type Length = Int where 0 <= it <= longest_route

// The slides that would take a skater to a flag.
pub data Route { flag: Square, slides: List<Slide> }

fn Route.is_braked_by(self, rival: Seat) -> Bool { @slides.any(slide => slide.brake == rival) }

// Whether these slides would bring a skater to three flags, counting any on the way.
pub fn has_won_by(game: Game, seat: Seat, path: [Slide]) -> Bool {
  claim result == (flags_after(game, seat, path) >= 3)

  var count = game.skaters[seat].flags.size
  for i, slide in path {
    invariant count == flags_after(game, seat, path[..i])

    is_first_stop = path[..i].all(earlier => earlier.end != slide.end)
    if is_first_stop and game.has_flag_for(seat, slide.end) { count += 1 }
  }

  count >= flags_to_win
}
