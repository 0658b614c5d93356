// Looking ahead: where a skater could slide, if everyone else stayed put.
import ./course { Seat }
import ./game { Game }
import ./pond { Direction, Square }

// `brake` is the skater who would stop this slide, or none if the bank would.
pub data Slide { key direction: Direction, start: Square, end: Square, brake: Seat? }

// Leaves out the directions in which there's no room to move.
pub fn slides(game: Game, seat: Seat) -> List<Slide> {
  slides_from(game, seat, game.skaters[seat].square)
}

fn slides_from(game: Game, seat: Seat, start: Square) -> List<Slide> {
  var taken = game.skaters.map(skater => skater.square)
  taken[seat] = start
  Direction.all.filter_map(direction => {
    end = game.course.pond.slide(start, direction, taken)
    if end == start { return none }
    brake = taken.find(Square { x: end.x + direction.dx, y: end.y + direction.dy })
    some(Slide { direction, start, end, brake })
  })
}
