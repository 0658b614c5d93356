// The slides that a skater could make next, and where each would end.
part of lookahead

// Leaves out the directions in which there's no room to move.
pub fn open_slides(game: Game, seat: Seat) -> List<Slide> {
  claim every slide in result {
    slide.start == game.skaters[seat].square and is_real(game, seat, slide)
  }

  claim if game.may_slide(seat) {
    every way: Direction {
      referee.is_allowed(game, seat, :slide(way)) == any slide in result { slide.direction == way }
    }
  }

  slides_from(game, seat, game.skaters[seat].square)
}

// A slide ends where its preview did. `racing.make_move` claims `is_made` of the game that it
// saves.
pub proof fn preview_comes_true(before: Game, after: Game, seat: Seat, preview: Slide) {
  require seat < before.skaters.size and open_slides(before, seat).has(preview)
  require referee.is_made(before, after, seat, :slide(preview.direction))
  claim after.skaters[seat].square == preview.end

  taken = before.skaters.map(skater => skater.square)
  only_one_last_free_square(
    before.course.pond,
    taken,
    preview.start,
    preview.direction,
    preview.end,
    after.skaters[seat].square,
  )
}

fn slides_from(game: Game, seat: Seat, start: Square) -> List<Slide> {
  claim every slide in result { slide.start == start and is_real(game, seat, slide) }
  claim every slide: Slide {
    if slide.start == start and is_real(game, seat, slide) { result.has(slide) }
  }

  var taken = game.skaters.map(skater => skater.square)
  taken[seat] = start
  prove every slide: Slide {
    if slide.start == start and is_real(game, seat, slide) {
      slide.end == game.course.pond.slide(start, slide.direction, taken)
    }
  } by {
    if slide.start == start and is_real(game, seat, slide) {
      end = game.course.pond.slide(start, slide.direction, taken)
      only_one_last_free_square(game.course.pond, taken, start, slide.direction, slide.end, end)
    }
  }

  Direction.all.filter_map(direction => {
    end = game.course.pond.slide(start, direction, taken)
    if end == start { return none }
    brake = taken.find(Square { x: end.x + direction.dx, y: end.y + direction.dy })
    some(Slide { direction, start, end, brake })
  })
}
