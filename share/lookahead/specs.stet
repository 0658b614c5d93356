// What the claims about slides and routes mean. These are written apart from the searches, so that
// one slip can't change both.
part of lookahead

// Whether a skater who had got to a slide's start would go just where it shows.
spec fn is_real(game: Game, seat: Seat, slide: Slide) -> Bool {
  Slide { direction, start, end, brake } = slide
  if seat >= game.skaters.size { return false }

  taken = game.skaters.map(skater => skater.square).with_item_at(seat, start)
  (x, y) = (end.x + direction.dx, end.y + direction.dy)
  end != start
    and is_last_free_square(game.course.pond, taken, start, direction, end)
    and brake == taken.find_where(square => square.x == x and square.y == y)
    and (brake is not none or not game.course.pond.is_ice_at(x, y))
}

// Whether a skater could make these slides one after another, if everyone else stayed put.
spec fn is_path(game: Game, seat: Seat, slides: [Slide]) -> Bool {
  every i, slide in slides {
    is_real(game, seat, slide)
      and slide.start == if i == 0 { game.skaters[seat].square } else { slides[i - 1].end }
  }
}

spec fn is_new_flag(game: Game, seat: Seat, square: Square) -> Bool {
  game.course.flags.has(square) and game.skaters.get(seat)?.flags.has(square) == false
}

// A flag counts once, however often they stop on it.
spec fn flags_after(game: Game, seat: Seat, slides: [Slide]) -> Int {
  skater = game.skaters.get(seat) else return 0
  last = slides.last() else return skater.flags.size
  earlier = slides[..slides.size - 1]
  is_collected = is_new_flag(game, seat, last.end) and earlier.all(slide => slide.end != last.end)
  flags_after(game, seat, earlier) + Int(is_collected)
}

// Whether a skater would still have fewer than three flags as each of these slides began.
spec fn has_yet_to_win(game: Game, seat: Seat, slides: [Slide]) -> Bool {
  every made in 0..slides.size { flags_after(game, seat, slides[..made]) < 3 }
}

// Whether a skater could make these slides before the thaw, and would win with the last of them.
spec fn is_win(game: Game, seat: Seat, slides: [Slide]) -> Bool {
  not referee.is_finished(game)
    and is_path(game, seat, slides)
    and slides.size <= game.slides_left(seat)
    and flags_after(game, seat, slides) >= 3
    and has_yet_to_win(game, seat, slides)
}

// A route ends on its flag, which its skater still needs, and they haven't won before that.
spec fn reaches_its_flag(game: Game, seat: Seat, route: Route) -> Bool {
  Route { flag, slides } = route
  is_path(game, seat, slides)
    and slides.last()?.end == flag
    and is_new_flag(game, seat, flag)
    and has_yet_to_win(game, seat, slides)
}
