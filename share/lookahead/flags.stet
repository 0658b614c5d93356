// The search for flags that a skater could reach.
part of lookahead

// Returns every route to a flag that the skater still needs and has time to reach, shortest first.
// It leaves out detours, which come back to a square.
pub fn to_flags(game: Game, seat: Seat) -> List<Route> {
  claim every route in result { route.slides.size <= min(3, game.slides_left(seat)) }
  claim every route in result { reaches_its_flag(game, seat, route) }
  claim if referee.is_finished(game) { result.is_empty() }

  if game.is_over() { return [] }

  var routes = List<Route>()
  var paths: List<List<Slide>> = [[]]
  for length in 1..=min(longest_route, game.slides_left(seat)) {
    invariant routes.all(it => it.slides.size < length) and paths.all(it => it.size < length)
    invariant every path in paths {
      is_path(game, seat, path) and has_yet_to_win(game, seat, path)
    }

    for path in replace(edit paths, []) {
      if has_won_by(game, seat, path) { continue }  // The race would be over.
      for slide in slides_from(game, seat, path.last()?.end else game.skaters[seat].square) {
        if path.any(earlier => earlier.start == slide.end) { continue }
        longer = path + [slide]
        if game.has_flag_for(seat, slide.end) {
          routes.push(Route { flag: slide.end, slides: longer })
        }

        paths.push(longer)
      }
    }
  }

  routes
}
