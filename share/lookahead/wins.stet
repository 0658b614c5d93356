// The search for wins that a rival would be a brake for.
part of lookahead

// The quickest win with `rival` as a brake, if there's one within `most` slides.
pub fn win_braked_by(game: Game, seat: Seat, rival: Seat, most: Length) -> Route? {
  claim if result is some(route) {
    reaches_its_flag(game, seat, route)
      and route.slides.size <= min(most, game.slides_left(seat))
      and flags_after(game, seat, route.slides) >= 3
      and any slide in route.slides { slide.brake == rival }
  }

  claim every slides: List<Slide> {
    if is_win(game, seat, slides)
        and slides.size <= most
        and any slide in slides { slide.brake == rival } {
      result is some(route) and route.slides.size <= slides.size
    }
  }

  if game.is_over() { return none }

  // Of two wins that are as quick, the one that doesn't come back here is the easier to see.
  here = game.skaters[seat].square
  wins_after(game, seat, [], min(most, game.slides_left(seat)))
    .filter(route => route.is_braked_by(rival))
    .min_by(route => (route.slides.size, route.slides.any(slide => slide.end == here)))
}

// Every win that begins with `path` and takes at most `most` slides. This does follow detours,
// since one may pick up a flag.
fn wins_after(game: Game, seat: Seat, path: List<Slide>, most: Length) -> List<Route> {
  proved require is_path(game, seat, path) and has_yet_to_win(game, seat, path)
  proved require flags_after(game, seat, path) < 3
  decreases most - path.size
  claim every route in result {
    reaches_its_flag(game, seat, route)
      and route.slides.size <= most
      and flags_after(game, seat, route.slides) >= 3
  }

  claim every slides: List<Slide> {
    if is_win(game, seat, slides)
        and path.size < slides.size <= most
        and slides[..path.size] == path {
      any route in result { route.slides == slides }
    }
  }

  if path.size >= most { return [] }
  var wins = List<Route>()
  choices = slides_from(game, seat, path.last()?.end else game.skaters[seat].square)
  for i, slide in choices {
    invariant every route in wins {
      reaches_its_flag(game, seat, route)
        and route.slides.size <= most
        and flags_after(game, seat, route.slides) >= 3
    }

    invariant every slides: List<Slide> {
      if is_win(game, seat, slides)
          and path.size < slides.size <= most
          and slides[..path.size] == path
          and choices[..i].has(slides[path.size]) {
        any route in wins { route.slides == slides }
      }
    }

    longer = path + [slide]
    if has_won_by(game, seat, longer) {
      wins.push(Route { flag: slide.end, slides: longer })
    } else {
      wins.append(wins_after(game, seat, longer, most))
    }
  }

  wins
}
