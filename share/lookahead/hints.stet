// Which routes are shown: a payer's hints, the one that's drawn, and what a rival is told.
part of lookahead

// Several rivals can each have a hint for one flag, and even for one route.
pub data Hint { flag: Square, rival: Seat }

// The shortest of the routes to each flag for which `rival` would have to stay. It leaves out any
// flag that's there for the taking.
pub fn worth_paying_for(routes: [Route], rival: Seat) -> List<Route> {
  claim every route in result {
    routes.has(route) and any i in 1..route.slides.size { route.slides[i].brake == rival }
  }

  var covered = Set<Square>(), useful = List<Route>()
  for route in routes {
    if route.slides.size == 1 { covered.add(route.flag) }
    if route.needs_to_stay(rival) and not covered.has(route.flag) {
      covered.add(route.flag)
      useful.push(route)
    }
  }

  useful
}

// The first slide is made before a rival can move, so they only have to stay for a later one.
fn Route.needs_to_stay(self, rival: Seat) -> Bool {
  @slides[1..].any(slide => slide.brake == rival)
}

// A deal buys one turn, which only keeps a rival in place for the second slide.
pub fn Route.needs_two_deals(self, rival: Seat) -> Bool { @slides.get(2)?.brake == rival }

// The route to draw for a hint that's been pressed. That's the hint's own until someone moves, and
// then the shortest one left, which may only use the rival for its first slide.
pub fn to_trace(routes: [Route], hint: Hint, has_anyone_moved: Bool) -> Route? {
  claim if result is some(route) {
    routes.has(route)
      and route.flag == hint.flag
      and any slide in route.slides { slide.brake == hint.rival }
  }

  claim if result is none {
    every route in routes {
      route.flag != hint.flag or every slide in route.slides { slide.brake != hint.rival }
    }
  }

  fitting = routes.filter(route => route.flag == hint.flag and route.is_braked_by(hint.rival))
  if has_anyone_moved { return fitting.first() }
  fitting.first_where(route => route.needs_to_stay(hint.rival)) else fitting.first()
}

// The quickest win that `rival` could help this skater to, or else the nearest flag.
pub fn best_braked_by(game: Game, seat: Seat, rival: Seat) -> Route? {
  claim if result is some(route) {
    reaches_its_flag(game, seat, route)
      and route.slides.size <= game.slides_left(seat)
      and any slide in route.slides { slide.brake == rival }
  }

  // If the search has found a route with this brake, the rival is told of one.
  claim every found in to_flags(game, seat) {
    if any slide in found.slides { slide.brake == rival } { result is not none }
  }

  // No win within three slides is hidden behind a harmless route, whatever squares it goes by.
  claim every slides: List<Slide> {
    if is_win(game, seat, slides)
        and slides.size <= 3
        and any slide in slides { slide.brake == rival } {
      result is some(route)
        and flags_after(game, seat, route.slides) >= 3
        and route.slides.size <= slides.size
    }
  }

  win_braked_by(game, seat, rival, longest_route)
    else to_flags(game, seat).first_where(route => route.is_braked_by(rival))
}
