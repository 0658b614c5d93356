// Looking ahead: where a skater could slide, if everyone else stayed put.
import ./course { Seat, flags_to_win }
import ./game { Game }
import ./pond { Direction, Square }

// `brake` is the skater who would stop this slide, or none if the bank would.
pub data Slide { key direction: Direction, start: Square, end: Square, brake: Seat? }

// Leaves out the directions in which there's no room to move.
pub fn open_slides(game: Game, seat: Seat) -> List<Slide> {
  slides_from(game, seat, game.skaters[seat].square)
}

fn slides_from(game: Game, seat: Seat, start: Square) -> List<Slide> {
  var taken = game.skaters.map(skater => skater.square)
  taken[seat] = start
  Direction.all.filter_map(direction => {
    end = game.course.pond.slide(start, direction, taken)
    if end == start { return none }
    brake = taken.find(Square { x: end.x + direction.dx, y: end.y + direction.dy })
    some(Slide { direction, start, end, brake })
  })
}

// Longer plans seldom survive the other skaters' turns.
const longest_route = 3

// The slides that would take a skater to a flag.
pub data Route { flag: Square, slides: List<Slide> }

fn Route.is_braked_by(self, rival: Seat) -> Bool { @slides.any(slide => slide.brake == rival) }

// The first slide is made before a rival can move, so they only have to stay for a later one.
fn Route.needs_to_stay(self, rival: Seat) -> Bool {
  @slides[1..].any(slide => slide.brake == rival)
}

// Returns every route to a flag that the skater still needs and has time to reach, shortest first.
pub fn to_flags(game: Game, seat: Seat) -> List<Route> {
  claim every route in result { route.slides.size <= game.slides_left(seat) }

  var routes = List<Route>()
  var paths: List<List<Slide>> = [[]]
  for length in 1..=min(longest_route, game.slides_left(seat)) {
    invariant routes.all(it => it.slides.size < length) and paths.all(it => it.size < length)

    for path in replace(edit paths, []) {
      if has_won_by(game, seat, path) { continue }
      for slide in slides_from(game, seat, path.last()?.end else game.skaters[seat].square) {
        if path.any(earlier => earlier.start == slide.end) { continue }
        longer = path + [slide]
        if game.has_flag_for(seat, slide.end) {
          routes.push(Route { flag: slide.end, slides: longer })
        }

        paths.push(longer)
      }
    }
  }

  routes
}

// The race ends on a third flag, so there's no slide after that one.
fn has_won_by(game: Game, seat: Seat, path: [Slide]) -> Bool {
  collected = path.count(slide => game.has_flag_for(seat, slide.end))
  game.skaters[seat].flags.size + collected >= flags_to_win
}

// The shortest of the routes to each flag for which `rival` would have to stay. It leaves out any
// flag that's there for the taking.
pub fn worth_paying_for(routes: [Route], rival: Seat) -> List<Route> {
  var covered = Set<Square>(), useful = List<Route>()
  for route in routes {
    if route.slides.size == 1 { covered.add(route.flag) }
    if route.needs_to_stay(rival) and not covered.has(route.flag) {
      covered.add(route.flag)
      useful.push(route)
    }
  }

  useful
}

// Several rivals can each have a hint for one flag, and even for one route.
pub data Hint { flag: Square, rival: Seat }

// The route to draw for a hint that's been pressed. That's the hint's own until someone moves, and
// then the shortest one left, which may only use the rival for its first slide.
pub fn to_trace(routes: [Route], hint: Hint, has_anyone_moved: Bool) -> Route? {
  claim if result is some(route) {
    routes.has(route)
      and route.flag == hint.flag
      and any slide in route.slides { slide.brake == hint.rival }
  }

  claim if result is none {
    every route in routes {
      route.flag != hint.flag or every slide in route.slides { slide.brake != hint.rival }
    }
  }

  fitting = routes.filter(route => route.flag == hint.flag and route.is_braked_by(hint.rival))
  if has_anyone_moved { return fitting.first() }
  fitting.first_where(route => route.needs_to_stay(hint.rival)) else fitting.first()
}

// The nearest flag that `rival` could help this skater to reach.
pub fn first_braked_by(game: Game, seat: Seat, rival: Seat) -> Route? {
  to_flags(game, seat).first_where(route => route.is_braked_by(rival))
}
