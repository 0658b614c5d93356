// Looking ahead: where a skater could slide, if everyone else stayed put.
import ./course { Seat, flags_to_win }
import ./game { Game }
import ./pond { Direction, Square, is_last_free_square, only_one_last_free_square }
import ./referee

// `brake` is the skater who would stop this slide, or none if the bank would.
pub data Slide { key direction: Direction, start: Square, end: Square, brake: Seat? }

// Whether a skater who had got to a slide's start would go just where it shows.
spec fn is_real(game: Game, seat: Seat, slide: Slide) -> Bool {
  Slide { direction, start, end, brake } = slide
  if seat >= game.skaters.size { return false }

  taken = game.skaters.map(skater => skater.square).with_item_at(seat, start)
  (x, y) = (end.x + direction.dx, end.y + direction.dy)
  end != start
    and is_last_free_square(game.course.pond, taken, start, direction, end)
    and brake == taken.find_where(square => square.x == x and square.y == y)
    and (brake is not none or not game.course.pond.is_ice_at(x, y))
}

// Leaves out the directions in which there's no room to move.
pub fn open_slides(game: Game, seat: Seat) -> List<Slide> {
  claim every slide in result {
    slide.start == game.skaters[seat].square and is_real(game, seat, slide)
  }

  claim if game.may_slide(seat) {
    every way: Direction {
      referee.is_allowed(game, seat, :slide(way)) == any slide in result { slide.direction == way }
    }
  }

  slides_from(game, seat, game.skaters[seat].square)
}

// A slide ends where its preview did. `racing.make_move` claims `is_made` of the game that it
// saves.
pub proof fn preview_comes_true(before: Game, after: Game, seat: Seat, preview: Slide) {
  require seat < before.skaters.size and open_slides(before, seat).has(preview)
  require referee.is_made(before, after, seat, :slide(preview.direction))
  claim after.skaters[seat].square == preview.end

  taken = before.skaters.map(skater => skater.square)
  only_one_last_free_square(
    before.course.pond,
    taken,
    preview.start,
    preview.direction,
    preview.end,
    after.skaters[seat].square,
  )
}

fn slides_from(game: Game, seat: Seat, start: Square) -> List<Slide> {
  claim every slide in result { slide.start == start and is_real(game, seat, slide) }
  claim every slide: Slide {
    if slide.start == start and is_real(game, seat, slide) { result.has(slide) }
  }

  var taken = game.skaters.map(skater => skater.square)
  taken[seat] = start
  prove every slide: Slide {
    if slide.start == start and is_real(game, seat, slide) {
      slide.end == game.course.pond.slide(start, slide.direction, taken)
    }
  } by {
    if slide.start == start and is_real(game, seat, slide) {
      end = game.course.pond.slide(start, slide.direction, taken)
      only_one_last_free_square(game.course.pond, taken, start, slide.direction, slide.end, end)
    }
  }

  Direction.all.filter_map(direction => {
    end = game.course.pond.slide(start, direction, taken)
    if end == start { return none }
    brake = taken.find(Square { x: end.x + direction.dx, y: end.y + direction.dy })
    some(Slide { direction, start, end, brake })
  })
}

// Longer plans seldom survive the other skaters' turns.
const longest_route = 3

pub type Length = Int where 0 <= it <= longest_route

// The slides that would take a skater to a flag.
pub data Route { flag: Square, slides: List<Slide> }

fn Route.is_braked_by(self, rival: Seat) -> Bool { @slides.any(slide => slide.brake == rival) }

// The first slide is made before a rival can move, so they only have to stay for a later one.
fn Route.needs_to_stay(self, rival: Seat) -> Bool {
  @slides[1..].any(slide => slide.brake == rival)
}

// A deal buys one turn, which only keeps a rival in place for the second slide.
pub fn Route.needs_two_deals(self, rival: Seat) -> Bool { @slides.get(2)?.brake == rival }

// Whether a skater could make these slides one after another, if everyone else stayed put.
spec fn is_path(game: Game, seat: Seat, slides: [Slide]) -> Bool {
  every i, slide in slides {
    is_real(game, seat, slide)
      and slide.start == if i == 0 { game.skaters[seat].square } else { slides[i - 1].end }
  }
}

spec fn is_new_flag(game: Game, seat: Seat, square: Square) -> Bool {
  game.course.flags.has(square) and game.skaters.get(seat)?.flags.has(square) == false
}

// A flag counts once, however often they stop on it.
spec fn flags_after(game: Game, seat: Seat, slides: [Slide]) -> Int {
  skater = game.skaters.get(seat) else return 0
  last = slides.last() else return skater.flags.size
  earlier = slides[..slides.size - 1]
  is_collected = is_new_flag(game, seat, last.end) and earlier.all(slide => slide.end != last.end)
  flags_after(game, seat, earlier) + Int(is_collected)
}

// Whether a skater would still have fewer than three flags as each of these slides began.
spec fn has_yet_to_win(game: Game, seat: Seat, slides: [Slide]) -> Bool {
  every made in 0..slides.size { flags_after(game, seat, slides[..made]) < 3 }
}

// Whether a skater could make these slides before the thaw, and would win with the last of them.
spec fn is_win(game: Game, seat: Seat, slides: [Slide]) -> Bool {
  not referee.is_finished(game)
    and is_path(game, seat, slides)
    and slides.size <= game.slides_left(seat)
    and flags_after(game, seat, slides) >= 3
    and has_yet_to_win(game, seat, slides)
}

// A route ends on its flag, which its skater still needs, and they haven't won before that.
spec fn reaches_its_flag(game: Game, seat: Seat, route: Route) -> Bool {
  Route { flag, slides } = route
  is_path(game, seat, slides)
    and slides.last()?.end == flag
    and is_new_flag(game, seat, flag)
    and has_yet_to_win(game, seat, slides)
}

// Returns every route to a flag that the skater still needs and has time to reach, shortest first.
// It leaves out detours, which come back to a square.
pub fn to_flags(game: Game, seat: Seat) -> List<Route> {
  claim every route in result { route.slides.size <= min(3, game.slides_left(seat)) }
  claim every route in result { reaches_its_flag(game, seat, route) }
  claim if referee.is_finished(game) { result.is_empty() }

  if game.is_over() { return [] }

  var routes = List<Route>()
  var paths: List<List<Slide>> = [[]]
  for length in 1..=min(longest_route, game.slides_left(seat)) {
    invariant routes.all(it => it.slides.size < length) and paths.all(it => it.size < length)
    invariant every path in paths {
      is_path(game, seat, path) and has_yet_to_win(game, seat, path)
    }

    for path in replace(edit paths, []) {
      if has_won_by(game, seat, path) { continue }  // The race would be over.
      for slide in slides_from(game, seat, path.last()?.end else game.skaters[seat].square) {
        if path.any(earlier => earlier.start == slide.end) { continue }
        longer = path + [slide]
        if game.has_flag_for(seat, slide.end) {
          routes.push(Route { flag: slide.end, slides: longer })
        }

        paths.push(longer)
      }
    }
  }

  routes
}

// Whether these slides would bring a skater to three flags, counting any on the way.
pub fn has_won_by(game: Game, seat: Seat, path: [Slide]) -> Bool {
  claim result == (flags_after(game, seat, path) >= 3)

  var count = game.skaters[seat].flags.size
  for i, slide in path {
    invariant count == flags_after(game, seat, path[..i])

    is_first_stop = path[..i].all(earlier => earlier.end != slide.end)
    if is_first_stop and game.has_flag_for(seat, slide.end) { count += 1 }
  }

  count >= flags_to_win
}

// Every win that begins with `path` and takes at most `most` slides. This does follow detours,
// since one may pick up a flag.
fn wins_after(game: Game, seat: Seat, path: List<Slide>, most: Length) -> List<Route> {
  proved require is_path(game, seat, path) and has_yet_to_win(game, seat, path)
  proved require flags_after(game, seat, path) < 3
  decreases most - path.size
  claim every route in result {
    reaches_its_flag(game, seat, route)
      and route.slides.size <= most
      and flags_after(game, seat, route.slides) >= 3
  }

  claim every slides: List<Slide> {
    if is_win(game, seat, slides)
        and path.size < slides.size <= most
        and slides[..path.size] == path {
      any route in result { route.slides == slides }
    }
  }

  if path.size >= most { return [] }
  var wins = List<Route>()
  choices = slides_from(game, seat, path.last()?.end else game.skaters[seat].square)
  for i, slide in choices {
    invariant every route in wins {
      reaches_its_flag(game, seat, route)
        and route.slides.size <= most
        and flags_after(game, seat, route.slides) >= 3
    }

    invariant every slides: List<Slide> {
      if is_win(game, seat, slides)
          and path.size < slides.size <= most
          and slides[..path.size] == path
          and choices[..i].has(slides[path.size]) {
        any route in wins { route.slides == slides }
      }
    }

    longer = path + [slide]
    if has_won_by(game, seat, longer) {
      wins.push(Route { flag: slide.end, slides: longer })
    } else {
      wins.append(wins_after(game, seat, longer, most))
    }
  }

  wins
}

// The quickest win with `rival` as a brake, if there's one within `most` slides.
pub fn win_braked_by(game: Game, seat: Seat, rival: Seat, most: Length) -> Route? {
  claim if result is some(route) {
    reaches_its_flag(game, seat, route)
      and route.slides.size <= min(most, game.slides_left(seat))
      and flags_after(game, seat, route.slides) >= 3
      and any slide in route.slides { slide.brake == rival }
  }

  claim every slides: List<Slide> {
    if is_win(game, seat, slides)
        and slides.size <= most
        and any slide in slides { slide.brake == rival } {
      result is some(route) and route.slides.size <= slides.size
    }
  }

  if game.is_over() { return none }

  // Of two wins that are as quick, the one that doesn't come back here is the easier to see.
  here = game.skaters[seat].square
  wins_after(game, seat, [], min(most, game.slides_left(seat)))
    .filter(route => route.is_braked_by(rival))
    .min_by(route => (route.slides.size, route.slides.any(slide => slide.end == here)))
}

// The shortest of the routes to each flag for which `rival` would have to stay. It leaves out any
// flag that's there for the taking.
pub fn worth_paying_for(routes: [Route], rival: Seat) -> List<Route> {
  claim every route in result {
    routes.has(route) and any i in 1..route.slides.size { route.slides[i].brake == rival }
  }

  var covered = Set<Square>(), useful = List<Route>()
  for route in routes {
    if route.slides.size == 1 { covered.add(route.flag) }
    if route.needs_to_stay(rival) and not covered.has(route.flag) {
      covered.add(route.flag)
      useful.push(route)
    }
  }

  useful
}

// Several rivals can each have a hint for one flag, and even for one route.
pub data Hint { flag: Square, rival: Seat }

// The route to draw for a hint that's been pressed. That's the hint's own until someone moves, and
// then the shortest one left, which may only use the rival for its first slide.
pub fn to_trace(routes: [Route], hint: Hint, has_anyone_moved: Bool) -> Route? {
  claim if result is some(route) {
    routes.has(route)
      and route.flag == hint.flag
      and any slide in route.slides { slide.brake == hint.rival }
  }

  claim if result is none {
    every route in routes {
      route.flag != hint.flag or every slide in route.slides { slide.brake != hint.rival }
    }
  }

  fitting = routes.filter(route => route.flag == hint.flag and route.is_braked_by(hint.rival))
  if has_anyone_moved { return fitting.first() }
  fitting.first_where(route => route.needs_to_stay(hint.rival)) else fitting.first()
}

// The quickest win that `rival` could help this skater to, or else the nearest flag.
pub fn best_braked_by(game: Game, seat: Seat, rival: Seat) -> Route? {
  claim if result is some(route) {
    reaches_its_flag(game, seat, route)
      and route.slides.size <= game.slides_left(seat)
      and any slide in route.slides { slide.brake == rival }
  }

  // No route that was found is hushed up, and no winning one is hidden behind a harmless one.
  claim every found in to_flags(game, seat) {
    if any slide in found.slides { slide.brake == rival } {
      result is some(route)
        and if flags_after(game, seat, found.slides) >= 3 {
          flags_after(game, seat, route.slides) >= 3
        }
    }
  }

  // Nor is any win within three slides missed, whatever squares it goes by.
  claim every slides: List<Slide> {
    if is_win(game, seat, slides)
        and slides.size <= 3
        and any slide in slides { slide.brake == rival } {
      result is some(route)
        and flags_after(game, seat, route.slides) >= 3
        and route.slides.size <= slides.size
    }
  }

  win_braked_by(game, seat, rival, longest_route)
    else to_flags(game, seat).first_where(route => route.is_braked_by(rival))
}
