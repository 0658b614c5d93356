import random
import ./course { Course }
import ./game { Turn, game_with }
import ./pond { Pond, squares }

fn paid_routes(game: Game, rival: Seat) -> List<Text> {
  worth_paying_for(to_flags(game, 0), rival)
    .map(route => route.slides.map(slide => slide.end.name()).join(" "))
}

test "a route goes round to where a rival is a brake" {
  game = game_with("C1 E7 G3", "D6")
  expect paid_routes(game, 1) == ["A3 D6"] and paid_routes(game, 2).is_empty()
}

test "each of two rivals who could be the brake for one flag has a route" {
  game = game_with("C1 F3 E4", "E3")
  expect paid_routes(game, 1) == ["A3 E3"] and paid_routes(game, 2) == ["E1 E3"]
  expect best_braked_by(game, 0, each(1, 2))?.slides.size == 2
}

test "nobody has to stay for a flag that's one slide away" {
  game = game_with("A3 E7", "D6")
  expect to_flags(game, 0)[0].slides.size == 1 and paid_routes(game, 1).is_empty()
}

test "there's no route to a flag that the skater has, or by using themselves as a brake" {
  var game = game_with("C1 E7", "D2 D6")
  game.skaters[0].flags = squares("D6")
  expect to_flags(game, 0).is_empty()
}

test "there's no route in a race that everyone else has left" {
  var game = game_with("C1 E7", "D6")
  game.play(1, :leave)
  expect to_flags(game, 0).is_empty()
}

test "following a route collects its flag" (pond: Pond, seed: Int) {
  start = Game(Course.scattered(pond, seed), 5)
  for route in to_flags(start, 0) {
    var game = copy start
    for slide in route.slides {
      game.turn = Turn {}
      game.play(0, :slide(slide.direction))
    }

    expect game.skaters[0].flags.has(route.flag)
  }
}

// Skates a route by the game's own rules, while everyone else stands still.
fn beats_the_thaw(start: Game, seat: Seat, route: Route) -> Bool {
  var game = copy start
  for slide in route.slides {
    while not game.may_slide(seat) {
      if game.is_over() { return false }
      game.play(game.turn.seat, :stand)
    }

    game.play(seat, :slide(slide.direction))
  }

  game.skaters[seat].flags.has(route.flag)
}

test "late in a race, a skater has just the routes that they can still skate" (
  pond: Pond,
  seed: Int,
) {
  var rng = random.new(seed)
  count = 2 + rng.below(5)
  early = Game(Course.scattered(pond, seed), count)
  var late = copy early
  late.turn = Turn { round: 27 + rng.below(5), seat: rng.below(count) }
  late.first = rng.below(count)  // As in any heat of a cup.
  for seat in 0..count {
    late.skaters[seat].is_frozen = rng.below(3) == 0
    late.skaters[seat].has_left = seat != late.turn.seat and rng.below(6) == 0
  }

  for seat in 0..count {
    in_time = to_flags(early, seat).filter(route => beats_the_thaw(late, seat, route))
    expect to_flags(late, seat) == in_time
  }
}

test "a skater who is near to winning has just the routes that they can still skate" (
  pond: Pond,
  seed: Int,
) {
  var rng = random.new(seed)
  fresh = Game(Course.scattered(pond, seed), 6)
  seat = rng.below(6)
  var ahead = copy fresh
  ahead.skaters[seat].flags = fresh.course.flags[..1 + rng.below(2)]
  expect to_flags(ahead, seat) == to_flags(fresh, seat).filter(route => {
    ahead.has_flag_for(seat, route.flag) and beats_the_thaw(ahead, seat, route)
  })
}

test "no rival is worth paying for a slide that would come after the winning one" {
  var game = game_with("A4 E4 D1", "D4 D2 C5 E5")
  game.skaters[0].flags = squares("C5")
  expect paid_routes(game, 2) == ["D4 D2"]
  game.skaters[0].flags = squares("C5 E5")
  expect not paid_routes(game, 2).has("D4 D2")
}

test "a flag that's stopped on twice doesn't count twice toward a win" {
  var game = game_with("A4 E4", "D4 C5 E5")
  game.skaters[0].flags = squares("C5")
  expect win_braked_by(game, 0, 1, 3) is none
  expect best_braked_by(game, 0, 1)?.slides.size == 1
}

// The stops of each way to a flag in up to three slides, found by playing them all.
fn ways_by_playing(game: Game, seat: Seat, stops: [Square]) -> List<Text> {
  if stops.size > 3 { return [] }

  Direction.all.flat_map(direction => {
    var next = Game { ..game, turn: Turn { seat } }
    next.play(seat, :slide(direction)) catch _ { return List<Text>() }
    skater = next.skaters[seat]
    if stops.has(skater.square) { return [] }

    longer = stops + [skater.square]
    further = ways_by_playing(next, seat, longer)
    if skater.flags == game.skaters[seat].flags { further } else { further + [names_of(longer)] }
  })
}

fn names_of(stops: [Square]) -> Text { stops.map(stop => stop.name()).join(" ") }

test "wherever the skaters stand, the search misses no route" (pond: Pond, seed: Int) {
  var rng = random.new(seed), spots = pond.squares()
  rng.shuffle(edit spots)
  var game = Game(Course.scattered(pond, seed), 2 + rng.below(5))
  for other in 0..game.skaters.size { game.skaters[other].square = spots[other] }
  seat = rng.below(game.skaters.size)
  game.skaters[seat].flags = game.course.flags[..rng.below(3)]

  routes = to_flags(game, seat)
  found = routes.map(route => names_of([spots[seat]] + route.slides.map(slide => slide.end)))
  expect found.sorted() == ways_by_playing(game, seat, [spots[seat]]).sorted()
  expect routes == routes.sorted_by(route => route.slides.size)
}

// A crowded duck pond with flags on half of it, where the skater in seat 0 has up to two.
pub fn scramble(seed: Int) -> Game {
  var rng = random.new(seed), spots = Pond.duck_pond.squares()
  rng.shuffle(edit spots)
  var game = Game(Course { pond: :duck_pond, flags: spots[6..26] }, 6)
  for seat in 0..6 { game.skaters[seat].square = spots[seat] }
  game.skaters[0].flags = game.course.flags[..rng.below(3)]
  game
}

test "a rival is only told of a detour if it wins sooner than any other route" (seed: Int) {
  game = scramble(seed)
  for rival in 1..6 {
    direct = to_flags(game, 0).filter(route => route.is_braked_by(rival))
    told = best_braked_by(game, 0, rival)
    if direct.first_where(route => has_won_by(game, 0, route.slides)) is some(win) {
      expect told == win
    } else if slides_to_win(game, rival) is none {
      expect told == direct.first()
    }
  }
}

// The fewest slides, up to three, in which seat 0 wins with `rival` as a brake. This plays them
// all by the game's own rules, while everyone else stands still.
pub fn slides_to_win(start: Game, rival: Seat, made: Int = 0, is_braked: Bool = false) -> Int? {
  if start.ending() == :three_flags {
    return if is_braked { made } else { none }
  }

  if made == 3 { return none }
  var game = copy start
  while not game.may_slide(0) {
    game.play(game.turn.seat, :stand) catch _ { return none }
  }

  Direction.all
    .filter_map(way => {
      var next = copy game
      next.play(0, :slide(way)) catch _ { return none }
      end = next.skaters[0].square
      is_stopped = game.skaters[rival].square == Square { x: end.x + way.dx, y: end.y + way.dy }
      slides_to_win(next, rival, made: made + 1, is_braked: is_braked or is_stopped)
    })
    .min()
}
