import ./course { Course }
import ./game { Turn, game_with }
import ./pond { Pond, squares }

fn paid_routes(game: Game, rival: Seat) -> List<Text> {
  worth_paying_for(to_flags(game, 0), rival)
    .map(route => route.slides.map(slide => slide.end.name()).join(" "))
}

test "a route goes round to where a rival is a brake" {
  game = game_with("C1 E7 G3", "D6")
  expect paid_routes(game, 1) == ["A3 D6"] and paid_routes(game, 2).is_empty()
}

test "each of two rivals who could be the brake for one flag has a route" {
  game = game_with("C1 F3 E4", "E3")
  expect paid_routes(game, 1) == ["A3 E3"] and paid_routes(game, 2) == ["E1 E3"]
  expect first_braked_by(game, 0, each(1, 2))?.slides.size == 2
}

test "nobody has to stay for a flag that's one slide away" {
  game = game_with("A3 E7", "D6")
  expect to_flags(game, 0)[0].slides.size == 1 and paid_routes(game, 1).is_empty()
}

test "there's no route to a flag that the skater has, or by using themselves as a brake" {
  var game = game_with("C1 E7", "D2 D6")
  game.skaters[0].flags = squares("D6")
  expect to_flags(game, 0).is_empty()
}

test "following a route collects its flag" (pond: Pond, seed: Int) {
  start = Game(Course.scattered(pond, seed), 5)
  for route in to_flags(start, 0) {
    var game = copy start
    for slide in route.slides {
      game.turn = Turn {}
      game.play(0, :slide(slide.direction))
    }

    expect game.skaters[0].flags.has(route.flag)
  }
}
