import ./course { Course }
import ./game { Turn, game_with }
import ./pond { Pond, squares }

fn stops(game: Game) -> List<Text> {
  to_flags(game, 0).map(route => route.slides.map(slide => slide.end.name()).join(" "))
}

test "a route goes round to where a rival is a brake" {
  game = game_with("C1 E7 G3", "D6")
  expect stops(game) == ["A3 D6"]
  expect [1, 2].map(rival => to_flags(game, 0)[0].needs_to_stay(rival)) == [true, false]
}

test "nobody has to stay for a flag that's one slide away" {
  game = game_with("A3 E7", "D6")
  expect stops(game) == ["D6"] and not to_flags(game, 0)[0].needs_to_stay(1)
}

test "there's no route to a flag that the skater has, or by using themselves as a brake" {
  var game = game_with("C1 E7", "D2 D6")
  game.skaters[0].flags = squares("D6")
  expect stops(game).is_empty()
}

test "following a route collects its flag" (pond: Pond, seed: Int) {
  start = Game(Course.scattered(pond, seed), 5)
  for route in to_flags(start, 0) {
    var game = copy start
    for slide in route.slides {
      game.turn = Turn {}
      game.play(0, :slide(slide.direction))
    }

    expect game.skaters[0].flags.has(route.flag)
  }
}
