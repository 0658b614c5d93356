// These tests break each of the rules about cups in `State.rules` on purpose.
import ../share/cup { Cup, Score }
import ../share/game { Game, Offer, Turn, game_with }
import ../share/pond { at, squares }
import ./cast { duck_pond }
import ./race { Race }
import ./state { sample_lobby, started, verdict }

// Bo, Cy and Ann have skated until the thaw, and have 7, 13 and 10 coins. Their break has just
// begun.
fn on_break(cup: Cup = Cup { length: 3, ready: [0, 1] }) -> Race {
  var game = Game { ..game_with("G3 C1 E7"), turn: Turn { round: 31 } }
  game.skaters[0].coins = 7
  game.skaters[1].coins = 13
  Race { ..started(game), cup }
}

fn scored(points: [Int]) -> List<Score> { points.map(it => Score { points: it, flags: 0 }) }

fn in_heat_two(make_edit: fn(edit Cup, edit Game)) -> Race {
  var cup = Cup { length: 3, earlier: [scored([0, 2, 1])] }
  var game = Game { ..game_with("G3 C1 E7"), turn: Turn { seat: 1 }, first: 1 }
  game.skaters[0].coins = 7
  game.skaters[1].coins = 13
  make_edit(edit cup, edit game)
  Race { ..started(game), cup }
}

fn heat_two() -> Race {
  in_heat_two((_, _) => {})
}

// Ann is the last to press "Ready".
fn verdict_on_heat(make_edit: fn(edit Cup, edit Game)) -> Text {
  verdict("ann", on_break(), in_heat_two(make_edit))
}

test "no heat begins until everyone is ready, or the break's time is up" {
  expect verdict("ann", on_break(), heat_two()) == ""
  expect verdict(each("", "bo", "cy"), on_break(), heat_two()).contains("no heat begins")
  (nearly_up, up) = (Moment.epoch() + 1ms, Moment.epoch())
  expect verdict("", Race { ..on_break(), turn_ends: nearly_up }, heat_two()) != ""
  expect verdict("", Race { ..on_break(), turn_ends: up }, heat_two()) == ""
}

test "no heat begins in the middle of another, or once only one skater is left" {
  ended = on_break().game() else panic("it has started")
  unfinished = Race { ..on_break(), stage: :started(Game { ..ended, turn: Turn { round: 30 } }) }
  deserted = on_break(cup: Cup { length: 3, leavers: [0, 1] })
  expect verdict("ann", each(unfinished, deserted), heat_two()).contains("no heat begins")
}

test "no heat begins in the change by which the last rival leaves" {
  alone = in_heat_two((_, game) => {
    game.skaters[0].has_left = true
    game.skaters[2].has_left = true
  })

  expect verdict("ann", on_break(cup: Cup { length: 3, ready: [1], leavers: [0] }), alone)
    .contains("begins afresh")
}

test "a heat begins afresh, in the next order" {
  for broken in [
    verdict_on_heat((_, game) => { game.first = 0 }),
    verdict_on_heat((_, game) => { game.turn.seat = 2 }),
    verdict_on_heat((_, game) => { game.turn.round = 2 }),
    verdict_on_heat((_, game) => { game.skaters[0].square = at("A4") }),
    verdict_on_heat((_, game) => { game.skaters[0].flags = squares("D4") }),
    verdict_on_heat((_, game) => game.course.flags.push(at("D6"))),
    verdict_on_heat((_, game) => game.offers.push(Offer { payer: 1, paid: 2, price: 1, round: 1 })),
    verdict_on_heat((cup, _) => cup.ready.push(2)),
    verdict_on_heat((cup, _) => cup.leavers.push(2)),
  ] {
    expect broken.contains("begins afresh")
  }

  expect verdict_on_heat((_, game) => { game.skaters[2].is_frozen = true }) != ""
}

test "no purse changes as a heat begins" {
  expect verdict_on_heat((_, game) => { game.skaters[0].coins = 10 }).contains("made or lost")
  expect verdict_on_heat((_, game) => {
    game.skaters[0].coins = 10
    game.skaters[1].coins = 10
  }) != ""
}

test "each heat is scored once, and its points never change" {
  right = scored([0, 2, 1])
  earlier: List<List<Score>> = each(
    [scored([0, 2, 2])],
    [scored([0, 2])],
    [[Score { points: 0, flags: 1 }] + right[1..]],
    [right, right],
  )
  expect verdict_on_heat((cup, _) => { cup.earlier = earlier }).contains("scored once")
  rewritten = in_heat_two((cup, _) => { cup.earlier = [scored([2, 0, 1])] })
  expect verdict(each("", "bo"), heat_two(), rewritten).contains("scored once")
}

test "a cup starts with no points, and nobody ready" {
  lobby = Race { ..sample_lobby(), cup: Cup { length: 3 } }
  cup = each(Cup { length: 3, earlier: [scored([0, 1])] }, Cup { length: 3, ready: [0] })
  expect verdict("ann", lobby, Race { ..started(Game(duck_pond("C4 D4 D2"), 2)), cup })
    .contains("starts level")
}

test "nobody is made ready, or put out of a cup, by someone else" {
  changed =
    each(Cup { length: 3, ready: [0, 1, 2] }, Cup { length: 3, ready: [0, 1], leavers: [2] })
  expect verdict("ann", on_break(), on_break(cup: changed)) == ""
  expect verdict(each("", "bo"), on_break(), on_break(cup: changed)).contains("by another")
  expect verdict("ann", on_break(cup: changed), on_break()).contains("by another")
  expect verdict_on_heat((_, game) => { game.skaters[0].has_left = true }).contains("by another")
}

test "nobody is ready ahead of a break, and a leaver doesn't come back in the next heat" {
  expect verdict("bo", heat_two(), in_heat_two((cup, _) => cup.ready.push(0))) != ""
  left = on_break(cup: Cup { length: 3, ready: [1], leavers: [0] })
  expect verdict("ann", left, heat_two()).contains("put out of a cup")
  expect verdict("ann", left, in_heat_two((_, game) => { game.skaters[0].has_left = true })) == ""
}

test "a break and a heat's first turn each get a whole turn's time, and nothing moves it" {
  ended = on_break(cup: Cup { length: 3 })
  game = ended.game() else panic("it has started")
  last_turn = Race { ..ended, stage: :started(Game { ..game, turn: Turn { round: 30, seat: 2 } }) }
  (was, now) = each(
    (last_turn, ended),
    (ended, on_break(cup: Cup { length: 3, ready: [2] })),
    (on_break(), heat_two()),
  )
  expect verdict("ann", was, now) == ""
  wrong = Moment.epoch() + each(2s, 2m - 1ms, 2m + 1ms)
  expect verdict("ann", was, Race { ..now, turn_ends: wrong }).contains("full time")
}

// Ann has tipped Bo 2.
fn tipped() -> Cup { Cup { length: 3, ready: [0, 1], purses: [9, 13, 8] } }

test "in a break, coins leave a purse only by its owner's tip, to someone who is still in" {
  expect verdict("ann", on_break(), on_break(cup: tipped())) == ""
  (alone, left) = (Cup { length: 3, leavers: [0] }, Cup { ..tipped(), ready: [], leavers: [0] })
  for broken in [
    verdict(each("", "bo", "cy"), on_break(), on_break(cup: tipped())),
    verdict("ann", on_break(cup: tipped()), on_break()),
    verdict("ann", on_break(), on_break(cup: Cup { ..tipped(), purses: [9, 12, 9] })),
    verdict("ann", on_break(), on_break(cup: Cup { ..tipped(), ready: [0, 1, 2] })),
    verdict("ann", on_break(cup: alone), on_break(cup: left)),
  ] {
    expect broken.contains("its owner's tip")
  }
}

test "a break's tip doesn't change the heat that has ended, and isn't given during one" {
  var game = on_break().game() else panic("it has started")
  game.skaters[0].coins = 9
  game.skaters[2].coins = 8
  expect verdict("ann", on_break(), Race { ..on_break(), stage: :started(game) })
    .contains("result stands")
  expect verdict("ann", heat_two(), in_heat_two((cup, _) => { cup.purses = [9, 13, 8] })) != ""
}

test "a heat begins with the purses that the break's tips have left" {
  carried_on = in_heat_two((_, game) => {
    game.skaters[0].coins = 9
    game.skaters[2].coins = 8
  })

  expect verdict("ann", on_break(cup: tipped()), carried_on) == ""
  expect verdict("ann", on_break(cup: tipped()), heat_two()).contains("begins afresh")
  expect verdict_on_heat((cup, _) => { cup.purses = [9, 13, 8] }).contains("begins afresh")
}
