// How a race or a heat has to begin. The numbers and squares are written out, and not taken from
// the code that sets it up.
part of referee

pub fn is_level_start(game: Game) -> Bool {
  starts = starting_squares(game.course.pond)
  for seat, skater in game.skaters {
    fresh = Skater { square: starts[seat], coins: 10, flags: [], is_frozen: false, has_left: false }
    if skater != fresh { return false }
  }

  game.skaters.size >= 2
    and game.offers.is_empty()
    and game.first == 0
    and game.turn == Turn { round: 1, seat: 0 }
    and are_apart_on_ice(game)
    and is_playable(game)
}

// The order moves round by one, and the starting squares follow it. Only purses are carried on.
// This doesn't say who is a snowman.
pub fn is_next_heat(before: Game, after: Game) -> Bool {
  (count, first) = (after.skaters.size, after.first)
  starts = starting_squares(before.course.pond)
  after.course == before.course
    and first == (if before.first == count - 1 { 0 } else { before.first + 1 })
    and after.offers.is_empty()
    and after.turn.round == 1
    and not after.skaters[after.turn.seat].has_left
    and each_skater(before, after, (seat, was, now) => {
      now.square == starts[if seat < first { count - first + seat } else { seat - first }]
        and now.coins == was.coins
        and now.flags.is_empty()
        and not now.is_frozen
        and (now.has_left or not skates_before(after, seat, after.turn.seat))
    })
}

// Each flag has its own square of ice, where nobody starts, and most are away from the bank.
pub fn is_fit_course(course: Course) -> Bool {
  Course { pond, flags } = course
  3 <= flags.size <= 20
    and flags.all(flag => pond.is_ice(flag) and not starting_squares(pond).has(flag))
    and flags.all(flag => flags.count(other => other == flag) == 1)
    and 2 * flags.count(flag => is_away_from_bank(pond, flag)) > flags.size
}

fn is_away_from_bank(pond: Pond, square: Square) -> Bool {
  Direction.all.all(way => pond.is_ice_at(square.x + way.dx, square.y + way.dy))
}

// By position in the skating order.
table starting_squares(pond: Pond) -> [Square; 6] {
  :duck_pond => [at(2, 0), at(4, 6), at(6, 2), at(0, 4), at(4, 0), at(2, 6)]
  :mill_pond => [at(2, 0), at(6, 6), at(8, 2), at(0, 4), at(6, 0), at(2, 6)]
  :long_lake => [at(2, 0), at(8, 8), at(10, 2), at(0, 6), at(8, 0), at(2, 8)]
}

fn at(x: Coordinate, y: Coordinate) -> Square { Square { x, y } }
