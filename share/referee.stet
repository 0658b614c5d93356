// The rules of the race, as tests of a game before and after one move. They're written apart from
// the code that makes the moves, so that one slip can't change both.
import ./game { Game, Skater }
import ./pond { Direction, is_last_free_square }

pub fn are_apart_on_ice(game: Game) -> Bool {
  for seat, skater in game.skaters {
    if not game.course.pond.is_ice(skater.square) { return false }
    for earlier in 0..seat {
      if game.skaters[earlier].square == skater.square { return false }
    }
  }

  true
}

pub fn is_same_race(before: Game, after: Game) -> Bool {
  after.course == before.course and after.skaters.size == before.skaters.size
}

// A skater moves only on their own turn, which that ends, and only to the last free square.
pub fn slides_are_fair(before: Game, after: Game) -> Bool {
  pond = before.course.pond
  taken = before.skaters.map(skater => skater.square)
  each_skater(before, after, (seat, was, now) => {
    now.square == was.square
      or (seat == before.turn.seat
        and after.turn != before.turn
        and Direction.all.any(way => is_last_free_square(pond, taken, was.square, way, now.square)))
  })
}

// A skater gains a flag just when they stop on one that they don't have, and never loses one.
pub fn flags_are_earned(before: Game, after: Game) -> Bool {
  each_skater(before, after, (_, was, now) => {
    is_on_new_flag = before.course.flags.has(now.square) and not was.flags.has(now.square)
    if now.square != was.square and is_on_new_flag {
      now.flags == was.flags + [now.square]
    } else {
      now.flags == was.flags
    }
  })
}

pub fn result_stands(before: Game, after: Game) -> Bool {
  has_winner = before.skaters.any(skater => skater.flags.size >= 3)
  after == before or not (has_winner or before.is_over())
}

fn each_skater(before: Game, after: Game, holds: fn(Int, Skater, Skater) -> Bool) -> Bool {
  if after.skaters.size != before.skaters.size { return false }
  for seat in 0..before.skaters.size {
    if not holds(seat, before.skaters[seat], after.skaters[seat]) { return false }
  }

  true
}
