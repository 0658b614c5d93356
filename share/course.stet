// What the host lays out before a race: a pond, and flags on it.
import random
import ./pond { Pond, Square }

pub const flags_to_win = 3
pub const max_flags = 20
pub const max_skaters = 6

// A skater's place in the order of turns. In a cup that's heat 1's order, and they keep their seat.
pub type Seat = Int where 0 <= it < max_skaters

pub data Course { pond: Pond, flags: List<Square> = [] } where flags.size <= max_flags

// Puts flags on about half of the open ice. With many fewer, few races are won before the thaw.
pub fn Course.scattered(pond: Pond, seed: Int) -> Course {
  var rng = random.new(seed), spots = pond.squares().filter(square => pond.is_open_ice(square))
  rng.shuffle(edit spots)
  spots.truncate(min(spots.size.ceil_div(2), max_flags))
  Course { pond, flags: spots }
}

// Skaters start in opposite pairs, where the bank bends, by their position in the skating order.
pub table start_square(pond: Pond, position: Seat) -> Square {
  _ | 0 => Square { x: 2, y: 0 }
  _ | 1 => Square { x: pond.width - 3, y: pond.height - 1 }
  _ | 2 => Square { x: pond.width - 1, y: 2 }
  _ | 3 => Square { x: 0, y: pond.height - 3 }
  _ | 4 => Square { x: pond.width - 3, y: 0 }
  _ | 5 => Square { x: 2, y: pond.height - 1 }
}

pub fn can_hold_flag(pond: Pond, square: Square) -> Bool {
  for seat in 0..max_skaters {
    if start_square(pond, seat) == square { return false }
  }

  pond.is_ice(square)
}

// Plants a flag on the square, or pulls up the one that's there. Returns none if there are no more.
pub fn Course.toggled(self, square: Square) -> Course? {
  flags = if @flags.has(square) { @flags.filter(flag => flag != square) } else { @flags + [square] }
  if flags.size <= max_flags { Course { pond: @pond, flags } } else { none }
}

pub const no_room_message = "Each flag needs its own square of ice, where nobody starts."

pub fn Course.has_room_for_flags(self) -> Bool {
  @flags.all(flag => can_hold_flag(@pond, flag) and @flags.count(other => other == flag) == 1)
}

pub fn Course.flags_on_open_ice(self) -> Int { @flags.count(flag => @pond.is_open_ice(flag)) }

// Returns what the host has to change before anyone can race here.
pub fn Course.problem(self) -> Str? {
  if not @has_room_for_flags() { return no_room_message }
  if @flags.size < flags_to_win { return "Set at least three flags." }
  if @flags_on_open_ice() * 2 <= @flags.size {
    return "Most flags have to be on open ice, away from the bank."
  }

  none
}
