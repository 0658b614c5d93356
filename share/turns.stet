// The moves that use up a turn.
part of game

fn Game.slide(edit self, seat: Seat, direction: Direction) {
  claim referee.offers_stay_good(old self, self)

  if seat != @turn.seat { fail Refusal.not_your_turn }
  if @skaters[seat].is_frozen { fail Refusal.you_are_frozen }
  landing = @landing(seat, direction)
  if landing == @skaters[seat].square { fail Refusal.way_is_blocked }

  if @has_flag_for(seat, landing) { @skaters[seat].flags.push(landing) }
  @skaters[seat].square = landing
  @offers.retain(offer => not offer.involves(seat))
  @end_turn()
}

fn Game.stand(edit self, seat: Seat) {
  claim referee.offers_stay_good(old self, self)

  if seat != @turn.seat { fail Refusal.not_your_turn }
  @end_turn()
}

fn Game.leave(edit self, seat: Seat) {
  claim referee.offers_stay_good(old self, self)

  @skaters[seat].has_left = true
  @offers.retain(offer => not offer.involves(seat))
  if seat == @turn.seat { @end_turn() }
}

fn Game.end_turn(edit self) {
  seat = @turn.seat
  @skaters[seat].is_frozen = false

  // This was the turn that those offers would have bought.
  @offers.retain(offer => offer.paid != seat)
  @turn = @next_turn()
}

fn Game.next_turn(self) -> Turn {
  seat = @next_seat()
  is_same_round = @position(seat) > @position(@turn.seat)
  Turn { round: if is_same_round { @turn.round } else { @turn.round + 1 }, seat }
}

// Snowmen are skipped.
fn Game.next_seat(self) -> Seat {
  for seat in @turn.seat + 1..@skaters.size {
    if not @skaters[seat].has_left { return seat }
  }

  @skaters.find_where(skater => not skater.has_left)
    else panic("a race is over before its last skater can leave")
}
