// The break between a cup's heats. Nothing on the ice changes until it ends.
part of race

pub fn Race.is_on_break(self) -> Bool {
  @stage is :started(game) and contest.is_on_break(game, @cup)
}

pub spec fn needs_no_wait(race: Race, seat: Int) -> Bool {
  race.cup is some(cup)
    and race.stage is :started(game)
    and (cup.ready.any(it => it == seat)
      or race.players.get(seat) is :penguin(_)
      or referee.is_out(cup, game, seat))
}

pub fn Race.is_everyone_ready(self) -> Bool {
  claim if @is_on_break() {
    result == every seat in 0..@players.size { needs_no_wait(self, seat) }
  }

  cup = @cup else return false
  for seat in 0..@players.size {
    if not (cup.ready.has(seat) or @is_penguin(seat) or @has_left(seat)) { return false }
  }

  true
}

pub fn Race.mark_ready(edit self, seat: Seat, seen_heat: Int, now: Moment) {
  if not @is_on_break() or seen_heat != @heat() { fail calls.invalid("That break is over.") }
  if @has_left(seat) { fail calls.invalid(Refusal.you_have_left.message) }

  if edit @cup is some(cup) and not cup.ready.has(seat) { cup.ready.push(seat) }
  @end_break_if_due(now)
}

// The only moves in a break are to leave and to tip.
pub fn Race.play_in_break(edit self, seat: Seat, move: Move, now: Moment) {
  require @is_on_break()

  match move {
    :leave => @leave_in_break(seat, now)
    :tip(rival, amount) => @tip_in_break(seat, rival, amount)
    else => fail heat_is_over()
  }
}

pub fn heat_is_over() -> calls.CallError {
  calls.invalid("That heat is over. Have another look at the pond.")
}

// The heat that has ended keeps its winner and its points, so the snowman only comes with the next.
fn Race.leave_in_break(edit self, seat: Seat, now: Moment) {
  if @has_left(seat) { fail calls.invalid(Refusal.you_have_left.message) }

  var (cup, game) = @cup_and_heat()
  cup.leavers.push(seat)
  record(edit @events, game.turn.round, seat, :left_in_break)
  @cup = cup
  @last_move_at = now
  @end_break_if_due(now)
}

fn Race.tip_in_break(edit self, seat: Seat, rival: Seat, amount: Price) {
  var (cup, game) = @cup_and_heat()
  cup.tip(game, seat, rival, amount) catch refusal { fail calls.invalid(refusal.message) }
  record(edit @events, game.turn.round, seat, :tipped_in_break(rival, amount))
  @cup = cup
}

pub fn Race.end_break_if_due(edit self, now: Moment) {
  if not @is_on_break() or (now < @turn_ends and not @is_everyone_ready()) { return }

  var (cup, game) = @cup_and_heat()
  cup.begin_heat(edit game)
  record(edit @events, 1, game.turn.seat, :began_heat(cup.heat()))
  @cup = cup
  @stage = :started(game)
  @turn_ends = now + @pace.turn_time
  @last_move_at = now
}

// These are copies, so whoever changes one has to put it back.
fn Race.cup_and_heat(self) -> (Cup, Game) {
  if @cup is some(cup) and @stage is :started(game) { return (cup, game) }
  panic("a break follows a cup's heat")
}
