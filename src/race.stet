// A race as it's saved: who is in it, and the game once it has started.
part breaks

import calls
import ../share/contest
import ../share/course { Course, Seat, max_skaters }
import ../share/cup { Cup }
import ../share/game { Game, Move, Offer, Price, Turn }
import ../share/lookahead
import ../share/pace { Pace }
import ../share/referee
import ../share/refusal { Refusal }
import ./events { Event, deed_of, record }

// A frozen skater's turn lasts just long enough for everyone to see it go by.
const frozen_turn_time = 2s

pub type Title = Text
  where not it.is_blank() and it.char_count() <= 40, "Name the race, in up to 40 characters."

pub type Player = person(id: Text) | penguin(name: Text)

pub type Stage = lobby(Course) | started(Game)

pub data Race {
  title: Title,
  code: Text,  // Whoever knows this can join.
  host_id: Text,
  players: List<Player>,  // by seat
  stage: Stage,
  pace: Pace = :steady,
  turn_ends: Moment = Moment.epoch(),     // Between a cup's heats, this is when the break ends.
  last_move_at: Moment = Moment.epoch(),  // Tips don't count, nor moves as a penguin waits.
  events: List<Event> = [],
  rematch_code: Text? = none,
  removed_ids: List<Text> = [],  // The people whom the host has removed, who can't come back.
  cup: Cup? = none,  // A single race has none. In a cup, the stage's game is the latest heat.
}
  where 1 <= players.size <= max_skaters
    and (if stage is :started(game) { game.skaters.size == players.size } else { true })
    and removed_ids.all(id => not players.has(:person(id)))
    and (if stage is :lobby(_) and cup is some(set) { set.is_unplayed() } else { true })
    and (if stage is :started(game) and cup is some(set) {
      referee.purses_add_up(set, game)
    } else {
      true
    })

pub fn Race.new(title: Title, code: Str, host_id: Str, course: Course) -> Race {
  Race { title, code, host_id, players: [:person(host_id)], stage: :lobby(course) }
}

pub fn Race.rematch(self, code: Str, host_id: Str) -> Race {
  if @stage is :started(game) and @is_over() {
    players = @players.filter(player => player is :penguin(_)) + [Player.person(host_id)]
    cup = @cup.map(played => Cup { length: played.length, purses: none })
    return Race { ..Race(@title, code, host_id, game.course), players, pace: @pace, cup }
  }

  fail calls.invalid("Finish this race first.")
}

pub fn Race.seat_of(self, user_id: Str) -> Seat? { @players.find(:person(user_id)) }

pub fn Race.is_penguin(self, seat: Seat) -> Bool { @players.get(seat) is :penguin(_) }

pub fn Race.game(self) -> Game? {
  if @stage is :started(game) { game } else { none }
}

// A single race is one heat.
pub fn Race.heat_count(self) -> Int { @cup?.length else 1 }

pub fn Race.heat(self) -> Int { @cup?.heat() else 1 }

pub fn Race.has_left(self, seat: Seat) -> Bool {
  @stage is :started(game) and contest.has_left(game, @cup, seat)
}

pub fn Race.is_over(self) -> Bool { @stage is :started(game) and contest.is_over(game, @cup) }

// The host has chosen where the flags are, so they skate last.
pub fn Race.add_player(edit self, player: Player) {
  if player is :person(id) { @check_not_removed(id) }
  @check_has_room()
  @players.insert(@players.size - 1, player)
}

pub fn Race.remove_player(edit self, player: Player) {
  @check_not_started()
  if player == :person(@host_id) {
    fail calls.invalid("A race needs its host, so call it off instead.")
  }

  if @players.find(player) is some(seat) { @players.remove(seat) }
}

// Unlike a guest who leaves by choice, a person who goes this way can't join again.
pub fn Race.expel(edit self, player: Player) {
  was_in = @players.has(player)
  @remove_player(player)
  if was_in and player is :person(id) { @removed_ids.push(id) }
}

pub fn Race.check_not_removed(self, user_id: Str) {
  if @removed_ids.has(user_id) {
    fail calls.invalid("The host has removed you from this race.")
  }
}

pub fn Race.check_has_room(self) {
  @check_not_started()
  if @players.size == max_skaters { fail calls.invalid("This race is full.") }
}

pub fn Race.check_not_started(self) {
  if @stage is :started(_) { fail already_started() }
}

fn already_started() -> calls.CallError { calls.invalid("This race has already started.") }

pub fn Race.start(edit self, now: Moment) {
  claim succeeds
    == ((old @stage) is :lobby(course) and referee.is_fit_course(course) and @players.size >= 2)

  :lobby(course) = @stage else fail already_started()
  if @players.size < 2 { fail calls.invalid("A race needs at least two skaters.") }
  if course.problem() is some(problem) { fail calls.invalid(problem) }
  @stage = :started(Game(course, @players.size))
  @turn_ends = now + @pace.turn_time
  @last_move_at = now
  if @cup is not none { record(edit @events, 1, 0, :began_heat(1)) }
}

pub fn Race.is_turn_open(self, turn: Turn, now: Moment) -> Bool {
  @game()?.turn == turn and now < @turn_ends
}

// Whether the payer could win within two slides, with the skater whom they'd pay as a brake.
pub fn buys_a_win(game: Game, offer: Offer) -> Bool {
  lookahead.win_braked_by(game, offer.payer, offer.paid, 2) is not none
}

// A price can outlast the pond that it was named for, so this is asked as the deal would be made.
pub fn Race.penguin_refuses(self, game: Game, offer: Offer) -> Bool {
  @is_penguin(offer.paid) and buys_a_win(game, offer)
}

// It has no message, since a race doesn't know the name that its penguin is shown under.
pub data PenguinRefuses { seat: Seat }

pub fn Race.play(edit self, seat: Seat, move: Move, now: Moment) {
  // Nothing that anyone does takes time from a skater who can still slide, unless the server's
  // clock has been set back.
  claim if @stage is :started(game)
      and not game.skaters[game.turn.seat].is_frozen
      and old @turn_ends <= now + @pace.turn_time {
    @turn_ends >= old @turn_ends
  }

  // No run of tips can stall a race, or keep a penguin from its move.
  claim if move is :tip(_, _) {
    @turn_ends == old @turn_ends and @last_move_at == old @last_move_at
  }

  // No move of any kind carries out a deal that a penguin refuses.
  claim if (old @stage) is :started(was) and @stage is :started(game) {
    every offer in was.offers {
      not (referee.is_carried_out(was, game, offer) and @penguin_refuses(was, offer))
    }
  }

  before = @game() else fail calls.invalid("This race hasn't started yet.")
  game = @game_after(before, seat, move)
  deed = deed_of(move, seat, before, is_overdue: now >= @turn_ends)
  record(edit @events, before.turn.round, seat, deed)
  if @fresh_time(before.turn, move, game) is some(time) { @turn_ends = now + time }
  if @restarts_penguins_wait(seat, move, game) { @last_move_at = now }
  @stage = :started(game)
}

// Fails if the game refuses the move, or a penguin does.
fn Race.game_after(self, before: Game, seat: Seat, move: Move) -> Game {
  var game = copy before
  game.play(seat, move) catch refusal { fail calls.invalid(refusal.message) }
  if move is :accept(offer) and @penguin_refuses(before, offer) {
    fail PenguinRefuses { seat: offer.paid }
  }

  game
}

// The time that the clock starts again from, if it does, after a move that was made in `turn` and
// led to `game`.
fn Race.fresh_time(self, turn: Turn, move: Move, game: Game) -> Duration? {
  if contest.is_on_break(game, @cup) { return @pace.turn_time }

  // A deal restarts the clock too. Otherwise a rival could accept at the last second, and be paid
  // for a slide that there's no time to make.
  has_dealt = move is :accept(offer) and offer.involves(game.turn.seat)
  if game.turn == turn and not has_dealt { return none }
  if game.skaters[game.turn.seat].is_frozen { frozen_turn_time } else { @pace.turn_time }
}

// A penguin times its wait from the last move, which other people mustn't be able to put off.
fn Race.restarts_penguins_wait(self, seat: Seat, move: Move, game: Game) -> Bool {
  move is not :tip(_, _) and (seat == game.turn.seat or not @is_penguin_waiting(game))
}

// Whether it's a penguin's turn, and its offer is still unanswered.
pub fn Race.is_penguin_waiting(self, game: Game) -> Bool {
  @is_penguin(game.turn.seat)
    and game.offers.any(offer => offer.payer == game.turn.seat and not offer.is_counter)
}
