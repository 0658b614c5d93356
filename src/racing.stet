// What players do once a race has started.
import calls
import server/backend { Now, Tx, User }
import ../share/course { Seat }
import ../share/cup { Cup }
import ../share/game { Game, Move, Turn }
import ../share/lookahead
import ../share/referee
import ./access
import ./race { PenguinRefuses, Race, heat_is_over, needs_no_wait }
import ./races
import ./state { State }

// `seen_turn` is the turn that the player's screen was showing. Without it, a slide from a screen
// that's behind could be made in a later round, and end somewhere that it hadn't previewed. Turns
// and offers repeat from heat to heat, so `seen_heat` tells those apart.
export mutation make_move(
  user: User,
  edit db: State,
  edit tx: Tx,
  id: Text,
  seen_turn: Turn,
  move: Move,
  seen_heat: Int = 1,
) {
  spec caller = situation((old db).races.row(id), user)

  claim if caller is :not_racing { fails }

  // During a heat, a legal move is made and saved just if it comes in time, and buys no win from a
  // penguin.
  claim if caller is :in_heat(race, before, seat) {
    succeeds
      == (referee.is_allowed(before, seat, move)
        and is_in_time(race, before, move, seen_turn, seen_heat, tx.now)
        and not buys_penguins_help(race, before, move))
  }

  claim if caller is :in_heat(_, before, seat) and succeeds {
    db.races.row(id)?.stage is :started(after) and referee.is_made(before, after, seat, move)
  }

  // In a break, someone who is still in can leave from any screen, or tip from that break's.
  claim if caller is :in_break(cup, game, seat) {
    succeeds == match move {
      :leave => not referee.is_out(cup, game, seat)
      :tip(rival, amount) => referee.may_tip(referee.as_it_stands(cup, game), seat, rival, amount)
        and seen_heat == 1 + cup.earlier.size
      else => false
    }
  }

  claim if caller is :in_break(_, _, seat) and move is :leave and succeeds {
    is_out_of_cup(db.races.row(id), seat)
  }

  claim if caller is :in_break(cup, game, seat) and move is :tip(rival, amount) and succeeds {
    has_only_tipped(cup, game, db.races.row(id), seat, rival, amount)
  }

  var (race, seat) = access.as_player(db, user, id)

  // Leaving is for good, so it doesn't matter which heat the screen showed.
  if seen_heat != race.heat() and move is not :leave { fail heat_is_over() }

  if race.is_on_break() {
    race.play_in_break(seat, move, tx.now)
  } else {
    play_in_heat(db, edit race, seat, move, seen_turn, tx.now)
  }

  db.races.put(id, race)
}

fn play_in_heat(db: State, edit race: Race, seat: Seat, move: Move, seen_turn: Turn, now: Moment) {
  was_open = race.is_turn_open(seen_turn, now)

  // The game's own refusals say more, so they come first. Failing afterward saves nothing.
  race.play(seat, move, now) catch PenguinRefuses(penguin) {
    fail calls.invalid("{races.shown_names(db, race)[penguin.seat]} won't help you win.")
  }

  if not was_open and move is :slide(_) | :stand | :offer(_, _) {
    fail calls.invalid("That turn has already ended. Have another look at the pond.")
  }
}

// `seen_heat` is the heat whose break the player's screen was showing.
export mutation ready(user: User, edit db: State, edit tx: Tx, id: Text, seen_heat: Int) {
  // It's taken just from someone who is still in, during the break that they saw. The next heat
  // begins at once if there's nobody else to wait for.
  claim if (old db).races.row(id) is some(race)
      and race.cup is some(cup)
      and race.stage is :started(game)
      and race.players.find(:person(user.id)) is some(seat) {
    succeeds
        == (referee.is_break(cup, game)
          and not referee.is_out(cup, game, seat)
          and seen_heat == cup.earlier.size + 1)
      and if succeeds {
        db.races.row(id)?.cup is some(later)
          and if tx.now >= race.turn_ends or every other in 0..race.players.size {
            other == seat or needs_no_wait(race, other)
          } {
            later.earlier.size == seen_heat
          } else {
            later.earlier == cup.earlier and later.ready.has(seat)
          }
      }
  } else {
    fails
  }

  var (race, seat) = access.as_player(db, user, id)
  race.mark_ready(seat, seen_heat, tx.now)
  db.races.put(id, race)
}

export query time(_user: User, now: Now) -> Moment { now }

// ## What make_move's claims mean
// These go by the referee, and don't ask a Race, so that one slip can't change both.

// A single race is one heat, and so is a cup's last, even once they're over.
spec type Situation = not_racing | in_heat(Race, Game, Seat) | in_break(Cup, Game, Seat)

spec fn situation(saved: Race?, user: User) -> Situation {
  race = saved else return :not_racing
  :started(game) = race.stage else return :not_racing
  seat = race.players.find(:person(user.id)) else return :not_racing
  if race.cup is some(cup) and referee.is_break(cup, game) {
    :in_break(cup, game, seat)
  } else {
    :in_heat(race, game, seat)
  }
}

spec fn is_in_time(
  race: Race,
  game: Game,
  move: Move,
  seen_turn: Turn,
  seen_heat: Int,
  now: Moment,
) -> Bool {
  is_this_heat = seen_heat == 1 + (race.cup?.earlier.size else 0)
  match move {
    :leave => true
    :counter(_, _) | :accept(_) | :call_off(_) | :tip(_, _) => is_this_heat
    :slide(_) | :stand | :offer(_, _) =>
      is_this_heat and seen_turn == game.turn and now < race.turn_ends
  }
}

// Whether this would freeze a penguin that the payer could win with in two slides.
spec fn buys_penguins_help(race: Race, game: Game, move: Move) -> Bool {
  move is :accept(offer)
    and race.players.get(offer.paid) is :penguin(_)
    and lookahead.win_braked_by(game, offer.payer, offer.paid, 2) is not none
}

spec fn is_out_of_cup(saved: Race?, seat: Seat) -> Bool {
  saved?.cup is some(cup) and saved?.stage is :started(game) and referee.is_out(cup, game, seat)
}

// Whether the tip is saved, and has changed nothing else in the cup or in the heat that has ended.
spec fn has_only_tipped(
  cup: Cup,
  game: Game,
  saved: Race?,
  sender: Seat,
  rival: Seat,
  amount: Int,
) -> Bool {
  later = saved?.cup else return false
  (before, after) = (referee.as_it_stands(cup, game), referee.as_it_stands(later, game))
  saved?.stage == :started(game)
    and later == Cup { ..cup, purses: later.purses }
    and referee.is_tip(before, after, sender, rival, amount)
}
