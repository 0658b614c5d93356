// What players do once a race has started.
import calls
import server/backend { Now, Tx, User }
import ../share/cup { Cup }
import ../share/game { Move, Turn }
import ../share/lookahead
import ../share/referee
import ./access
import ./race { PenguinRefuses, needs_no_wait }
import ./races
import ./state { State }

// `seen_turn` is the turn that the player's screen was showing. Without it, a slide from a screen
// that's behind could be made in a later round, and end somewhere that it hadn't previewed. Turns
// and offers repeat from heat to heat, so `seen_heat` tells those apart.
export mutation make_move(
  user: User,
  edit db: State,
  edit tx: Tx,
  id: Text,
  seen_turn: Turn,
  move: Move,
  seen_heat: Int = 1,
) {
  spec was = (old db).races.row(id)

  // A player's legal move is made and saved if it comes in time, and any other call is refused.
  // In a break, the only moves are to leave and to tip. No penguin sells a win in two slides.
  claim if was is some(race)
      and race.stage is :started(before)
      and race.players.find(:person(user.id)) is some(seat) {
    if move is :leave and race.cup is some(cup) and referee.is_break(cup, before) {
      succeeds != referee.is_out(cup, before, seat)
        and if succeeds {
          db.races.row(id) is some(saved)
            and saved.cup is some(later)
            and saved.stage is :started(after)
            and referee.is_out(later, after, seat)
        }
    } else if move is :tip(rival, amount)
        and race.cup is some(cup)
        and referee.is_break(cup, before) {
      succeeds
          == (referee.may_tip(referee.as_it_stands(cup, before), seat, rival, amount)
            and seen_heat == 1 + cup.earlier.size)
        and if succeeds {
          db.races.row(id) is some(saved)
            and saved.cup is some(later)
            and saved.stage == race.stage
            and later == Cup { ..cup, purses: later.purses }
            and referee.is_tip(
              referee.as_it_stands(cup, before),
              referee.as_it_stands(later, before),
              seat,
              rival,
              amount,
            )
        }
    } else {
      succeeds
          == (referee.is_allowed(before, seat, move)
            and not (move is :accept(offer)
              and race.players.get(offer.paid) is :penguin(_)
              and lookahead.win_braked_by(before, offer.payer, offer.paid, 2) is not none)
            and (move is :leave or seen_heat == 1 + (race.cup?.earlier.size else 0))
            and (move is :leave | :counter(_, _) | :accept(_) | :call_off(_) | :tip(_, _)
              or (before.turn == seen_turn and tx.now < race.turn_ends)))
        and if succeeds {
          db.races.row(id)?.stage is :started(after) and referee.is_made(before, after, seat, move)
        }
    }
  } else {
    fails
  }

  var (race, seat) = access.as_player(db, user, id)
  if move is :leave and race.is_on_break() {
    race.leave_in_break(seat, tx.now)
    db.races.put(id, race)
    return
  }

  if move is :tip(rival, amount) and race.is_on_break() and seen_heat == race.heat() {
    race.tip_in_break(seat, rival, amount)
    db.races.put(id, race)
    return
  }

  if move is not :leave and (seen_heat != race.heat() or race.is_on_break()) {
    fail calls.invalid("That heat is over. Have another look at the pond.")
  }

  is_in_time = race.is_turn_open(seen_turn, tx.now)

  // The game's own refusals say more, so they come first. Failing afterward saves nothing.
  race.play(seat, move, tx.now) catch PenguinRefuses(penguin) {
    fail calls.invalid("{races.shown_names(db, race)[penguin.seat]} won't help you win.")
  }

  if not is_in_time and move is :slide(_) | :stand | :offer(_, _) {
    fail calls.invalid("That turn has already ended. Have another look at the pond.")
  }

  db.races.put(id, race)
}

// `seen_heat` is the heat whose break the player's screen was showing.
export mutation ready(user: User, edit db: State, edit tx: Tx, id: Text, seen_heat: Int) {
  // It's taken just from someone who is still in, during the break that they saw. The next heat
  // begins at once if there's nobody else to wait for.
  claim if (old db).races.row(id) is some(race)
      and race.cup is some(cup)
      and race.stage is :started(game)
      and race.players.find(:person(user.id)) is some(seat) {
    succeeds
        == (referee.is_break(cup, game)
          and not referee.is_out(cup, game, seat)
          and seen_heat == cup.earlier.size + 1)
      and if succeeds {
        db.races.row(id)?.cup is some(later)
          and if tx.now >= race.turn_ends or every other in 0..race.players.size {
            other == seat or needs_no_wait(race, other)
          } {
            later.earlier.size == seen_heat
          } else {
            later.earlier == cup.earlier and later.ready.has(seat)
          }
      }
  } else {
    fails
  }

  var (race, seat) = access.as_player(db, user, id)
  race.mark_ready(seat, seen_heat, tx.now)
  db.races.put(id, race)
}

export query time(_user: User, now: Now) -> Moment { now }
