import random
import server/scenarios { kill, start, wait }
import ../share/course { Course }
import ../share/cup { Cup, CupLength }
import ../share/game { Turn, purses }
import ../share/pond { Pond }
import ../share/standings { place_of }
import ./cast { Trio, anns_seat, bos_seat, cys_seat, race_of_three }
import ./main { play }

with scenarios

test "a skater who runs out of time stands still" {
  play(() => {
    bo = race_of_three().bo
    skaters = bo.game().skaters
    wait(119s)
    expect bo.game().turn == Turn { seat: bos_seat }
    wait(2s)
    expect bo.game().turn == Turn { seat: cys_seat } and bo.game().skaters == skaters
  })
}

test "a last-second deal leaves the payer time to use it, and the frozen turn passes by itself" {
  play(() => {
    Trio { bo, cy, .. } = race_of_three()
    bo.make(:offer(cys_seat, 3))
    wait(118s)
    cy.make(:accept(cy.first_offer()))
    wait(1m)
    bo.make(:slide(:south_west))
    wait(3s)
    expect cy.game().turn == Turn { seat: anns_seat } and not cy.game().skaters[cys_seat].is_frozen
  })
}

test "a deal between two others leaves a skater's deadline alone, and can't be withdrawn" {
  play(() => {
    Trio { ann, bo, cy } = race_of_three()
    bo.make(:offer(anns_seat, 3))
    bo.make(:stand)
    (offer, deadline) = (bo.first_offer(), cy.view().turn_ends)
    wait(30s)
    ann.make(:accept(offer))
    expect cy.view().turn_ends == deadline
    expect bo.make(:call_off(offer)) fails e
      and e.message == "That offer has already been answered, or has lapsed."
    expect purses(bo.game()) == [7, 10, 13] and bo.game().skaters[anns_seat].is_frozen
  })
}

test "making offers doesn't buy time" {
  play(() => {
    bo = race_of_three().bo
    wait(100s)
    bo.make(:offer(cys_seat, 3))
    wait(21s)
    expect bo.game().turn == Turn { seat: cys_seat }
  })
}

test "a day's outage costs a race just one turn" {
  play(() => {
    bo = race_of_three().bo
    kill()
    wait(24h)
    start([])
    wait(5s)
    expect bo.game().turn == Turn { seat: cys_seat }
  })
}

test "a race that everyone has forgotten ends at the thaw" {
  play(() => {
    bo = race_of_three().bo

    // One long wait would move the clock in jumps, and so stretch each turn.
    for _ in 0..26 { wait(7m) }
    expect bo.game().ending() == :thaw
  })
}

type Crowd = Int where 2 <= it <= 6

// The host never moves, and may leave at any time.
test "any cup of penguins runs to its end, and its points are those of each heat's places" (
  pond: Pond,
  length: CupLength,
  count: Crowd,
  seed: Int,
) {
  set_time_limit(2m)
  var race = Race {
    ..Race("Cup", "CODE", "host", Course.scattered(pond, seed)),
    cup: Cup { length },
  }

  for _ in 1..count { race.add_player(penguins.newcomer(race)) }
  race.start(Moment.epoch())

  var db = State {}, rng = random.new(seed), expected = List<List<Int>>()
  while next_step_at(race) is some(due) {
    var tx = saved_state.fake_tx("", due, 0)
    was_in_heat = not race.is_on_break()
    if not race.has_left(count - 1) and rng.below(if was_in_heat { 200 } else { 4 }) == 0 {
      if was_in_heat {
        race.play(count - 1, :leave, due)
      } else {
        race.play_in_break(count - 1, :leave, due)
      }
    } else {
      db.races.put("1", race)
      step(edit db, edit tx, "1")
      race = db.races.get("1") else panic("a step keeps its race")
      expect next_step_at(race) != due
    }

    game = race.game() else panic("it has started")
    expect game.skaters.sum(skater => Int(skater.coins)) == 10 * count
    if was_in_heat and game.is_over() {
      places = List.filled_by(count, seat => place_of(game, seat))
      expected.push(List.filled_by(count, seat => {
        if game.skaters[seat].has_left { 0 } else { places.count(other => other > places[seat]) }
      }))
    }

    expect race.cup?.results(game).map(heat => heat.map(score => score.points)) == expected
  }

  expect race.is_over() and (expected.size == length or (count == 2 and race.has_left(1)))
}
