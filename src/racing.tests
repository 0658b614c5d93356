import tasks
import server/scenarios { kill, start }
import ../share/game { purses }
import ../share/pond { at, squares }
import ./account { joined, signed_in }
import ./cast { Entrant, gathered }
import ./lobby
import ./main { play }
import ./races

with scenarios

// Ann starts on C1, Bo on E7 and Cy on G3, and they skate in that order.
pub fn three_racing(flags: Str = "D2 D4 D6") -> (Entrant, Entrant, Entrant) {
  (ann, bo, cy) = (joined("Ann"), joined("Bo"), joined("Cy"))
  race_id = gathered(cy, [ann, bo], flags)
  cy.send(Server.lobby.start(race_id))
  (
    Entrant { client: ann, race_id },
    Entrant { client: bo, race_id },
    Entrant { client: cy, race_id },
  )
}

test "Ann pays Bo to be her brake, and the deal holds through a restart" {
  play(() => {
    (ann, bo, cy) = three_racing()
    ann.make(:offer(1, 3))
    bo.make(:accept(bo.first_offer()))
    kill()
    start([])
    ann.make(:slide(:south_west))
    expect bo.make(:slide(:north)) fails e
      and e.message == "You've been paid to stand still this turn."
    bo.make(each(Move.stand, Move.leave))
    cy.make(:stand)
    ann.make(:slide(:south_east))
    expect cy.game().skaters[0].flags == squares("D6")
    expect purses(cy.game()) == [7, 13, 10]
  })
}

test "a slide from a screen that's a round behind is refused" {
  play(() => {
    (ann, bo, cy) = three_racing()
    stale = Server.racing.make_move(ann.race_id, ann.game().turn, :slide(:south))
    for entrant in [ann, bo, cy] { entrant.make(:stand) }
    expect ann.client.send(stale) fails e and e.message.contains("That turn has already ended")
    expect ann.game().skaters[0].square == at("C1")
  })
}

test "nobody moves out of turn, answers another's offer, or plays in a race that isn't theirs" {
  play(() => {
    (ann, bo, cy) = three_racing()
    ann.make(:offer(1, 3))
    expect bo.make(:slide(:north)) fails e and e.message == "It isn't your turn."
    expect cy.make(:accept(cy.first_offer())) fails e and e.message.contains("isn't yours")
    for outsider in [joined("Mal"), signed_in("admin")] {
      expect outsider.send(Server.racing.make_move(ann.race_id, Turn {}, :stand)) fails e
        and e.kind is :not_found
      expect outsider.send(Server.races.recent_events(ann.race_id)) fails e and e.kind is :not_found
      expect outsider.send(Server.races.one(ann.race_id)) fails e and e.kind is :not_found
    }
  })
}

test "if Bo accepts just as Ann slides or withdraws, the deal is whole or isn't made" {
  play(() => {
    (ann, bo, _) = three_racing()
    ann.make(:offer(1, 3))
    offer = ann.first_offer()
    (clients, moves) = (
      [ann.client, bo.client],
      [each(Move.slide(:south), Move.call_off(offer)), Move.accept(offer)],
    )
    simulate(only: [], () => {
      replies = tasks.map_index(2, i => {
        clients[i].post_call(Server.racing.make_move(ann.race_id, Turn {}, moves[i]))
      })

      is_deal = replies[1].status() == 200
      game = ann.game()
      expect game.offers.is_empty() and game.skaters[1].is_frozen == is_deal
      expect game.skaters[1].coins == if is_deal { 13 } else { 10 }
    })
  })
}

test "a deal is made once, even if the server crashes or its disk fails" {
  play(() => {
    (ann, bo, _) = three_racing()
    ann.make(:offer(1, 3))
    accepting = Server.racing.make_move(bo.race_id, Turn {}, :accept(bo.first_offer()))
    same_call = bo.client.with_header("idempotency-key", "deal")
    _ = simulate(() => same_call.post_call(accepting))
    same_call.send(accepting)
    expect ann.game().skaters.map(skater => (Int(skater.coins), skater.is_frozen))
      == [(7, false), (13, true), (10, false)]
  })
}

test "a race that someone has left no longer counts as one of theirs" {
  play(() => {
    (ann, bo, _) = three_racing()
    ann.make(:leave)
    expect ann.client.send(Server.races.open()).is_empty()
    expect bo.client.send(Server.races.open()).size == 1
  })
}
