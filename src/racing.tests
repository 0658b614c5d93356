import tasks
import server/scenarios { kill, start }
import ../share/game { purses }
import ../share/pond { at, squares }
import ./account { joined, signed_in }
import ./cast { Trio, bos_seat, cys_seat, race_of_three, three_flags }
import ./main { play }
import ./races

with scenarios

test "Bo pays Cy to be his brake, and the deal holds through a restart" {
  play(() => {
    Trio { ann, bo, cy } = race_of_three(flags: three_flags)
    bo.make(:offer(cys_seat, 3))
    cy.make(:accept(cy.first_offer()))
    kill()
    start([])
    bo.make(:slide(:south_west))
    expect cy.make(:slide(:north)) fails e
      and e.message == "You've been paid to stand still this turn."
    cy.make(each(Move.stand, Move.leave))
    ann.make(:stand)
    bo.make(:slide(:south_east))
    expect ann.game().skaters[bos_seat].flags == squares("D6")
    expect purses(ann.game()) == [7, 13, 10]
  })
}

test "a slide from a screen that's a round behind is refused" {
  play(() => {
    Trio { ann, bo, cy } = race_of_three()
    stale = Server.racing.make_move(bo.race_id, bo.game().turn, :slide(:south))
    for entrant in [bo, cy, ann] { entrant.make(:stand) }
    expect bo.client.send(stale) fails e and e.message.contains("That turn has already ended")
    expect bo.game().skaters[bos_seat].square == at("C1")
  })
}

test "from such a screen, the game's own refusals come first, and a tip is still taken" {
  play(() => {
    Trio { ann, bo, cy } = race_of_three()
    behind = bo.view()
    for entrant in [bo, cy, ann] { entrant.make(:stand) }
    refusals: [(Move, Str)] = [
      (:slide(:north), "There's no room to slide that way."),
      (:offer(cys_seat, 11), "There aren't that many coins in the payer's pocket."),
      (:offer(cys_seat, 2), "That turn has already ended. Have another look at the pond."),
    ]

    for (move, refusal) in refusals {
      expect bo.make_from(behind, move) fails e and e.message == refusal
    }

    events = bo.client.send(Server.races.recent_events(bo.race_id))
    expect bo.game().offers.is_empty() and events.map(it => it.deed) == [:stood, :stood, :stood]
    bo.make_from(behind, :tip(cys_seat, 2))
    expect purses(bo.game()) == [8, 12, 10]
  })
}

test "nobody moves out of turn, answers another's offer, or plays in a race that isn't theirs" {
  play(() => {
    Trio { ann, bo, cy } = race_of_three()
    bo.make(:offer(cys_seat, 3))
    expect cy.make(:slide(:north)) fails e and e.message == "It isn't your turn."
    expect ann.make(:accept(ann.first_offer())) fails e and e.message.contains("isn't yours")
    for outsider in [joined("Mal"), signed_in("admin")] {
      expect outsider.send(Server.racing.make_move(bo.race_id, Turn {}, :stand)) fails e
        and e.kind is :not_found
      expect outsider.send(Server.races.recent_events(bo.race_id)) fails e and e.kind is :not_found
      expect outsider.send(Server.races.one(bo.race_id)) fails e and e.kind is :not_found
    }
  })
}

test "if Cy accepts just as Bo slides or withdraws, the deal is whole or isn't made" {
  play(() => {
    Trio { bo, cy, .. } = race_of_three()
    bo.make(:offer(cys_seat, 3))
    offer = bo.first_offer()
    (clients, moves) =
      ([bo.client, cy.client], [each(Move.slide(:south), Move.call_off(offer)), Move.accept(offer)])
    simulate(only: [], () => {
      replies = tasks.map_index(2, i => {
        clients[i].post_call(Server.racing.make_move(bo.race_id, Turn {}, moves[i]))
      })

      is_deal = replies[1].status() == 200
      game = bo.game()
      expect game.offers.is_empty() and game.skaters[cys_seat].is_frozen == is_deal
      expect game.skaters[cys_seat].coins == if is_deal { 13 } else { 10 }
    })
  })
}

test "a deal is made once, even if the server crashes or its disk fails" {
  play(() => {
    Trio { bo, cy, .. } = race_of_three()
    bo.make(:offer(cys_seat, 3))
    accepting = Server.racing.make_move(cy.race_id, Turn {}, :accept(cy.first_offer()))
    same_call = cy.client.with_header("idempotency-key", "deal")
    _ = simulate(() => same_call.post_call(accepting))
    same_call.send(accepting)
    expect bo.game().skaters.map(skater => (Int(skater.coins), skater.is_frozen))
      == [(7, false), (13, true), (10, false)]
  })
}

test "a race that someone has left no longer counts as one of theirs" {
  play(() => {
    Trio { bo, cy, .. } = race_of_three()
    bo.make(:leave)
    expect bo.client.send(Server.races.open()).is_empty()
    expect cy.client.send(Server.races.open()).size == 1
  })
}
