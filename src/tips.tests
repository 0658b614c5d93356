// Tips, as the server takes them.
import tasks
import server/scenarios { kill, start, wait }
import ../share/game { Move, Turn, purses }
import ../share/standings { place_of }
import ./account { joined }
import ./cast {
  Entrant, Trio, anns_seat, bos_seat, cup_of_three, cys_seat, gathered, pay, race_of_three,
}
import ./main { play }
import ./racing

with scenarios

test "a tip out of turn moves the coins at once, and changes nothing else" {
  play(() => {
    Trio { ann, bo, cy } = race_of_three()
    var expected = ann.view()
    wait(30s)
    cy.make(:tip(anns_seat, 3))
    expected.game.skaters[cys_seat].coins = 7
    expected.game.skaters[anns_seat].coins = 13
    expect ann.view() == expected

    for entrant in [bo, cy] { entrant.make(:stand) }
    ann.make(each(Move.offer(bos_seat, 13), Move.slide(:west)))
  })
}

test "a tip from or to the skater whose turn it is leaves their deadline alone" {
  play(() => {
    Trio { ann, bo, .. } = race_of_three()
    deadline = bo.view().turn_ends
    wait(30s)
    bo.make(:tip(anns_seat, 1))
    ann.make(:tip(bos_seat, 2))
    expect bo.view().turn_ends == deadline and bo.game().turn == Turn {}
  })
}

test "a tip is from 1 coin to the whole purse, and between two skaters who are still in" {
  play(() => {
    Trio { ann, bo, cy } = race_of_three()
    expect bo.make(:tip(cys_seat, 11)) fails e and e.message == "You don't have that many coins."
    expect bo.make(:tip(each(bos_seat, 3), 1)) fails e
      and e.message == "You can only tip a rival who is still in."
    bo.make(:tip(cys_seat, 10))
    expect purses(bo.game()) == [0, 20, 10]
    expect bo.make(:tip(cys_seat, 1)) fails e and e.message == "You don't have that many coins."

    cy.make(:leave)
    expect cy.make(:tip(anns_seat, 1)) fails e and e.message == "You've left this race."
    expect ann.make(:tip(cys_seat, 1)) fails e
      and e.message == "You can only tip a rival who is still in."
    expect purses(bo.game()) == [0, 20, 10]
  })
}

// A move's type can't hold these amounts, so the request is written out.
test "a tip of nothing, or of less, is refused with a reason" {
  play(() => {
    bo = race_of_three().bo
    one_coin = bo.client.new_call(Server.racing.make_move(bo.race_id, Turn {}, :tip(cys_seat, 1)))
    reply = bo.client.post(one_coin.path, one_coin.body.replace("[1,1]", "[1,{each(0, -1)}]"))
    expect reply.status() == 400 and reply.body.contains("Choose from 1 to 60 coins.")
    expect purses(bo.game()) == [10, 10, 10]
  })
}

test "nobody tips in the lobby, or in a race that isn't theirs" {
  play(() => {
    ann = race_of_three().ann
    mal = joined("Mal")
    waiting = Entrant { ..ann, race_id: gathered(ann.client, [mal]) }
    expect waiting.make(:tip(0, 1)) fails e and e.message == "This race hasn't started yet."
    move = each(Move.stand, Move.tip(bos_seat, 1))
    expect mal.send(Server.racing.make_move(ann.race_id, Turn {}, move)) fails e
      and e.kind is :not_found
      and e.message == "You aren't in this race, or it has been called off."
  })
}

test "a frozen skater can tip the price back, and still sits out their turn" {
  play(() => {
    Trio { bo, cy, .. } = race_of_three()
    pay(bo, cy, 3)
    cy.make(:tip(bos_seat, 3))
    expect purses(cy.game()) == [10, 10, 10]
    bo.make(:stand)
    expect cy.make(:slide(:north)) fails e
      and e.message == "You've been paid to stand still this turn."
    wait(2.1s)
    expect cy.game().turn == Turn { seat: anns_seat }
  })
}

test "a tip counts at the thaw, and none is taken after it" {
  set_time_limit(120s)
  play(() => {
    trio = race_of_three()
    trio.bo.make(:tip(cys_seat, 1))
    trio.stand_until_the_thaw()
    expect trio.bo.make(:tip(anns_seat, 1)) fails e and e.message == "This race is over."
    game = trio.ann.game()
    expect purses(trio.ann.game()) == [9, 11, 10]
    expect [cys_seat, anns_seat, bos_seat].map(seat => place_of(game, seat)) == [1, 2, 3]
  })
}

test "an offer or a counter-offer lapses just if a tip leaves its payer short" {
  play(() => {
    Trio { ann, bo, cy } = race_of_three()
    bo.make(:offer(cys_seat, 2))
    cy.make(:counter(cy.first_offer(), 7))
    bo.make(:offer(anns_seat, 6))
    steps: List<(Int, List<Int>)> = [(3, [7, 6]), (1, [6]), (1, [])]
    for (amount, open_prices) in steps {
      bo.make(:tip(anns_seat, amount))
      cy.make(:tip(anns_seat, 3))
      expect ann.game().offers.map(offer => Int(offer.price)) == open_prices
    }
  })
}

test "if Bo tips twice just as Cy accepts his offer, only one of them spends his coins" {
  play(() => {
    Trio { bo, cy, .. } = race_of_three()
    bo.make(:offer(cys_seat, 6))
    clients = [bo.client, bo.client, cy.client]
    moves: [Move] = [:tip(anns_seat, 7), :tip(cys_seat, 8), :accept(cy.first_offer())]
    simulate(only: [], () => {
      replies = tasks.map_index(3, i => {
        clients[i].post_call(Server.racing.make_move(bo.race_id, Turn {}, moves[i]))
      })

      expect replies.count(reply => reply.status() == 200) == 1
      taken = replies.find_where(reply => reply.status() == 200) else panic("one was")
      expect purses(bo.game()) == [[3, 10, 17], [2, 18, 10], [4, 16, 10]][taken]
      expect bo.game().offers.is_empty() and bo.game().skaters[cys_seat].is_frozen == (taken == 2)
    })
  })
}

test "a tip is paid once, even if the server crashes or its disk fails" {
  play(() => {
    bo = race_of_three().bo
    tipping = Server.racing.make_move(bo.race_id, Turn {}, :tip(cys_seat, 2))
    same_call = bo.client.with_header("idempotency-key", "tip")
    _ = simulate(() => same_call.post_call(tipping))
    same_call.send(tipping)
    expect purses(bo.game()) == [8, 12, 10]
  })
}

test "a tip in a break is carried on to the next heat, through a restart, and readies nobody" {
  play(() => {
    trio = cup_of_three(length: 2)
    Trio { ann, bo, .. } = trio
    trio.let_bo_win()
    var expected = ann.view()
    wait(30s)
    bo.make(:tip(anns_seat, 2))
    kill()
    start([])
    if edit expected.cup is some(cup) { cup.purses = [8, 14, 8] }
    expect ann.view() == expected

    if each(true, false) { trio.get_ready() } else { wait(91s) }
    expect ann.heat() == 2 and purses(ann.game()) == [8, 14, 8]
    from_heat_one = Server.racing.make_move(bo.race_id, Turn {}, :tip(anns_seat, 2), seen_heat: 1)
    expect bo.client.send(from_heat_one) fails e and e.message.contains("That heat is over.")
    expect purses(ann.game()) == [8, 14, 8]
  })
}

test "a later break refuses an earlier heat's tip, and a cup that's over refuses any" {
  set_time_limit(120s)
  play(() => {
    trio = cup_of_three()
    Trio { ann, bo, cy } = trio
    trio.let_bo_win()
    trio.get_ready()
    trio.stand_until_the_thaw()
    from_heat_one = Server.racing.make_move(bo.race_id, Turn {}, :tip(anns_seat, 2), seen_heat: 1)
    expect bo.client.send(from_heat_one) fails e and e.message.contains("That heat is over.")

    if each(true, false) {
      trio.get_ready()
      trio.stand_until_the_thaw()
    } else {
      for entrant in [ann, cy] { entrant.make(:leave) }
    }

    expect bo.make(:tip(anns_seat, 2)) fails e and e.message == "This race is over."
  })
}

test "if two tip just as the last Ready begins a heat, each tip is carried on or refused" {
  play(() => {
    trio = cup_of_three()
    Trio { ann, bo, cy } = trio
    trio.let_bo_win()
    for entrant in [bo, cy] { entrant.press_ready() }
    simulate(only: [], () => {
      are_taken = tasks.map_index(3, i => {
        reply = match i {
          0 => bo.client.post_call(Server.racing.make_move(bo.race_id, Turn {}, :tip(anns_seat, 9)))
          1 => cy.client.post_call(Server.racing.make_move(cy.race_id, Turn {}, :tip(anns_seat, 2)))
          else => ann.client.post_call(Server.racing.ready(ann.race_id, 1))
        }

        reply.status() == 200
      })

      (from_bo, from_cy) = (if are_taken[0] { 9 } else { 0 }, if are_taken[1] { 2 } else { 0 })
      expect ann.heat() == 2
        and purses(ann.game()) == [10 - from_bo, 14 - from_cy, 6 + from_bo + from_cy]
      expect ann.view().cup?.earlier[0].map(score => score.points) == [2, 1, 0]
    })
  })
}
