// Cups, as the server plays them.
import tasks
import server/scenarios { kill, start, wait }
import ../share/cup { Cup }
import ../share/game { Move, Offer, Skater, Turn, purses }
import ../share/pond { at }
import ./account { joined }
import ./cast {
  Entrant, Trio, anns_seat, bos_seat, cup_of_three, cys_seat, five_flags, gathered, pay,
}
import ./chat
import ./lobby
import ./main { play }
import ./races { RaceView }
import ./racing

with scenarios

const stale = "That heat is over. Have another look at the pond."

fn cup_in(view: RaceView) -> Cup { view.cup else panic("it's a cup") }

// These are all by seat.
fn points(view: RaceView) -> List<List<Int>> {
  cup_in(view).results(view.game).map(heat => heat.map(score => score.points))
}

fn places(view: RaceView) -> List<Int> { cup_in(view).places(view.game) }

fn spots(view: RaceView) -> List<Text> { view.game.skaters.map(skater => skater.square.name()) }

test "purses are carried on, points add up, and only a cup that's over has a rematch" {
  set_time_limit(120s)
  play(() => {
    length = each(2, 3)
    trio = cup_of_three(length: length)
    Trio { ann, bo, cy } = trio
    pay(bo, cy, 3)
    trio.stand_until_the_thaw()
    expect points(ann.view()) == [[0, 2, 1]]
    expect ann.client.send(Server.lobby.rematch(ann.race_id)) fails e
      and e.message == "Finish this race first."

    trio.get_ready()
    expect spots(ann.view()) == ["G3", "C1", "E7"] and purses(ann.game()) == [7, 13, 10]
    pay(cy, bo, 6)
    trio.stand_until_the_thaw()
    expect points(ann.view()) == [[0, 2, 1], [2, 0, 1]]
    expect places(ann.view()) == [1, 3, 2] and purses(ann.game()) == [13, 7, 10]

    if length == 3 {
      trio.get_ready()
      expect spots(ann.view()) == ["E7", "G3", "C1"]
      ann.make(:stand)
      pay(bo, cy, 3)
      trio.stand_until_the_thaw()
      expect points(ann.view())[2] == [0, 0, 0] and places(ann.view()) == [1, 1, 1]
    }

    expect ann.press_ready() fails e and e.message == "That break is over."
    next = Entrant { ..cy, race_id: cy.client.send(Server.lobby.rematch(cy.race_id)) }
    _ = bo.client.send(Server.lobby.rematch(bo.race_id))
    cy.client.send(Server.lobby.start(next.race_id))
    expect next.view().cup == Cup { length } and purses(next.game()) == [10, 10]
  })
}

test "a freeze ends with its heat, with no refund, and doesn't shorten the break" {
  play(() => {
    trio = cup_of_three()
    trio.let_bo_win()
    wait(1m)
    expect points(trio.ann.view()) == [[2, 1, 0]] and trio.ann.heat() == 1
    trio.get_ready()
    view = trio.bo.view()
    expect view.game.turn == Turn { round: 1, seat: cys_seat } and purses(view.game) == [10, 14, 6]
    expect view.game.skaters.all(skater => not skater.is_frozen and skater.flags.is_empty())
  })
}

test "a break lasts one turn's time, even across a restart" {
  play(() => {
    trio = cup_of_three()
    Trio { ann, bo, cy } = trio
    trio.let_bo_win()
    noon = ann.client.send(Server.racing.time())
    for entrant in [bo, bo, cy] { entrant.press_ready() }
    before = ann.view()
    expect cup_in(before).ready == [0, 1]
    kill()
    start([])
    expect ann.view() == before

    wait(noon + 119s - ann.client.send(Server.racing.time()))
    expect ann.view() == before
    wait(1.1s)
    expect ann.heat() == 2 and points(ann.view()) == [[2, 1, 0]]
    expect noon + 4m - 100ms < ann.view().turn_ends < noon + 4m + 100ms
  })
}

test "the last to be ready begins the next heat, and a Ready counts only for its own break" {
  set_time_limit(120s)
  play(() => {
    trio = cup_of_three()
    Trio { ann, bo, cy } = trio
    trio.let_bo_win()
    for entrant in [bo, cy] { entrant.press_ready() }
    wait(30s)
    ann.press_ready()
    expect ann.heat() == 2
    expect ann.view().turn_ends > ann.client.send(Server.racing.time()) + 119s
    expect ann.press_ready() fails _

    trio.stand_until_the_thaw()
    expect ann.client.send(Server.racing.ready(ann.race_id, each(1, 3))) fails e
      and e.message == "That break is over."
    expect cup_in(ann.view()).ready.is_empty()
  })
}

test "if all three press Ready at once, just as the break runs out, one heat begins" {
  play(() => {
    trio = cup_of_three()
    trio.let_bo_win()
    wait(each(1s, 2m - 1ms))
    entrants = [trio.ann, trio.bo, trio.cy]
    simulate(only: [], () => {
      _ = tasks.map_index(3, i => {
        entrants[i].client.post_call(Server.racing.ready(entrants[i].race_id, 1))
      })

      view = trio.ann.view()
      expect points(view) == [[2, 1, 0]] and cup_in(view).heat() == 2
      expect cup_in(view).ready.is_empty() and purses(view.game) == [10, 14, 6]
    })
  })
}

test "a heat is scored once, even if the server crashes or its disk fails as the next begins" {
  play(() => {
    trio = cup_of_three()
    trio.let_bo_win()
    for entrant in [trio.bo, trio.cy] { entrant.press_ready() }
    last = Server.racing.ready(trio.ann.race_id, 1)
    same_call = trio.ann.client.with_header("idempotency-key", "ready")
    _ = simulate(() => same_call.post_call(last))
    _ = same_call.post_call(last)
    expect trio.ann.heat() == 2 and points(trio.ann.view()) == [[2, 1, 0]]
  })
}

test "in a break there are no slides, offers or answers, but the chat works" {
  play(() => {
    trio = cup_of_three()
    trio.let_bo_win()
    offer = Offer { payer: anns_seat, paid: cys_seat, price: 4, round: 2 }
    expect trio.cy.make(
      each(Move.slide(:north), Move.offer(bos_seat, 1), Move.accept(offer))
    ) fails e and e.message == stale
    trio.cy.client.send(Server.chat.say(trio.cy.race_id, "Again!"))
    expect trio.bo.client.send(Server.chat.lines(trio.bo.race_id))[0].text == "Again!"
  })
}

test "a move or an answer from an earlier heat's screen is refused, though the turn is the same" {
  set_time_limit(120s)
  play(() => {
    trio = cup_of_three()
    Trio { ann, bo, cy } = trio
    bo.make(:offer(cys_seat, 3))
    old_offer = cy.first_offer()
    trio.stand_until_the_thaw()
    trio.get_ready()

    cys_turn = Turn { round: 1, seat: cys_seat }
    expect cy.game().turn == cys_turn
    moves: [Move] = [:slide(:south), :stand, :offer(bos_seat, 1)]
    for move in moves {
      expect cy.client.send(
        Server.racing.make_move(cy.race_id, cys_turn, move, seen_heat: 1)
      ) fails e and e.message == stale
    }

    for entrant in [cy, ann] { entrant.make(:stand) }
    bo.make(:offer(cys_seat, 3))
    expect cy.first_offer() == old_offer
    answers: [Move] = [:accept(old_offer), :counter(old_offer, 4), :call_off(old_offer)]
    for answer in answers {
      expect cy.client.send(
        Server.racing.make_move(cy.race_id, Turn {}, answer, seen_heat: 1)
      ) fails e and e.message == stale
    }

    expect purses(cy.game()) == [10, 10, 10]
    cy.make(:accept(old_offer))
    expect purses(cy.game()) == [7, 13, 10]
  })
}

test "a leaver is a snowman in later heats, and the last one left wins the cup" {
  set_time_limit(120s)
  play(() => {
    trio = cup_of_three()
    Trio { ann, bo, cy } = trio
    pay(bo, cy, 3)
    cy.make(:leave)
    trio.stand_until_the_thaw()
    expect points(ann.view()) == [[1, 0, 2]]
    expect cy.press_ready() fails e and e.message == "You've left this race."
    for entrant in [ann, bo] { entrant.press_ready() }
    expect ann.game().skaters[cys_seat] == Skater { square: at("C1"), coins: 13, has_left: true }
    expect ann.game().turn == Turn { round: 1, seat: anns_seat }

    pay(ann, bo, 5)
    trio.stand_until_the_thaw()
    ended = ann.view()
    expect points(ended) == [[1, 0, 2], [2, 0, 1]] and purses(ended.game) == [12, 13, 5]
    expect places(ended) == [1, 3, 2]
    bo.make(:leave)
    expect ann.make(:leave) fails e and e.message == "This race is over."
    wait(5m)
    [result] = ann.client.send(Server.races.finished()) else panic("a cup is one result")
    expect result.heat == 2 and result.game == ended.game and points(result) == points(ended)
    expect places(result) == [2, 3, 1]
  })
}

test "a heat that everyone else leaves is scored, and ends the cup" {
  play(() => {
    Trio { ann, bo, cy } = cup_of_three()
    for entrant in [ann, bo] { entrant.make(:leave) }
    wait(5m)
    expect points(cy.view()) == [[0, 2, 0]] and places(cy.view()) == [2, 1, 2]
    expect cy.client.send(Server.races.open()).is_empty()
  })
}

test "nobody waits for someone who leaves in a break, even from an earlier screen" {
  play(() => {
    trio = cup_of_three()
    Trio { ann, bo, cy } = trio
    trio.let_bo_win()
    leaves_first = each(true, false)
    if leaves_first { bo.make(:leave) }
    for entrant in [ann, cy] { entrant.press_ready() }
    if not leaves_first { bo.make(:leave) }
    expect ann.heat() == 2 and points(ann.view()) == [[2, 1, 0]]
    expect ann.game().skaters[bos_seat] == Skater { square: at("G3"), has_left: true }
    expect bo.client.send(Server.races.open()).is_empty()

    ann.client.send(Server.racing.make_move(ann.race_id, Turn {}, :leave, seen_heat: 1))
    expect places(cy.view())[1] == 1
  })
}

test "leaving a break moves no deadline, and a tip is then refused for the first reason that fits" {
  set_time_limit(120s)
  play(() => {
    trio = cup_of_three()
    Trio { bo, cy, .. } = trio
    (bos_first, cys_first) = (bo.view(), cy.view())
    trio.stand_until_the_thaw()
    trio.get_ready()
    trio.stand_until_the_thaw()
    deadline = bo.view().turn_ends
    wait(30s)
    cy.make_from(cys_first, :leave)
    expect cup_in(bo.view()).leavers == [cys_seat] and bo.view().turn_ends == deadline

    expect bo.make_from(bos_first, :tip(cys_seat, 1)) fails e and e.message == stale
    expect bo.make(:tip(cys_seat, 1)) fails e
      and e.message == "You can only tip a rival who is still in."
    expect bo.make(:tip(anns_seat, 11)) fails e and e.message == "You don't have that many coins."
    expect cy.make(:leave) fails e and e.message == "You've left this race."
  })
}

test "if all three leave a break at once, one is too late, and wins" {
  play(() => {
    trio = cup_of_three()
    trio.let_bo_win()
    entrants = trio.by_seat()
    simulate(only: [], () => {
      replies = tasks.map_index(3, i => {
        entrants[i].client.post_call(Server.racing.make_move(entrants[i].race_id, Turn {}, :leave))
      })

      expect replies.count(reply => reply.status() == 200) == 2
      expect replies.map(reply => reply.status() != 200)
        == places(trio.ann.view()).map(it => it == 1)
    })
  })
}

test "a cup is one of someone's 20 unfinished races during a break, until they leave it" {
  play(() => {
    trio = cup_of_three()
    trio.let_bo_win()
    for _ in 0..19 { _ = trio.bo.client.send(Server.lobby.host("Another")) }
    expect gathered(trio.cy.client, [trio.bo.client]) fails e and e.message.contains("20 races")
    trio.bo.make(:leave)
    expect trio.bo.make(:leave) fails e and e.message == "You've left this race."
    _ = gathered(trio.cy.client, [trio.bo.client])
  })
}

test "penguins are always ready, and finish a cup by themselves" {
  set_time_limit(120s)
  play(() => {
    client = joined("Ann")
    ann = Entrant { client, race_id: gathered(client, [], five_flags) }
    for _ in 0..2 { client.send(Server.lobby.add_penguin(ann.race_id)) }
    client.send(Server.lobby.set_cup(ann.race_id, 3))
    client.send(Server.lobby.start(ann.race_id))
    while not ann.game().is_over() { wait(1m) }
    ann.press_ready()
    expect ann.heat() == 2

    ann.make(:leave)
    while client.send(Server.races.finished()).is_empty() {
      wait(1s)
      expect not cup_in(ann.view()).is_on_break(ann.game())
    }

    expect points(ann.view()).size == 3 and places(ann.view())[2] == 3
  })
}

test "an outsider learns nothing of a cup in its break, and can't press Ready" {
  play(() => {
    trio = cup_of_three()
    trio.let_bo_win()
    (mal, id) = (joined("Mal"), trio.ann.race_id)
    expect mal.send(Server.lobby.invitation(trio.ann.view().code)).refusal
      == "This race has already started."
    expect mal.send(Server.races.one(id)) fails e and e.kind is :not_found
    expect mal.send(Server.racing.ready(id, 1)) fails e and e.kind is :not_found
  })
}
