import tasks
import server/scenarios { TestClient, anonymous, kill, start }
import ./account { joined, signed_in }
import ./cast { code_of, duck_pond, first_guest, gathered, names }
import ./chat
import ./main { play }
import ./races

with scenarios

test "friends join by the code, once each, and the host skates last" {
  play(() => {
    (ann, bo, cy) = (joined("Ann"), joined("Bo"), joined("Cy"))
    id = gathered(ann, [bo, cy])
    expect bo.send(Server.lobby.join(code_of(ann, id).lower_ascii())) == id
    expect names(bo, id) == ["Bo", "Cy", "Ann"]
    expect bo.send(Server.lobby.join(each("", "AAAAAAAA"))) fails e
      and e.message.contains("No race")
  })
}

test "seven friends rush for five seats, and five get one" {
  play(() => {
    host = joined("Host")
    code = code_of(host, gathered(host, []))
    friends = List.filled_by(7, i => joined("friend{i}"))
    replies = tasks.map_index(7, i => friends[i].post_call(Server.lobby.join(code)))
    expect replies.count(reply => reply.status() == 200) == 5
    expect replies.count(reply => reply.contains("This race is full.")) == 2
  })
}

test "only the host runs the lobby, and outsiders can't tell that it's there" {
  play(() => {
    (ann, bo) = (joined("Ann"), joined("Bo"))
    id = gathered(ann, [bo])
    call = each(
      Server.lobby.set_course(id, duck_pond("D4")),
      Server.lobby.remove_player(id, ann.send(Server.races.one(id)).racers[0].player),
      Server.lobby.set_pace(id, :daily),
      Server.lobby.set_cup(id, 3),
      Server.lobby.add_penguin(id),
      Server.lobby.start(id),
      Server.lobby.cancel(id),
    )
    expect bo.send(call) fails e and e.message == "Only the host can do that."
    expect signed_in("admin").send(call) fails e and e.kind is :not_found
    expect anonymous().send(call) fails e and e.kind is :signed_out

    ann.send(Server.lobby.start(id))
    expect ann.send(call) fails e and e.message == "This race has already started."
  })
}

test "a guest can leave or be removed, but the host can't" {
  play(() => {
    (ann, bo, cy) = (joined("Ann"), joined("Bo"), joined("Cy"))
    id = gathered(ann, [bo, cy])
    players = ann.send(Server.races.one(id)).racers.map(racer => racer.player)
    bo.send(Server.lobby.leave(id))
    ann.send(Server.lobby.remove_player(id, players[1]))
    expect ann.send(Server.lobby.leave(id)) fails e and e.message.contains("its host")
    expect ann.send(Server.lobby.remove_player(id, players[2])) fails e
      and e.message.contains("its host")
    expect names(ann, id) == ["Ann"]
    expect cy.send(Server.races.one(id)) fails e and e.kind is :not_found
    expect ann.send(Server.lobby.start(id)) fails e and e.message.contains("two skaters")
  })
}

fn expect_barred(guest: TestClient, id: Str, code: Str) {
  refusal = "The host has removed you from this race."
  expect guest.send(Server.lobby.invitation(code)).refusal == refusal
  expect guest.send(Server.lobby.join(code)) fails e and e.message == refusal
  expect guest.send(Server.races.one(id)) fails e and e.kind is :not_found
  expect guest.send(Server.chat.lines(id)) fails e and e.kind is :not_found
}

test "a removed guest is kept out of that race alone, and told so ahead of any other refusal" {
  play(() => {
    (ann, bo) = (joined("Ann"), joined("Bo"))
    id = gathered(ann, [bo])
    code = code_of(ann, id)
    ann.send(Server.lobby.remove_player(id, first_guest(ann, id)))
    expect_barred(bo, id, code)
    kill()
    start([])
    expect_barred(bo, id, code)

    for _ in 0..5 { ann.send(Server.lobby.add_penguin(id)) }
    expect_barred(bo, id, code)
    ann.send(Server.lobby.start(id))
    expect_barred(bo, id, code)

    expect names(bo, gathered(ann, [bo])) == ["Bo", "Ann"]
    for _ in 0..19 { _ = bo.send(Server.lobby.host("Heat")) }
    expect_barred(bo, id, code)
  })
}

test "removing a guest who has already left does nothing, and a penguin can be added again" {
  play(() => {
    (ann, bo) = (joined("Ann"), joined("Bo"))
    id = gathered(ann, [bo])
    guest = first_guest(ann, id)
    bo.send(Server.lobby.leave(id))
    ann.send(Server.lobby.remove_player(id, guest))
    ann.send(Server.lobby.add_penguin(id))
    ann.send(Server.lobby.remove_player(id, first_guest(ann, id)))
    ann.send(Server.lobby.add_penguin(id))
    expect bo.send(Server.lobby.join(code_of(ann, id))) == id
    expect names(bo, id) == ["Waddles", "Bo", "Ann"]
  })
}

test "a guest who joins again just as they're removed ends up out" {
  play(() => {
    (ann, bo) = (joined("Ann"), joined("Bo"))
    id = gathered(ann, [bo])
    (code, guest) = (code_of(ann, id), first_guest(ann, id))
    simulate(only: [], () => {
      _ = tasks.map_index(2, i => if i == 0 {
        ann.post_call(Server.lobby.remove_player(id, guest))
      } else {
        bo.post_call(Server.lobby.join(code))
      })

      expect_barred(bo, id, code)
    })
  })
}

test "nobody joins or slips away once the race has started" {
  play(() => {
    (ann, bo) = (joined("Ann"), joined("Bo"))
    id = gathered(ann, [bo])
    ann.send(Server.lobby.start(id))
    expect joined("Cy").send(Server.lobby.join(code_of(ann, id))) fails e
      and e.message.contains("started")
    expect bo.send(Server.lobby.leave(id)) fails e and e.message.contains("started")
  })
}

test "a bad course is refused" {
  play(() => {
    ann = joined("Ann")
    id = gathered(ann, [joined("Bo")], "D4 D5")
    for flags in ["A1", "C1", "D4 D4"] {
      expect ann.send(Server.lobby.set_course(id, duck_pond(flags))) fails e
        and e.message.contains("own square")
    }

    expect ann.send(Server.lobby.start(id)) fails e and e.message == "Set at least three flags."
  })
}

test "nobody is in more than 20 unfinished races" {
  play(() => {
    (ann, bo) = (joined("Ann"), joined("Bo"))
    for _ in 0..20 { _ = ann.send(Server.lobby.host("Heat")) }
    expect ann.send(Server.lobby.host("Final")) fails e and e.message.contains("20 races")
    expect gathered(bo, [ann]) fails e and e.message.contains("20 races")
  })
}

test "a race is single unless its host makes it a cup, of 2 to 6 heats" {
  play(() => {
    (ann, bo) = (joined("Ann"), joined("Bo"))
    id = gathered(ann, [bo])
    expect bo.send(Server.races.one(id)).cup is none
    for length in 0..=7 {
      reply = ann.post("/_calls/lobby/set_cup", "\{\"id\":\"{id}\",\"length\":{length}}")
      expect (reply.status() == 200) == (2 <= length <= 6)
    }

    expect bo.send(Server.races.one(id)).cup?.length == 6
    ann.send(Server.lobby.set_cup(id, none))
    expect bo.send(Server.races.one(id)).cup is none
  })
}
