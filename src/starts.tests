import tasks
import test_tabs { css }
import server/scenarios { TestClient, kill, start, wait }
import ./account { joined }
import ./cast { Entrant, gathered, with_a_penguin }
import ./lobby
import ./main { play }
import ./races
import ./racing

with scenarios

const refusal = "You've started 100 races in the last 24 hours. Try again later."

test "a start counts until it's just 24 hours old, even if the clock has been set back" {
  noon = Moment.epoch() + 12h
  earlier = List.filled_by(100, i => Start { race_id: "{i}", at: noon + 1ms * i })
  for age in [-48h, 0s, 24h - 1ms] {
    expect with_another(earlier, Start { race_id: "next", at: noon + age }) fails _
  }

  next = Start { race_id: "next", at: noon + 24h }
  expect with_another(earlier, next) == earlier[1..] + [next]
}

// Returns the last one's id.
fn start_and_leave(host: TestClient, count: Int) -> Text {
  var race_id = ""
  for _ in 0..count {
    race_id = with_a_penguin(host)
    host.send(Server.lobby.start(race_id))
    Entrant { client: host, race_id }.make(:leave)
  }

  race_id
}

test "the 101st start waits until the first is 24 hours old, even across a restart" {
  set_time_limit(120s)
  play(() => {
    (ann, bo) = (joined("Ann"), joined("Bo"))
    _ = start_and_leave(ann, 1)
    noon = ann.send(Server.racing.time())
    wait(1h)
    _ = start_and_leave(ann, 99)

    id = gathered(ann, [bo])
    waiting = ann.send(Server.races.one(id))
    expect ann.send(Server.lobby.start(id)) fails e and e.message == refusal
    kill()
    start([])
    expect ann.send(Server.lobby.start(id)) fails e and e.message == refusal
    expect ann.send(Server.races.one(id)) == waiting

    as_guest = Entrant { client: ann, race_id: gathered(bo, [ann]) }
    bo.send(Server.lobby.start(as_guest.race_id))
    as_guest.make(:slide(:south))
    as_guest.make(:leave)

    wait(noon + 24h - 1m - ann.send(Server.racing.time()))
    expect ann.send(Server.lobby.start(id)) fails e and e.message == refusal
    wait(1m)
    ann.send(Server.lobby.start(id))
    expect start_and_leave(ann, 1) fails e and e.message == refusal
  })
}

test "a rematch counts, but not a start that fails or a race as a guest" with test_tabs {
  set_time_limit(120s)
  play(() => {
    (ann, bo) = (joined("Ann"), joined("Bo"))
    bo.send(Server.lobby.start(gathered(bo, [ann])))
    rematch = ann.send(Server.lobby.rematch(start_and_leave(ann, 98)))
    ann.send(Server.lobby.start(rematch))

    id = gathered(ann, [])
    expect ann.send(Server.lobby.start(id)) fails e
      and e.message == "A race needs at least two skaters."
    ann.send(Server.lobby.add_penguin(id))
    ann.send(Server.lobby.start(id))

    tab = ann.open_tab("/races/{with_a_penguin(ann)}")
    tab.click("Start the race")
    expect tab.has_text(css("body"), refusal) and tab.is_visible("Start the race")
  })
}

test "five starts rush for the last two places, and two get one" {
  set_time_limit(120s)
  play(() => {
    ann = joined("Ann")
    _ = start_and_leave(ann, 98)
    ids = List.filled_by(5, _ => with_a_penguin(ann))
    replies = tasks.map_index(5, i => ann.post_call(Server.lobby.start(ids[i])))
    expect replies.count(reply => reply.contains(refusal)) == 3
    expect ann.send(Server.races.open()).count(race => race.has_started) == 2
  })
}

test "a cup counts one for each heat, all when it starts" {
  set_time_limit(120s)
  play(() => {
    (ann, bo) = (joined("Ann"), joined("Bo"))
    _ = start_and_leave(ann, 98)
    id = gathered(ann, [bo])
    ann.send(Server.lobby.set_cup(id, 3))
    waiting = ann.send(Server.races.one(id))
    expect ann.send(Server.lobby.start(id)) fails e
      and e.message == "That cup would take you past 100 races in 24 hours."
    expect ann.send(Server.races.one(id)) == waiting

    ann.send(Server.lobby.set_cup(id, 2))
    ann.send(Server.lobby.start(id))
    expect start_and_leave(ann, 1) fails e and e.message == refusal

    cup = Entrant { client: ann, race_id: id }
    ann_and_bo = [Entrant { client: bo, race_id: id }, cup]
    for turn in 0..60 { ann_and_bo[turn % 2].make(:stand) }
    for entrant in ann_and_bo { entrant.press_ready() }
    expect cup.heat() == 2
  })
}
