// The end of a race, and what comes after it.
import tasks
import test_tabs { css }
import server/scenarios { wait }
import ../share/pond { Direction }
import ./account { joined }
import ./cast { Entrant, code_of, first_guest, gathered, names }
import ./lobby
import ./main { play }
import ./races
import ./racing { three_racing }
import ./screens { shows, watching }

with scenarios

// Bo pays Ann once. She and Cy then stand by while he collects D2 and F4, and it's his turn again.
fn bo_on_two_flags(third_flag: Str) -> (Entrant, Entrant, Entrant) {
  (ann, bo, cy) = three_racing("D2 F4 {third_flag}")
  ann.make(:stand)
  bo.make(:offer(0, 4))
  ann.make(:accept(ann.first_offer()))
  directions: [Direction] = [:north_east, :north_west, :south_west, :south_east, :north_east]
  for direction in directions {
    bo.make(:slide(direction))
    cy.make(:stand)
    ann.make(:stand)
  }

  (ann, bo, cy)
}

fn won_by_bo() -> (Entrant, Entrant, Entrant) {
  (ann, bo, cy) = bo_on_two_flags("A4")
  bo.make(:slide(:west))
  (ann, bo, cy)
}

test "a rival is warned when standing still could hand someone the race" with test_tabs {
  play(() => {
    (_, bo, cy) = bo_on_two_flags("F3")
    bo.make(:offer(2, 6))
    expect watching(cy)
      .is_visible("With you as a brake, Bo could reach the flag on F3 in 3 slides, and win.")
  })
}

test "a rival is warned of a win that takes more than one flag" with test_tabs {
  play(() => {
    (ann, bo, _) = three_racing("A3 D6 D1 C4 D4 E4")
    ann.make(:offer(1, 2))
    expect watching(bo)
      .is_visible("With you as a brake, Ann could reach the flag on D1 in 3 slides, and win.")
  })
}

test "the first to three flags wins, and coins order the rest" with test_tabs {
  play(() => {
    (ann, bo, cy) = won_by_bo()
    tab = watching(ann)
    expect tab.is_visible("Bo wins!") and watching(bo).is_visible("You win!")
    expect tab.texts(css(".scoreboard .place")) == ["1st", "2nd", "3rd"]
    expect tab.texts(css(".scoreboard strong")) == ["Bo", "Ann (you)", "Cy"]
    expect not tab.is_visible("Stand still") and not tab.is_visible("Leave the race")
    expect cy.make(:leave) fails e and e.message == "This race is over."

    tab.click("Back to your races")
    expect tab.count(css(".race-card")) == 0
    expect tab.texts(css("tbody :is(th, td)")) == ["Winter Cup", "Bo", "2nd of 3", "0", "14"]
  })
}

test "skaters who are level at the thaw share the win" with test_tabs {
  play(() => {
    (ann, bo, cy) = three_racing()
    bo.make(:leave)
    for _ in 0..30 {
      ann.make(:stand)
      cy.make(:stand)
    }

    expect watching(bo).is_visible("Ann and Cy share the win!")
  })
}

test "a rematch is on the same course, and the others are asked to join it" with test_tabs {
  play(() => {
    (ann, bo, _) = won_by_bo()
    (host, guest) = (watching(ann), watching(bo))
    host.click("Host a rematch")
    expect shows(guest, "Join the rematch")
    wait(1s)
    guest.click("Join the rematch")
    expect guest.address() == host.address()
    expect guest.texts(css(".lineup strong")) == ["Bo", "Ann"] and guest.count(css(".flag")) == 3
  })
}

test "someone who is removed from a rematch can't join it, but the others can" with test_tabs {
  play(() => {
    (ann, bo, cy) = won_by_bo()
    next = ann.client.send(Server.lobby.rematch(ann.race_id))
    expect bo.client.send(Server.lobby.rematch(bo.race_id)) == next
    ann.client.send(Server.lobby.remove_player(next, first_guest(ann.client, next)))

    (removed, guest) = (watching(bo), watching(cy))
    removed.click("Join the rematch")
    expect removed.has_text(css("body"), "The host has removed you from this race.")
    expect removed.is_visible("You win!")
    guest.click("Join the rematch")
    expect guest.texts(css(".lineup strong")) == ["Cy", "Ann"]
  })
}

test "someone who was removed from a race can join its rematch" {
  play(() => {
    (ann, bo) = (joined("Ann"), joined("Bo"))
    id = gathered(ann, [bo])
    ann.send(Server.lobby.remove_player(id, first_guest(ann, id)))
    ann.send(Server.lobby.add_penguin(id))
    ann.send(Server.lobby.start(id))
    Entrant { client: ann, race_id: id }.make(:leave)
    next = ann.send(Server.lobby.rematch(id))
    _ = bo.send(Server.lobby.join(code_of(ann, next)))
    expect names(bo, next) == ["Waddles", "Bo", "Ann"]
  })
}

test "three people who ask for a rematch at once get the same one" {
  play(() => {
    (ann, bo, cy) = won_by_bo()
    entrants = [ann, bo, cy]
    ids = tasks.map_index(
      3,
      i => entrants[i].client.send(Server.lobby.rematch(entrants[i].race_id)),
    )
    expect ids[0] == ids[1] and ids[1] == ids[2]
  })
}

test "there's no rematch before a race is over" {
  play(() => {
    (ann, _, _) = three_racing()
    expect ann.client.send(Server.lobby.rematch(ann.race_id)) fails e
      and e.message == "Finish this race first."
  })
}

test "a rematch keeps the pace and the penguins, and can be hosted again if it's called off" {
  play(() => {
    bo = joined("Bo")
    id = gathered(bo, [])
    bo.send(Server.lobby.add_penguin(id))
    bo.send(Server.lobby.set_pace(id, :daily))
    bo.send(Server.lobby.start(id))
    Entrant { client: bo, race_id: id }.make(:leave)
    bo.send(Server.lobby.cancel(bo.send(Server.lobby.rematch(id))))
    expect not bo.send(Server.races.one(id)).has_rematch

    next = bo.send(Server.races.one(bo.send(Server.lobby.rematch(id))))
    expect next.pace == :daily and next.racers.map(racer => racer.name) == ["Waddles", "Bo"]
  })
}
