// The end of a race, and what comes after it.
import tasks
import test_tabs { css }
import server/scenarios { wait }
import ../share/pond { Direction }
import ./account { joined }
import ./cast {
  Entrant, Trio, anns_seat, bos_seat, code_of, cys_seat, first_guest, gathered, names,
  race_of_three,
}
import ./lobby
import ./main { play }
import ./races
import ./screens { shows, watching }

with scenarios

// Cy pays Bo once. Bo and Ann then stand by while he collects D2 and F4, and it's his turn again.
fn cy_on_two_flags(third_flag: Str) -> Trio {
  trio = race_of_three(flags: "D2 F4 {third_flag}")
  Trio { ann, bo, cy } = trio
  bo.make(:stand)
  cy.make(:offer(bos_seat, 4))
  bo.make(:accept(bo.first_offer()))
  directions: [Direction] = [:north_east, :north_west, :south_west, :south_east, :north_east]
  for direction in directions {
    cy.make(:slide(direction))
    ann.make(:stand)
    bo.make(:stand)
  }

  trio
}

fn won_by_cy() -> Trio {
  trio = cy_on_two_flags("A4")
  trio.cy.make(:slide(:west))
  trio
}

test "a rival is warned when standing still could hand someone the race" with test_tabs {
  play(() => {
    Trio { ann, cy, .. } = cy_on_two_flags("F3")
    cy.make(:offer(anns_seat, 6))
    expect watching(ann)
      .is_visible("With you as a brake, Cy could reach the flag on F3 in 3 slides, and win.")
  })
}

test "a rival is warned of a win that takes more than one flag" with test_tabs {
  play(() => {
    Trio { bo, cy, .. } = race_of_three(flags: "A3 D6 D1 C4 D4 E4")
    bo.make(:offer(cys_seat, 2))
    expect watching(cy)
      .is_visible("With you as a brake, Bo could reach the flag on D1 in 3 slides, and win.")
  })
}

test "the first to three flags wins, and coins order the rest" with test_tabs {
  play(() => {
    Trio { ann, bo, cy } = won_by_cy()
    tab = watching(bo)
    expect tab.is_visible("Cy wins!") and watching(cy).is_visible("You win!")
    expect tab.texts(css(".scoreboard .place")) == ["1st", "2nd", "3rd"]
    expect tab.texts(css(".scoreboard strong")) == ["Cy", "Bo (you)", "Ann"]
    expect not tab.is_visible("Stand still") and not tab.is_visible("Leave the race")
    expect ann.make(:leave) fails e and e.message == "This race is over."

    tab.click("Back to your races")
    expect tab.count(css(".race-card")) == 0
    expect tab.texts(css("tbody :is(th, td)")) == ["Winter Cup", "Cy", "2nd of 3", "0", "14"]
  })
}

test "skaters who are level at the thaw share the win" with test_tabs {
  play(() => {
    Trio { ann, bo, cy } = race_of_three()
    cy.make(:leave)
    for _ in 0..30 {
      bo.make(:stand)
      ann.make(:stand)
    }

    expect watching(cy).is_visible("Bo and Ann share the win!")
  })
}

test "a rematch is on the same course, and the others are asked to join it" with test_tabs {
  play(() => {
    Trio { bo, cy, .. } = won_by_cy()
    (host, guest) = (watching(bo), watching(cy))
    host.click("Host a rematch")
    expect shows(guest, "Join the rematch")
    wait(1s)
    guest.click("Join the rematch")
    expect guest.address() == host.address()
    expect guest.texts(css(".lineup strong")) == ["Cy", "Bo"] and guest.count(css(".flag")) == 3
  })
}

test "someone who is removed from a rematch can't join it, but the others can" with test_tabs {
  play(() => {
    Trio { ann, bo, cy } = won_by_cy()
    next = bo.client.send(Server.lobby.rematch(bo.race_id))
    expect cy.client.send(Server.lobby.rematch(cy.race_id)) == next
    bo.client.send(Server.lobby.remove_player(next, first_guest(bo.client, next)))

    (removed, guest) = (watching(cy), watching(ann))
    removed.click("Join the rematch")
    expect removed.has_text(css("body"), "The host has removed you from this race.")
    expect removed.is_visible("You win!")
    guest.click("Join the rematch")
    expect guest.texts(css(".lineup strong")) == ["Ann", "Bo"]
  })
}

test "someone who was removed from a race can join its rematch" {
  play(() => {
    (ann, bo) = (joined("Ann"), joined("Bo"))
    id = gathered(ann, [bo])
    ann.send(Server.lobby.remove_player(id, first_guest(ann, id)))
    ann.send(Server.lobby.add_penguin(id))
    ann.send(Server.lobby.start(id))
    Entrant { client: ann, race_id: id }.make(:leave)
    next = ann.send(Server.lobby.rematch(id))
    _ = bo.send(Server.lobby.join(code_of(ann, next)))
    expect names(bo, next) == ["Waddles", "Bo", "Ann"]
  })
}

test "three people who ask for a rematch at once get the same one" {
  play(() => {
    entrants = won_by_cy().by_seat()
    ids = tasks.map_index(
      3,
      i => entrants[i].client.send(Server.lobby.rematch(entrants[i].race_id)),
    )
    expect ids[0] == ids[1] and ids[1] == ids[2]
  })
}

test "there's no rematch before a race is over" {
  play(() => {
    bo = race_of_three().bo
    expect bo.client.send(Server.lobby.rematch(bo.race_id)) fails e
      and e.message == "Finish this race first."
  })
}

test "a rematch keeps the pace and the penguins, and can be hosted again if it's called off" {
  play(() => {
    ann = joined("Ann")
    id = gathered(ann, [])
    ann.send(Server.lobby.add_penguin(id))
    ann.send(Server.lobby.set_pace(id, :daily))
    ann.send(Server.lobby.start(id))
    Entrant { client: ann, race_id: id }.make(:leave)
    ann.send(Server.lobby.cancel(ann.send(Server.lobby.rematch(id))))
    expect not ann.send(Server.races.one(id)).has_rematch

    next = ann.send(Server.races.one(ann.send(Server.lobby.rematch(id))))
    expect next.pace == :daily and next.racers.map(racer => racer.name) == ["Waddles", "Ann"]
  })
}
