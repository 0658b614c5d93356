// The end of a race, and what comes after it.
import tasks
import test_tabs { css }
import server/scenarios { wait }
import ./main { play }
import ./racing { Entrant, three_racing }
import ./rink_page { shows, watching }
import ../share/pond { Direction }
import ./lobby

with scenarios

// Bo pays Ann once. She and Cy then stand by while he collects D2, F4 and A4.
pub fn won_by_bo() -> (Entrant, Entrant, Entrant) {
  (ann, bo, cy) = three_racing("D2 F4 A4")
  directions: [Direction] = [:north_east, :north_west, :south_west, :south_east, :north_east, :west]
  for round, direction in directions {
    ann.make(:stand)
    if round == 0 {
      bo.make(:offer(0, 4))
      ann.make(:accept(ann.first_offer()))
    }

    bo.make(:slide(direction))
    if round < directions.size - 1 { cy.make(:stand) }
  }

  (ann, bo, cy)
}

test "the first to three flags wins, and coins order the rest" with test_tabs {
  play(() => {
    (ann, bo, cy) = won_by_bo()
    tab = watching(ann)
    expect tab.is_visible("Bo wins!") and watching(bo).is_visible("You win!")
    expect tab.texts(css(".scoreboard .place")) == ["1st", "2nd", "3rd"]
    expect tab.texts(css(".scoreboard strong")) == ["Bo", "Ann (you)", "Cy"]
    expect not tab.is_visible("Stand still") and not tab.is_visible("Leave the race")
    expect cy.make(:leave) fails e and e.message == "This race is over."

    tab.click("Back to your races")
    expect tab.count(css(".race-card")) == 0
    expect tab.texts(css("tbody :is(th, td)")) == ["Winter Cup", "Bo", "2nd of 3", "0", "14"]
  })
}

test "skaters who are level at the thaw share the win" with test_tabs {
  play(() => {
    (ann, bo, cy) = three_racing()
    bo.make(:leave)
    for _ in 0..30 {
      ann.make(:stand)
      cy.make(:stand)
    }

    expect watching(bo).is_visible("Ann and Cy share the win!")
  })
}

test "a rematch is on the same course, and the others are asked to join it" with test_tabs {
  play(() => {
    (ann, bo, _) = won_by_bo()
    (host, guest) = (watching(ann), watching(bo))
    host.click("Host a rematch")
    expect shows(guest, "Join the rematch")
    wait(1s)
    guest.click("Join the rematch")
    expect guest.address() == host.address()
    expect guest.texts(css(".lineup strong")) == ["Bo", "Ann"] and guest.count(css(".flag")) == 3
  })
}

test "three people who ask for a rematch at once get the same one" {
  play(() => {
    (ann, bo, cy) = won_by_bo()
    entrants = [ann, bo, cy]
    ids = tasks.map_index(
      3,
      i => entrants[i].client.send(Server.lobby.rematch(entrants[i].race_id)),
    )
    expect ids[0] == ids[1] and ids[1] == ids[2]
  })
}

test "there's no rematch before a race is over" {
  play(() => {
    (ann, _, _) = three_racing()
    expect ann.client.send(Server.lobby.rematch(ann.race_id)) fails e
      and e.message == "Finish this race first."
  })
}
