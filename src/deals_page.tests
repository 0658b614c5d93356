// Bargaining, as the payer, the rival and an onlooker see it.
import test_tabs { css }
import server/scenarios { wait }
import ./cast { Trio, anns_seat, cys_seat, race_of_three, three_flags }
import ./main { play }
import ./screens { draws, listed_coins, shows, watching }

with scenarios

test "Bo sees that Cy would be a brake, and can trace the route" with test_tabs {
  play(() => {
    tab = watching(race_of_three(flags: three_flags).bo)
    expect tab.texts(css(".route-choices")) == ["D6 in 2 slides", "No route needs them"]
    tab.click("D6 in 2 slides")
    ends = ["x1", "y1", "x2", "y2"].map(
      name => tab.attribute(css(".route line:last-of-type"), name) else ""
    )
    expect tab.count(css(".route line")) == 2 and ends == ["0", "200", "300", "500"]
  })
}

test "Bo and Cy haggle, and everyone sees the coins move and Cy freeze" with test_tabs {
  play(() => {
    trio = race_of_three(flags: three_flags)
    (bo, cy, ann) = (watching(trio.bo), watching(trio.cy), watching(trio.ann))
    expect not cy.is_visible("Offer 2 coins to Bo")
    bo.click("Raise your offer")
    bo.click("Offer 3 coins to Cy")
    expect bo.is_visible("You've offered Cy 3 coins to stand still.")
    expect shows(cy, "Bo offers you 3 coins to stand still for a turn.")
    expect cy.is_visible("With you as a brake, Bo could reach the flag on D6 in 2 slides.")
    expect cy.title() == "An offer for you · Winter Cup"
    expect shows(ann, "Bo offers Cy 3 coins to stand still.")
      and ann.count(css(".offer button")) == 0

    wait(1s)
    cy.click("Raise your price")
    cy.click("Ask for 5 instead")
    expect shows(bo, "Cy will stand still if you pay 5 coins.")
    expect shows(ann, "Cy asks Bo for 5 coins to stand still.")
      and listed_coins(ann) == ["10", "10", "10"]

    wait(1s)
    bo.click("Pay 5 coins")
    for tab in [bo, cy, ann] {
      expect draws(tab, "Cy on E7, frozen") and listed_coins(tab) == ["5", "15", "10"]
    }
  })
}

test "Cy is warned of a win that goes there and back, if there's time for it" with test_tabs {
  set_time_limit(2m)
  play(() => {
    Trio { ann, bo, cy } = race_of_three()
    (idle_rounds, ending) =
      each((0, "3 slides, and win"), (26, "3 slides, and win"), (27, "2 slides"))
    for _ in 0..idle_rounds {
      for entrant in [bo, cy, ann] { entrant.make(:stand) }
    }

    bo.make(:stand)
    cy.make(:slide(:west))
    ann.make(:slide(:south_west))
    bo.make(:slide(:south))
    cy.make(:slide(:east))
    expect ann.game().skaters.map(skater => skater.square.name()) == ["C6", "E7", "D6"]
    ann.make(:offer(cys_seat, 2))
    expect watching(cy).texts(css(".offer small"))
      == ["With you as a brake, Ann could reach the flag on D7 in {ending}."]
    expect watching(ann).texts(css(".route-choices"))[1] == "No route needs them"
  })
}

test "if Bo's slide overtakes Cy's acceptance, Cy is told, and no coins move" with test_tabs {
  play(() => {
    Trio { bo, cy, .. } = race_of_three()
    bo.make(:offer(cys_seat, 3))
    tab = watching(cy)
    tab.set_network(:late_request(1s))
    tab.click("Take 3 coins")
    bo.make(:slide(:east))
    wait(3s)
    expect tab.has_text(css("body"), "That offer is no longer open.")
    expect draws(tab, "Cy on E7") and listed_coins(tab) == ["10", "10", "10"]
  })
}

test "Cy is paid once, whatever the network does" with test_tabs {
  play(() => {
    Trio { bo, cy, .. } = race_of_three()
    bo.make(:offer(cys_seat, 10))
    tab = watching(cy)
    expect not tab.is_visible("Raise your price")
    tab.set_network(each(:lost_request(1), :lost_reply(1), :repeat(5s)))
    tab.click("Take 10 coins")
    wait(20s)
    expect listed_coins(tab) == ["0", "20", "10"]
    expect watching(bo).has_text(css("body"), "You're out of coins.")
  })
}

test "either side can call an offer off" with test_tabs {
  play(() => {
    Trio { bo, cy, .. } = race_of_three()
    bo.make(:offer(cys_seat, 3))
    (tab, button, report) = if each(true, false) {
      (watching(bo), "Withdraw", "Bo withdrew")
    } else {
      (watching(cy), "Decline", "Cy declined")
    }

    tab.click(button)
    expect tab.is_visible("{report} a deal for 3 coins.")
    expect bo.game().offers.is_empty() and not bo.game().skaters[cys_seat].is_frozen
  })
}

test "the play-by-play tells the story, and the payer hears each answer" with test_tabs {
  play(() => {
    Trio { ann, bo, cy } = race_of_three(flags: three_flags)
    tab = watching(bo)
    bo.make(:offer(anns_seat, 1))
    ann.make(:call_off(ann.first_offer()))
    bo.make(:offer(cys_seat, 2))
    cy.make(:counter(cy.first_offer(), 4))
    bo.make(:accept(bo.first_offer()))
    bo.make(:slide(:south_west))
    wait(1s)
    expect tab.count(css(".toast")) == 1
      and tab.has_text(css(".toast"), "Ann declined a deal for 1 coin.")

    wait(125s)
    bo.make(:slide(:south_east))
    cy.make(:stand)
    ann.make(:leave)
    wait(1s)
    expect tab.texts(css(".story li span")).reversed() == [
      "Bo offered Ann 1 coin.",
      "Ann declined a deal for 1 coin.",
      "Bo offered Cy 2 coins.",
      "Cy asked Bo for 4 coins.",
      "Deal! Bo paid Cy 4 coins to stand still.",
      "Bo slid south-west to A3.",
      "Cy stood still, as agreed.",
      "Ann ran out of time.",
      "Bo slid south-east and took the flag on D6!",
      "Cy stood still.",
      "Ann went home, and left a snowman.",
    ]
    expect tab.texts(css(".story li small"))[2..4] == ["Round 2", "Round 1"]
  })
}

test "the price to offer drops to what's left in the payer's pocket" with test_tabs {
  play(() => {
    Trio { bo, cy, .. } = race_of_three()
    tab = watching(bo)
    bo.make(:offer(cys_seat, 9))
    cy.make(:accept(cy.first_offer()))
    expect shows(tab, "Offer 1 coin to Ann") and tab.is_disabled("Raise your offer")
    expect not tab.is_visible("Offer 1 coin to Cy")
  })
}
