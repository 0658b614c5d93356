// Bargaining, as the payer, the rival and an onlooker see it.
import test_tabs { css }
import server/scenarios { wait }
import ./cast { Trio, race_of_three }
import ./main { play }
import ./racing { three_racing }
import ./screens { draws, listed_coins, shows, watching }

with scenarios

test "Ann sees that Bo would be a brake, and can trace the route" with test_tabs {
  play(() => {
    tab = watching(three_racing().0)
    expect tab.texts(css(".route-choices")) == ["D6 in 2 slides", "No route needs them"]
    tab.click("D6 in 2 slides")
    ends = ["x1", "y1", "x2", "y2"].map(
      name => tab.attribute(css(".route line:last-of-type"), name) else ""
    )
    expect tab.count(css(".route line")) == 2 and ends == ["0", "200", "300", "500"]
  })
}

test "Ann and Bo haggle, and everyone sees the coins move and Bo freeze" with test_tabs {
  play(() => {
    entrants = three_racing()
    (ann, bo, cy) = (watching(entrants.0), watching(entrants.1), watching(entrants.2))
    expect not bo.is_visible("Offer 2 coins to Ann")
    ann.click("Raise your offer")
    ann.click("Offer 3 coins to Bo")
    expect ann.is_visible("You've offered Bo 3 coins to stand still.")
    expect shows(bo, "Ann offers you 3 coins to stand still for a turn.")
    expect bo.is_visible("With you as a brake, Ann could reach the flag on D6 in 2 slides.")
    expect bo.title() == "An offer for you · Winter Cup"
    expect shows(cy, "Ann offers Bo 3 coins to stand still.")
      and cy.count(css(".offer button")) == 0

    wait(1s)
    bo.click("Raise your price")
    bo.click("Ask for 5 instead")
    expect shows(ann, "Bo will stand still if you pay 5 coins.")
    expect shows(cy, "Bo asks Ann for 5 coins to stand still.")
      and listed_coins(cy) == ["10", "10", "10"]

    wait(1s)
    ann.click("Pay 5 coins")
    for tab in [ann, bo, cy] {
      expect draws(tab, "Bo on E7, frozen") and listed_coins(tab) == ["5", "15", "10"]
    }
  })
}

test "Cy is warned of a win that goes there and back, if there's time for it" with test_tabs {
  set_time_limit(2m)
  play(() => {
    Trio { ann, bo, cy } = race_of_three()
    (idle_rounds, ending) =
      each((0, "3 slides, and win"), (26, "3 slides, and win"), (27, "2 slides"))
    for _ in 0..idle_rounds {
      for entrant in [bo, cy, ann] { entrant.make(:stand) }
    }

    bo.make(:stand)
    cy.make(:slide(:west))
    ann.make(:slide(:south_west))
    bo.make(:slide(:south))
    cy.make(:slide(:east))
    expect ann.game().skaters.map(skater => skater.square.name()) == ["C6", "E7", "D6"]
    ann.make(:offer(1, 2))
    expect watching(cy).texts(css(".offer small"))
      == ["With you as a brake, Ann could reach the flag on D7 in {ending}."]
    expect watching(ann).texts(css(".route-choices"))[1] == "No route needs them"
  })
}

test "if Ann's slide overtakes Bo's acceptance, he is told, and no coins move" with test_tabs {
  play(() => {
    (ann, bo, _) = three_racing()
    ann.make(:offer(1, 3))
    tab = watching(bo)
    tab.set_network(:late_request(1s))
    tab.click("Take 3 coins")
    ann.make(:slide(:east))
    wait(3s)
    expect tab.has_text(css("body"), "That offer is no longer open.")
    expect draws(tab, "Bo on E7") and listed_coins(tab) == ["10", "10", "10"]
  })
}

test "Bo is paid once, whatever the network does" with test_tabs {
  play(() => {
    (ann, bo, _) = three_racing()
    ann.make(:offer(1, 10))
    tab = watching(bo)
    expect not tab.is_visible("Raise your price")
    tab.set_network(each(:lost_request(1), :lost_reply(1), :repeat(5s)))
    tab.click("Take 10 coins")
    wait(20s)
    expect listed_coins(tab) == ["0", "20", "10"]
    expect watching(ann).has_text(css("body"), "You're out of coins.")
  })
}

test "either side can call an offer off" with test_tabs {
  play(() => {
    (ann, bo, _) = three_racing()
    ann.make(:offer(1, 3))
    (tab, button, report) = if each(true, false) {
      (watching(ann), "Withdraw", "Ann withdrew")
    } else {
      (watching(bo), "Decline", "Bo declined")
    }

    tab.click(button)
    expect tab.is_visible("{report} a deal for 3 coins.")
    expect ann.game().offers.is_empty() and not ann.game().skaters[1].is_frozen
  })
}

test "the play-by-play tells the story, and the payer hears each answer" with test_tabs {
  play(() => {
    (ann, bo, cy) = three_racing()
    tab = watching(ann)
    ann.make(:offer(2, 1))
    cy.make(:call_off(cy.first_offer()))
    ann.make(:offer(1, 2))
    bo.make(:counter(bo.first_offer(), 4))
    ann.make(:accept(ann.first_offer()))
    ann.make(:slide(:south_west))
    wait(1s)
    expect tab.count(css(".toast")) == 1
      and tab.has_text(css(".toast"), "Cy declined a deal for 1 coin.")

    wait(125s)
    ann.make(:slide(:south_east))
    bo.make(:stand)
    cy.make(:leave)
    wait(1s)
    expect tab.texts(css(".story li span")).reversed() == [
      "Ann offered Cy 1 coin.",
      "Cy declined a deal for 1 coin.",
      "Ann offered Bo 2 coins.",
      "Bo asked Ann for 4 coins.",
      "Deal! Ann paid Bo 4 coins to stand still.",
      "Ann slid south-west to A3.",
      "Bo stood still, as agreed.",
      "Cy ran out of time.",
      "Ann slid south-east and took the flag on D6!",
      "Bo stood still.",
      "Cy went home, and left a snowman.",
    ]
    expect tab.texts(css(".story li small"))[2..4] == ["Round 2", "Round 1"]
  })
}

test "the price to offer drops to what's left in the payer's pocket" with test_tabs {
  play(() => {
    (ann, bo, _) = three_racing()
    tab = watching(ann)
    ann.make(:offer(1, 9))
    bo.make(:accept(bo.first_offer()))
    expect shows(tab, "Offer 1 coin to Cy") and tab.is_disabled("Raise your offer")
    expect not tab.is_visible("Offer 1 coin to Bo")
  })
}
