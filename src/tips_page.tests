// Tips, as the sender, the rival and an onlooker see them.
import test_tabs { BrowserTab, css }
import server/scenarios { becomes_true, kill, start, wait }
import ../share/game { purses }
import ./account { joined }
import ./cast {
  Entrant, Trio, anns_seat, cup_of_three, cys_seat, five_flags, gathered, pay, race_of_three,
}
import ./lobby
import ./main { play }
import ./screens { draws, listed_coins, notices, shows, story, watching }

with scenarios

fn tippable(tab: BrowserTab) -> List<Text> { tab.texts(css(".scoreboard li:has(.tip) strong")) }

fn choose_tip(tab: BrowserTab, rival: Str, amount: Int) {
  tab.click("Tip {rival}")
  for _ in 1..amount { tab.click("Raise your tip") }
}

test "Cy tips Ann in Bo's turn, and everyone reads of it, but only Ann gets a notice"
    with test_tabs {
  play(() => {
    trio = race_of_three()
    (ann, bo, cy) = (watching(trio.ann), watching(trio.bo), watching(trio.cy))
    wait(30.5s)
    choose_tip(cy, "Ann", 3)
    cy.click("Give 3 coins")
    for tab in [ann, bo, cy] {
      expect shows(tab, "Cy tipped Ann 3 coins.") and story(tab) == ["Cy tipped Ann 3 coins."]
      expect listed_coins(tab) == ["10", "7", "13"] and tab.texts(css("[role=timer]")) == ["1:30"]
    }

    expect ann.has_text(css(".toast"), "Cy tipped Ann 3 coins.")
    expect [ann, bo, cy].map(tab => tab.count(css(".toast"))) == [1, 0, 0]
    expect not cy.is_visible("Raise your tip")
    cy.press("w")
    expect cy.count(css(".arrows [aria-pressed=true]")) == 1
  })
}

test "a tip's notice waits while the tab is hidden, and then appears once" with test_tabs {
  play(() => {
    Trio { ann, bo, cy } = race_of_three()
    tab = watching(ann)
    tab.hide()
    cy.make(:tip(anns_seat, 3))
    wait(10s)
    bo.make(:tip(anns_seat, 1))
    wait(1m)
    tab.show()
    wait(4.5s)
    expect notices(tab) == ["Cy tipped Ann 3 coins.", "Bo tipped Ann 1 coin."]
    wait(1.5s)
    expect notices(tab).is_empty()

    tab.hide()
    wait(10s)
    tab.show()
    wait(1s)
    expect notices(tab).is_empty()
  })
}

test "the amount goes from 1 coin to the whole purse, as that changes" with test_tabs {
  play(() => {
    Trio { bo, cy, .. } = race_of_three()
    pay(bo, cy, 7)
    tab = watching(bo)
    tab.click("Tip Cy")
    expect tab.is_disabled("Lower your tip")
    tab.click("Give 1 coin")
    expect story(tab)[0] == "Bo tipped Cy 1 coin."

    choose_tip(tab, "Ann", 2)
    expect tab.is_visible("Give 2 coins") and tab.is_disabled("Raise your tip")
    bo.make(:tip(cys_seat, 1))
    expect shows(tab, "Give 1 coin")
    tab.click("Give 1 coin")
    tab.click("Tip Cy")
    expect tab.is_visible("You're out of coins.") and listed_coins(tab) == ["0", "19", "11"]
  })
}

test "there's a button just for each rival who can be tipped, even while frozen" with test_tabs {
  play(() => {
    Trio { ann, bo, cy } = race_of_three()
    pay(bo, cy, 3)
    (frozen, leaver) = (watching(cy), watching(ann))
    expect tippable(frozen) == ["Bo", "Ann"]
    ann.make(:leave)
    expect draws(frozen, "Ann on G3, a snowman") and tippable(frozen) == ["Bo"]
    expect draws(leaver, "Ann on G3, a snowman") and tippable(leaver).is_empty()
    bo.make(:leave)
    expect shows(frozen, "You win!") and tippable(frozen).is_empty()
  })
}

test "a tip can be given in a break, but not from a tab that's a heat behind" with test_tabs {
  set_time_limit(2m)
  play(() => {
    trio = cup_of_three(length: 2)
    trio.let_bo_win()
    (bo, ann) = (watching(trio.bo), watching(trio.ann))
    choose_tip(bo, "Ann", 2)
    bo.click("Give 2 coins")
    expect becomes_true(2s, () => ann.has_text(css(".toast"), "Bo tipped Ann 2 coins."))
    expect listed_coins(bo) == ["8", "14", "8"]

    bo.set_network(:offline)
    trio.get_ready()
    choose_tip(bo, "Cy", 1)
    bo.click("Give 1 coin")
    bo.set_network(:ok)
    expect becomes_true(5s, () => bo.has_text(css("body"), "That heat is over."))
    expect shows(bo, "Heat 2 of 2") and listed_coins(bo) == ["14", "8", "8"]
  })
}

test "a penguin is tipped once, whatever the network does, and through a restart" with test_tabs {
  set_time_limit(2m)
  play(() => {
    client = joined("Ann")
    ann = Entrant { client, race_id: gathered(client, [], five_flags) }
    for _ in 0..2 { client.send(Server.lobby.add_penguin(ann.race_id)) }
    client.send(Server.lobby.start(ann.race_id))
    while ann.game().turn.seat != 2 { wait(5s) }
    before = purses(ann.game())

    tab = watching(ann)
    choose_tip(tab, "Waddles", 2)
    tab.set_network(each(:lost_reply(1), :lost_request(1), :repeat(5s)))
    tab.click("Give 2 coins")
    if each(true, false) { wait(10s) }
    kill()
    start([])
    wait(20s)
    expect story(tab).filter(line => line.contains("tipped")) == ["Ann tipped Waddles 2 coins."]
    expect listed_coins(tab) == ["{before[0] + 2}", "{before[1]}", "{before[2] - 2}"]
  })
}
