// Cups, as their players see them.
import test_tabs { BrowserTab, css }
import server/scenarios { becomes_true, wait }
import ./account { joined, joined_as }
import ./cast {
  Entrant, Trio, anns_seat, cup_of_three, cys_seat, five_flags, gathered, pay, stand_through_heat,
}
import ./chat
import ./lobby
import ./main { play }
import ./screens { draws, is_in_window, shows, watching }

with scenarios

fn readiness(tab: BrowserTab) -> List<Text> { tab.texts(css(".readiness :is(strong, .badge)")) }

// A line for each skater.
fn standings(tab: BrowserTab) -> List<Text> {
  width = tab.count(css(".cup thead th"))
  tab.texts(css(".cup tbody :is(th, td)")).chunks(width).map(row => row.join(" "))
}

test "the table has places, each heat's points, totals and coins, from the start to the end"
    with test_tabs {
  set_time_limit(2m)
  play(() => {
    trio = cup_of_three(length: 2)
    Trio { ann, bo, cy } = trio
    tab = watching(ann)
    expect tab.texts(css(".cup thead th"))
      == ["Place", "Skater", "Heat 1", "Heat 2", "Total", "Coins"]
    expect standings(tab) == ["1st Bo – – 0 10", "1st Cy – – 0 10", "1st Ann – – 0 10"]
    tab.close()

    pay(bo, cy, 3)
    trio.stand_until_the_thaw()
    tab_in_break = watching(ann)
    expect standings(tab_in_break) == ["1st Cy 2 – 2 13", "2nd Ann 1 – 1 10", "3rd Bo 0 – 0 7"]
    tab_in_break.close()

    trio.get_ready()
    pay(cy, bo, 6)
    trio.stand_until_the_thaw()
    last = watching(ann)
    expect standings(last) == ["1st Bo 0 2 2 13", "2nd Ann 1 1 2 10", "3rd Cy 2 0 2 7"]
    expect last.is_visible("Bo wins the cup!") and last.is_visible("Heat 2 of 2")
    expect not last.is_visible("Ready") and not last.is_visible("Leave the cup")
    last.click("Host a rematch")
    expect last.texts(css(`[aria-label="Number of heats"] [aria-pressed=true]`)) == ["2"]
  })
}

test "a break has the heat's winner, who is ready and a countdown, and then the order moves round"
    with test_tabs {
  set_time_limit(2m)
  play(() => {
    trio = cup_of_three()
    Trio { ann, bo, cy } = trio
    tab = watching(cy)
    expect tab.is_visible("Heat 1 of 3")
    tab.press("w")
    trio.let_bo_win()
    wait(30.5s)
    expect tab.is_visible("Bo wins heat 1!") and tab.is_visible("Heat 1 of 3")
    expect draws(tab, "Bo on D7") and tab.texts(css("[role=timer]")) == ["1:30"]
    expect tab.title() == "Ready for heat 2? · Winter Cup"
    expect not tab.is_visible("Stand still") and not tab.is_visible("Host a rematch")

    bo.press_ready()
    tab.click("Ready")
    expect readiness(tab) == ["Bo", "Is ready", "Cy", "Is ready", "Ann", "Not yet"]
    expect tab.is_visible("Waiting for heat 2")

    ann.press_ready()
    expect shows(tab, "Heat 2 of 3") and tab.is_visible("Your turn") and draws(tab, "Cy on C1")
    expect tab.texts(css(".scoreboard strong")) == ["Cy (you)", "Ann", "Bo"]
    expect tab.texts(css(".scoreboard .purse")) == ["14", "6", "10"]
    expect tab.texts(css(".rivals strong")) == ["Ann", "Bo"]
    expect tab.texts(css(".story li span"))[..2]
      == ["Heat 2 began, with Cy to skate first.", "Bo slid south and took the flag on D7!"]

    expect tab.count(css(".arrows [aria-pressed=true]")) == 0
    for _ in 0..2 { tab.press("d") }
    expect draws(tab, "Cy on E1")
  })
}

test "an Accept from a tab that's a heat behind is refused, and one from a fresh tab is taken"
    with test_tabs {
  set_time_limit(2m)
  play(() => {
    trio = cup_of_three()
    Trio { ann, bo, cy } = trio
    bo.make(:offer(cys_seat, 3))
    old_tab = watching(cy)
    old_tab.set_network(:offline)
    trio.stand_until_the_thaw()
    trio.get_ready()
    for entrant in [cy, ann] { entrant.make(:stand) }
    bo.make(:offer(cys_seat, 3))

    old_tab.click("Take 3 coins")
    expect old_tab.is_visible("Heat 1 of 3")
    old_tab.set_network(:ok)
    expect becomes_true(5s, () => old_tab.has_text(css("body"), "That heat is over."))
    expect cy.game().skaters[cys_seat].coins == 10
    watching(cy).click("Take 3 coins")
    expect cy.game().skaters[cys_seat].coins == 13
  })
}

test "a tip in a break changes the purses, but not the heat's places or points" with test_tabs {
  set_time_limit(2m)
  play(() => {
    trio = cup_of_three(length: 2)
    Trio { ann, bo, cy } = trio
    trio.let_bo_win()
    tab = watching(ann)
    wait(30.5s)
    bo.make(:tip(anns_seat, 2))
    expect shows(tab, "Bo tipped Ann 2 coins.") and tab.texts(css(".story li small"))[0] == "Break"
    expect standings(tab) == ["1st Bo 2 – 2 8", "2nd Cy 1 – 1 14", "3rd Ann 0 – 0 8"]
    expect readiness(tab) == ["Bo", "Not yet", "Cy", "Not yet", "Ann", "Not yet"]
    expect tab.texts(css("[role=timer]")) == ["1:30"]

    cy.make(:tip(anns_seat, 9))
    expect shows(tab, "Cy tipped Ann 9 coins.")
    expect standings(tab) == ["1st Bo 2 – 2 8", "2nd Cy 1 – 1 5", "3rd Ann 0 – 0 17"]
    expect tab.texts(css(".scoreboard :is(.place, strong, .purse)")).join(" ")
      == "1st Bo 8 2nd Cy 5 3rd Ann (you) 17"

    for entrant in [bo, cy] { entrant.make(:leave) }
    tab.visit("/")
    expect tab.texts(css("tbody :is(th, td)")) == ["Winter Cup", "Ann", "1st of 3", "0", "17"]
  })
}

test "namesakes keep their numbers and colors as the order moves round" with test_tabs {
  set_time_limit(2m)
  play(() => {
    trio =
      Trio(joined("Ann"), joined_as("Ann", "second"), joined_as("Ann", "third")).started(heats: 3)
    tab = watching(trio.ann)
    expect tab.texts(css(".scoreboard strong")) == ["Ann (2)", "Ann (3)", "Ann (you)"]
    trio.bo.client.send(Server.chat.say(trio.bo.race_id, "Hi"))
    trio.let_bo_win()
    trio.get_ready()
    expect shows(tab, "Heat 2 of 3")
    expect tab.texts(css(".scoreboard strong")) == ["Ann (3)", "Ann (you)", "Ann (2)"]
    for color, name in ["Ann", "Ann (2)", "Ann (3)"] {
      expect tab.texts(css(".skater.color-{color} .name-tag")) == [name]
    }

    expect tab.texts(css(".chat .lines p")) == ["Ann (2): Hi"]
    expect tab.texts(css(".story li.color-1 span"))[0]
      == "Ann (2) slid south and took the flag on D7!"
  })
}

test "leaving in a break leaves the pond alone, and a hidden tab hears who wins the cup"
    with test_tabs {
  set_time_limit(2m)
  play(() => {
    trio = cup_of_three()
    trio.let_bo_win()
    (leaver, hidden) = (watching(trio.bo), watching(trio.ann))
    hidden.hide()
    leaver.click("Leave the cup")
    leaver.click("Leave for good")
    expect shows(leaver, "You've left this cup, but you can watch it.")
    expect leaver.is_visible("You win heat 1!") and draws(leaver, "Bo on D7")
    expect readiness(leaver) == ["Cy", "Not yet", "Ann", "Not yet"]

    // Only a person has boots. Bo keeps his in the heat's list, but is a snowman in the cup's.
    expect (leaver.count(css(".scoreboard .boots")), leaver.count(css(".cup .boots"))) == (3, 2)
    expect not leaver.is_visible("Ready") and not leaver.is_visible("Leave the cup")
    expect leaver.texts(css(".story li small"))[0] == "Break"
    expect standings(leaver)[2] == "3rd Bo Left 2 – – 2 10"

    trio.cy.make(:leave)
    expect shows(leaver, "Ann wins the cup!") and leaver.is_visible("Everyone else has gone home.")
    expect becomes_true(6s, () => hidden.title() == "You win the cup! · Winter Cup")
  })
}

test "the home screen has a cup once, with its heat, and then as one result" with test_tabs {
  set_time_limit(2m)
  play(() => {
    trio = cup_of_three(length: 2)
    trio.let_bo_win()
    tab = trio.bo.client.open_tab("/")
    expect tab.texts(css(".race-card :is(strong, .badge.primary)"))
      == ["Heat 1 of 2", "Ready for heat 2?"]
    trio.get_ready()
    expect shows(tab, "Heat 2 of 2") and tab.count(css(".race-card")) == 1
    expect not tab.is_visible("Latest results")
    tab.close()

    // Cy takes heat 2 with a flag, and Bo is last in it. So Cy has 3 points, Bo 2 and Ann 1.
    trio.cy.make(:slide(:south_west))
    trio.ann.make(:stand)
    pay(trio.bo, trio.ann, 5)
    trio.stand_until_the_thaw()
    after = trio.bo.client.open_tab("/")
    expect after.count(css(".race-card")) == 0
    expect after.texts(css("tbody :is(th, td)")) == ["Winter Cup", "Cy", "2nd of 3", "3", "5"]
  })
}

// Shared heats, the longest names and "Left" badges make the panels as tall as they can be.
test "in each break and at the end, 1280 by 800 shows six places and totals without scrolling"
    with test_tabs {
  set_time_limit(5m)
  play(() => {
    width = each(3, 100)
    clients = ["Bo", "Cy", "Di", "Ed", "Flo", "Ann"].map(name => {
      joined_as(name.pad_end(width, 'W'), name)
    })

    race_id = gathered(clients[5], clients[..5], five_flags)
    clients[5].send(Server.lobby.set_cup(race_id, 6))
    clients[5].send(Server.lobby.start(race_id))
    entrants = clients.map(client => Entrant { client, race_id })
    tab = watching(entrants[0])
    tab.resize(1280, 800)
    for heat in 1..=6 {
      expect shows(tab, "Heat {heat} of 6")
      tab.scroll_by(css(".pond"), 0.0, 600.0)
      if heat == 6 and width == 100 {
        for entrant in entrants[1..] { entrant.make(:leave) }
      } else {
        stand_through_heat(entrants, heat)
      }

      expect shows(tab, if heat < 6 { "Ready" } else { "Host a rematch" })
      expect is_in_window(tab, css(".cup tbody tr > :first-child"), 6)
      expect is_in_window(tab, css(".cup tbody tr > :nth-last-child(2)"), 6)
      if heat < 6 {
        expect is_in_window(tab, "Ready", 1)
        for entrant in entrants { entrant.press_ready() }
      }
    }
  })
}
