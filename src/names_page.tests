// Skaters who have the same name, as everyone in their race sees them.
import test_tabs { BoundingBox, BrowserTab, css }
import server/scenarios
import ./account { joined, joined_as }
import ./cast { Entrant, Trio, five_flags, gathered, names, stand_through_heat }
import ./lobby
import ./main { play }
import ./races
import ./screens { is_in_window, shows, watching }

with scenarios

test "a second Ann has a number, from the skating order to the results" with test_tabs {
  play(() => {
    (ann, bo, namesake) = (joined("Ann"), joined("Bo"), joined_as("ann", "second"))
    race_id = gathered(ann, [bo, namesake])
    for client in [ann, bo, namesake] {
      expect client.open_tab("/races/{race_id}").texts(css(".lineup strong"))
        == ["Bo", "ann (2)", "Ann"]
    }

    ann.send(Server.lobby.start(race_id))
    (host, rival, guest) = (
      Entrant { client: ann, race_id },
      Entrant { client: bo, race_id },
      Entrant { client: namesake, race_id },
    )
    tab = watching(rival)
    expect tab.texts(css(".scoreboard strong")) == ["Bo (you)", "ann (2)", "Ann"]
    expect tab.texts(css(".rivals strong")) == ["ann (2)", "Ann"]
    expect tab.texts(css(".name-tag")) == ["Bo", "ann (2)", "Ann"]
    rival.make(:stand)
    guest.make(:offer(0, 3))
    expect shows(tab, "ann (2) offers you 3 coins to stand still for a turn.")
    expect tab.is_visible("ann (2) offered Bo 3 coins.")

    host.make(:leave)
    rival.make(:leave)
    expect shows(tab, "ann (2) wins!")
    tab.click("Back to your races")
    expect tab.texts(css("tbody :is(th, td)"))[1] == "ann (2)"
    expect namesake.send(Server.account.my_name()) == "ann"
  })
}

test "a name that already has a number is treated like any other" {
  play(() => {
    (ann, plain, numbered) =
      (joined("Ann"), joined_as("Ann", "second"), joined_as("Ann (2)", "third"))
    expect names(ann, gathered(ann, [numbered, plain])) == ["Ann (2)", "Ann (3)", "Ann"]
    expect names(ann, gathered(ann, [plain, numbered])) == ["Ann (2)", "Ann (2) (2)", "Ann"]
  })
}

test "a penguin gets a number if the host has its name" {
  play(() => {
    host = joined("Waddles")
    id = gathered(host, [])
    host.send(Server.lobby.add_penguin(id))
    expect names(host, id) == ["Waddles (2)", "Waddles"]
    expect host.send(Server.races.one(id)).racers[0].player is :penguin(_)
  })
}

test "a tag is short, unless it could then be taken for another skater" with test_tabs {
  play(() => {
    host = joined_as("Ann Lee", "lee")
    guests = [
      joined_as("Bo Peep", "peep"), joined_as("Ann Lee", "second"), joined_as("Ann Wu", "wu"),
    ]
    expect host.open_tab("/races/{gathered(host, guests)}").texts(css(".name-tag"))
      == ["Bo", "Ann (2)", "Ann Wu", "Ann Lee"]
  })
}

test "a tag keeps a longer number of someone's own, and the list has their name as it is"
    with test_tabs {
  play(() => {
    (bo, cy) = (joined_as("Bo Peep (12)", "peep"), joined_as("Cy Young (007)", "young"))
    tab = watching(Trio(joined("Ann"), bo, cy).started().ann)
    expect tab.texts(css(".name-tag")) == ["Bo (12)", "Cy (7)", "Ann"]
    expect tab.texts(css(".scoreboard .stem")) == ["Bo Peep (12)", "Cy Young (007)", "Ann"]
    expect tab.texts(css(".scoreboard strong")) == ["Bo Peep (12)", "Cy Young (007)", "Ann (you)"]
  })
}

test "only a long tag is squeezed" with test_tabs {
  play(() => {
    (host, guest) = (joined_as("Ann Lee", "lee"), joined_as("Ann Featherstonehaugh", "long"))
    tab = host.open_tab("/races/{gathered(host, [guest])}")
    expect tab.texts(css(".name-tag[textLength]")) == ["Ann Featherstonehaugh"]
  })
}

// Whether Bo's list of skaters has these names, and cuts none of them off.
fn lists_whole(tab: BrowserTab, expected: [Text]) -> Bool {
  [1280, 390].all(width => {
    tab.resize(width, 800)
    tab.texts(css(".scoreboard strong")) == expected
      and not tab.overflows_horizontally(css(".scoreboard :is(strong, strong *)"))
  })
}

test "two Alexandra Smiths are listed whole, in a race, its final places and a break"
    with test_tabs {
  set_time_limit(2m)
  play(() => {
    (host, namesake) =
      (joined_as("Alexandra Smith", "first"), joined_as("Alexandra Smith", "second"))
    trio = Trio(host, joined("Bo"), namesake).started(heats: each(none, some(2)))
    trio.cy.make(:tip(0, 1))
    during = watching(trio.bo)
    expect lists_whole(during, ["Bo (you)", "Alexandra Smith (2)", "Alexandra Smith"])
    during.close()

    trio.stand_until_the_thaw()
    after = watching(trio.bo)
    expect after.texts(css(".scoreboard .place")) == ["1st", "2nd", "3rd"]
    expect lists_whole(after, ["Bo (you)", "Alexandra Smith", "Alexandra Smith (2)"])
  })
}

fn encloses(outer: BoundingBox, inner: BoundingBox) -> Bool {
  inner.x >= outer.x - 1.0
    and inner.y >= outer.y - 1.0
    and inner.x + inner.width <= outer.x + outer.width + 1.0
    and inner.y + inner.height <= outer.y + outer.height + 1.0
}

// A skater's row and the results reach into their margins, and a cup's last columns may scroll.
const wider_by_design = ".scoreboard ol, .flow :is(section, table), .cup > div"

// This looks at all that holds a number, so it covers any list that's added to the screen.
fn expect_every_number(tab: BrowserTab) {
  for width in [390, 900, 1280] {
    tab.resize(width, 800)
    for number in 2..=6 {
      holders = css("main :not({wider_by_design}, svg, svg *)", showing: "({number})")
      if tab.count(holders) > 0 { expect not tab.overflows_horizontally(holders) }
    }

    if tab.count(css(".arena")) > 0 {
      pond = tab.bounding_box(css(".pond"))
      expect tab.bounding_boxes(css(".name-tag")).all(tag => encloses(pond, tag))
    }
  }
}

test "six namesakes keep their numbers on every screen, however long their name" with test_tabs {
  set_time_limit(5m)
  play(() => {
    name = each(Text("Christopher"), "W".repeat(20), "Mary Ann ".repeat(3).trim(), "W".repeat(100))
    clients = List.filled_by(6, seat => joined_as(name, "skater{seat}"))
    race_id = gathered(clients[5], clients[..5], five_flags)
    clients[5].send(Server.lobby.set_cup(race_id, 6))
    entrants = clients.map(client => Entrant { client, race_id })
    tab = watching(entrants[1])
    expect_every_number(tab)

    clients[5].send(Server.lobby.start(race_id))
    expect shows(tab, "Heat 1 of 6")
    entrants[0].make(:tip(1, 1))
    expect shows(tab, css(".toast")) and not tab.overflows_horizontally(css(".toast"))
    entrants[1].make(:tip(0, 1))
    expect_every_number(tab)
    tab.visit("/")
    expect_every_number(tab)

    stand_through_heat(entrants, 1)
    tab.visit("/races/{race_id}")
    expect_every_number(tab)

    // A name that's cut off after some lines is no wider than its box, so this finds each number.
    for place in [".scoreboard", ".cup"] {
      for number in 2..=6 {
        mark = css("{place} strong *", text: "({number})")
        whole = css("{place} strong", showing: "({number})")
        expect is_in_window(tab, mark, 1)
          and encloses(tab.bounding_box(whole), tab.bounding_box(mark))
      }
    }

    expect is_in_window(tab, css(".cup tbody tr"), 6) and is_in_window(tab, "Ready", 1)

    for entrant in entrants[1..] { entrant.make(:leave) }
    expect shows(tab, "Host a rematch")
    expect_every_number(tab)
    tab.visit("/")
    expect_every_number(tab)
  })
}

test "the list of skaters has all of any name of 20 characters" with test_tabs {
  set_time_limit(2m)
  play(() => {
    own = ["W".repeat(20), "Wwwww Wwwwwwwww Wwww", "W W W W W W W W W WW"].map(name => Text(name))
    clients = List.filled_by(6, seat => joined_as(own[seat % 3], "skater{seat}"))
    race_id = gathered(clients[5], clients[..5])
    clients[5].send(Server.lobby.set_cup(race_id, 2))
    clients[5].send(Server.lobby.start(race_id))
    entrants = clients.map(client => Entrant { client, race_id })
    stand_through_heat(entrants, 1)
    tab = watching(entrants[3])
    expect lists_whole(tab, [
      own[0],
      own[1],
      "{own[2]} (2)",
      "{own[0]} (2) (you)",
      "{own[1]} (2)",
      own[2],
    ])

    // The widest of those takes three lines in a break, and all three are drawn.
    tab.resize(1280, 800)
    line = tab.bounding_boxes(css(".readiness strong"))[0].height
    expect tab.bounding_box(css(".scoreboard strong", showing: "(you)")).height > 2.5 * line
  })
}
