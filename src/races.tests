import random
import test_tabs { css, open_tab }
import server/scenarios { TestClient, becomes_true, wait }
import ./account { join_by_form, joined }
import ./cast { Entrant, Trio, gathered, race_of_three, with_a_penguin }
import ./lobby
import ./main { play }

with scenarios

test "a newcomer has no races, and is told if a code is wrong" with test_tabs {
  play(() => {
    _ = race_of_three()
    tab = open_tab("/")
    join_by_form(tab, "Di")
    expect tab.has_text(css(".empty"), "The ice is empty.")
    tab.type("Race code", "ABCD-2345")
    tab.click("Join the race")
    expect tab.is_visible("No race has that code. Check it with your host.")
  })
}

test "the home screen follows whose turn it is in each race" with test_tabs {
  play(() => {
    Trio { bo, cy, .. } = race_of_three()
    _ = gathered(cy.client, [])
    tab = cy.client.open_tab("/")
    expect tab.texts(css(".race-card small")) == ["Cy", "Bo, Cy and Ann"]
    expect tab.texts(css(".race-card .badge")) == ["Waiting to start", "Bo's turn"]
    bo.make(:stand)
    expect becomes_true(1s, () => tab.is_visible("Your turn"))
  })
}

// Starts a race against a penguin, which leaving it ends.
fn against_a_penguin(host: TestClient) -> Entrant {
  race_id = with_a_penguin(host)
  host.send(Server.lobby.start(race_id))
  Entrant { client: host, race_id }
}

test "a long race heads the results when it ends, though 20 later ones ended first" {
  play(() => {
    ann = joined("Ann")
    long = against_a_penguin(ann)
    for _ in 0..20 { against_a_penguin(ann).make(:leave) }
    long.make(:leave)
    results = ann.send(Server.races.finished())
    expect results.size == 20 and results[0].id == long.race_id
  })
}

test "in whatever order races end, the results have the latest first" (seed: Int) {
  play(() => {
    ann = joined("Ann")
    var rng = random.new(seed), entries = List.filled_by(4, _ => against_a_penguin(ann))
    rng.shuffle(edit entries)
    for entry in entries { entry.make(:leave) }
    expect ann.send(Server.races.finished()).map(race => race.id)
      == entries.reversed().map(entry => entry.race_id)
  })
}

test "a visitor sees a deal acted out, and can read the rules" with test_tabs {
  play(() => {
    tab = open_tab("/")
    wait(4s)
    expect tab.count(css(".ice-block")) == 1 and tab.count(css(".holder")) == 0
    wait(7s)
    expect tab.has_text(css("figcaption"), "She stops on the flag.")
      and tab.count(css(".holder")) == 1
    tab.click("How to play")
    expect tab.has_text(css("dialog"), "You start with 10 coins.")
    expect tab.has_text(css("dialog"), "Or play a cup. That's 2 to 6 heats")
    expect tab.has_text(css("dialog"), "Tips bind nobody")
    tab.click("Got it")
    expect tab.is_focused("How to play")
  })
}
