import test_tabs { BrowserTab, css }
import server/scenarios { becomes_true, kill, move_clock, start, wait }
import ../share/game { Turn }
import ./account { joined, joined_as, signed_in }
import ./cast {
  Entrant, Trio, bos_seat, code_of, cys_seat, gathered, lobby_of_three, race_of_three,
}
import ./lobby
import ./main { play }
import ./races
import ./screens { draws, shows, watching }

with scenarios

test "players chat, and typing doesn't steer a skater" with test_tabs {
  play(() => {
    Trio { bo, cy, .. } = race_of_three()
    (tab, rival) = (watching(bo), watching(cy))
    tab.press_in("Message", "d")
    expect tab.is_disabled("Slide")
    tab.type("Message", " ")
    tab.click("Send")
    expect tab.is_visible("Say something, in up to 300 characters.")

    tab.type("Message", "Stay there!")
    tab.click("Send")
    cy.client.send(Server.chat.say(cy.race_id, "Pay me."))
    expect becomes_true(
      2s,
      () => rival.texts(css(".lines p")) == ["Bo: Stay there!", "Cy: Pay me."],
    )
    expect tab.value("Message") == ""
  })
}

// Unlike `type`, this doesn't choose a field, so the keys go wherever the focus is.
fn type_on(tab: BrowserTab, words: Str) {
  for key in words.chars {
    tab.press(if key == ' ' { "space" } else { "{key}" })
  }
}

fn has_not_steered(tab: BrowserTab) -> Bool {
  draws(tab, "Bo on C1")
    and tab.is_visible("Your turn")
    and tab.count(css(".arrows [aria-pressed=true]")) == 0
}

test "a line that's begun just after the start goes to the chat, and makes no slide"
    with test_tabs {
  play(() => {
    Trio { ann, bo, .. } = lobby_of_three()
    (host, tab) = (watching(ann), watching(bo))
    tab.type("Message", "Good luck")
    tab.press("enter")
    wait(1s)
    ann.client.send(Server.lobby.start(ann.race_id))
    wait(0.3s)
    type_on(tab, "and good skating")
    tab.press("enter")
    expect has_not_steered(tab) and bo.game().turn == Turn {}
    for reader in [host, tab] {
      expect becomes_true(2s, () => {
        reader.texts(css(".lines p")) == ["Bo: Good luck", "Bo: and good skating"]
      })
    }
  })
}

test "unsent words stay in the chat's box as the race starts, and he types on" with test_tabs {
  play(() => {
    Trio { ann, bo, .. } = lobby_of_three()
    tab = watching(bo)
    tab.resize(each(1280, 390), 800)
    tab.type("Message", "Good luck ")
    ann.client.send(Server.lobby.start(ann.race_id))
    wait(3s)
    type_on(tab, "and good skating")
    expect tab.value("Message") == "Good luck and good skating" and has_not_steered(tab)
  })
}

test "for someone who isn't in the chat's box, the keys steer from the start and no sooner"
    with test_tabs {
  play(() => {
    Trio { ann, bo, .. } = lobby_of_three()
    tab = watching(bo)
    if each(true, false) {
      tab.type("Message", "Good luck ")
      tab.focus("Copy link")
    }

    tab.press("d")
    ann.client.send(Server.lobby.start(ann.race_id))
    expect shows(tab, "Your turn") and has_not_steered(tab)
    type_on(tab, "dd")
    expect draws(tab, "Bo on E1")
  })
}

test "after a click on Send, the keys steer until the chat's box is chosen again" with test_tabs {
  play(() => {
    tab = watching(race_of_three().bo)
    tab.type("Message", "Good luck")
    tab.click("Send")
    tab.press("d")
    expect tab.is_visible("The bank stops you on E1.") and tab.value("Message") == ""
    tab.click("Message")
    tab.press("d")
    expect tab.value("Message") == "d" and draws(tab, "Bo on C1")
  })
}

// What can change Bo's screen as he types, in the order of a cup. His own moves come from
// elsewhere.
type Happening = new_pace | start | offer | deal | tip | heat_won | next_heat | walkover

fn Trio.bring_about(self, happening: Happening) {
  match happening {
    :new_pace => @ann.client.send(Server.lobby.set_pace(@ann.race_id, :daily))
    :start => @ann.client.send(Server.lobby.start(@ann.race_id))
    :offer => @bo.make(:offer(cys_seat, 1))
    :deal => @cy.make(:accept(@cy.first_offer()))
    :tip => @cy.make(:tip(bos_seat, 1))
    :heat_won => @let_bo_win()
    :next_heat => @get_ready()
    :walkover => for rival in [@ann, @cy] { rival.make(:leave) }
  }
}

test "whatever happens in the race, each key goes where the caret was, and none steers"
    with test_tabs {
  set_time_limit(3m)
  play(() => {
    trio = lobby_of_three()
    is_cup = each(false, true)
    if is_cup {
      trio.ann.client.send(Server.lobby.set_cup(trio.ann.race_id, 2))
    }

    tab = watching(trio.bo)
    tab.type("Message", "()")
    tab.press("left")

    pause = each(0.1s, 3s)
    var typed = ""
    for happening in Happening.all[..if is_cup { 8 } else { 6 }] {
      trio.bring_about(happening)
      wait(pause)
      before = trio.bo.game()
      type_on(tab, "ddxxww")
      typed.add("ddxxww")
      expect tab.is_focused("Message") and tab.value("Message") == "({typed})"
      expect tab.count(css(".arrows [aria-pressed=true]")) == 0 and trio.bo.game() == before
    }

    expect shows(tab, "Host a rematch")
  })
}

test "keys that follow a slow line go to the next one, whenever the race starts" with test_tabs {
  set_time_limit(2m)
  play(() => {
    Trio { ann, bo, .. } = lobby_of_three()
    tab = watching(bo)
    tab.type("Message", "Good luck")
    tab.set_network(each(:late_request(2s), :late_reply(2s)), only: "chat/say")
    tab.press("enter")
    ann.client.send(Server.lobby.start(ann.race_id))
    wait(each(0.3s, 3s))
    type_on(tab, "and good skating")
    wait(3s)
    expect tab.value("Message") == "and good skating" and has_not_steered(tab)
    expect tab.texts(css(".lines p")) == ["Bo: Good luck"]
  })
}

test "two Anns chat under the names that the race gives them" with test_tabs {
  play(() => {
    (ann, bo, namesake) = (joined("Ann"), joined("Bo"), joined_as("ann", "second"))
    id = gathered(ann, [bo, namesake])
    ann.send(Server.chat.say(id, "Welcome"))
    namesake.send(Server.chat.say(id, "Thanks"))
    expect bo.open_tab("/races/{id}").texts(css(".lines p")) == ["Ann: Welcome", "ann (2): Thanks"]
  })
}

test "a former guest's line is marked until they come back" with test_tabs {
  play(() => {
    (ann, bo, namesake) = (joined("Ann"), joined("Bo"), joined_as("Ann", "second"))
    id = gathered(ann, [namesake])
    namesake.send(Server.chat.say(id, "I'm the host"))
    namesake.send(Server.lobby.leave(id))
    _ = bo.send(Server.lobby.join(code_of(ann, id)))
    tab = bo.open_tab("/races/{id}")
    expect tab.texts(css(".lines p.former")) == ["Former guest Ann: I'm the host"]
    expect tab.count(css(".lines strong")) == 0

    _ = namesake.send(Server.lobby.join(code_of(ann, id)))
    expect becomes_true(2s, () => tab.texts(css(".lines p")) == ["Ann (2): I'm the host"])
    expect tab.count(css(".lines :is(.former, .badge)")) == 0
  })
}

test "a removed guest's line has the mark, but not a snowman's or a mimic's" with test_tabs {
  play(() => {
    (ann, bo, mimic) = (joined("Ann"), joined("Bo"), joined_as("Former guest Bo", "mimic"))
    id = gathered(ann, [bo, mimic])
    bo.send(Server.chat.say(id, "First"))
    mimic.send(Server.chat.say(id, "Second"))
    ann.send(Server.lobby.remove_player(id, ann.send(Server.races.one(id)).racers[0].player))
    ann.send(Server.lobby.start(id))
    Entrant { client: mimic, race_id: id }.make(:leave)
    tab = ann.open_tab("/races/{id}")
    expect tab.texts(css(".lines p.former")) == ["Former guest Bo: First"]
    expect tab.texts(css(".lines .badge")) == ["Former guest"]
    expect tab.texts(css(".lines p:not(.former)")) == ["Former guest Bo: Second"]
  })
}

test "someone who has left a lobby can't read or add to its chat, and nor can an admin" {
  play(() => {
    bo = joined("Bo")
    id = gathered(joined("Ann"), [bo])
    bo.send(Server.lobby.leave(id))
    for outsider in [bo, signed_in("admin")] {
      expect outsider.send(Server.chat.lines(id)) fails e and e.kind is :not_found
      expect outsider.send(Server.chat.say(id, "Hi")) fails e and e.kind is :not_found
    }
  })
}

test "each race keeps its own latest 100 messages" {
  play(() => {
    ann = joined("Ann")
    (quiet, busy) = (gathered(ann, []), gathered(ann, []))
    ann.send(Server.chat.say(quiet, "Hello?"))
    for number in 1..=102 { ann.send(Server.chat.say(busy, "{number}")) }
    kept = ann.send(Server.chat.lines(busy))
    expect kept.size == 100 and kept[0].text == "3" and kept[99].text == "102"
    ann.send(Server.lobby.cancel(busy))
    expect ann.send(Server.chat.lines(quiet)).size == 1
  })
}

test "messages keep their order when the server restarts with its clock set back" {
  play(() => {
    ann = joined("Ann")
    id = gathered(ann, [])
    ann.send(Server.chat.say(id, "First"))
    kill()
    move_clock(-10m)
    start([])
    ann.send(Server.chat.say(id, "Second"))
    expect ann.send(Server.chat.lines(id)).map(line => line.text) == ["First", "Second"]
  })
}
