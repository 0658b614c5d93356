// The lobby, as the host and the guests see it.
import test_tabs { css, open_tab }
import server/scenarios { becomes_true, wait }
import ./account { join_by_form, joined }
import ./cast { Trio, code_of, gathered, lobby_of_three, names, race_of_three }
import ./lobby
import ./main { play }
import ./screens { shows, watching }

with scenarios

test "a host invites a newcomer by a link, and they watch the flags being set" with test_tabs {
  play(() => {
    host = joined("Ann").open_tab("/")
    host.type("Race name", "Winter Cup")
    host.click("Set the flags")
    host.click("Copy link")
    code = host.texts(css(".race-code"))[0].replace("-", "")
    expect host.copied() is some(link) and link.ends_with("/join/{code}")

    guest = open_tab("/join/{code}", browser: "phone")
    join_by_form(guest, "Bo")
    expect guest.is_visible("Ann is hosting, with 1 skater on the ice.")
    guest.click("Lace up and join")
    expect guest.texts(css(".lineup strong")) == ["Bo", "Ann"]
    expect not guest.is_visible("Start the race") and guest.count(css(".flag-spot")) == 0

    wait(1s)
    host.click("Duck pond")
    host.click("A day")
    expect becomes_true(2s, () => guest.is_visible("A day"))
    expect guest.count(css(".tile")) == 37 and guest.count(css(".flag")) == 7
  })
}

test "a race's name has 1 to 40 characters, and isn't all spaces" with test_tabs {
  play(() => {
    tab = joined("Ann").open_tab("/")
    tab.type("Race name", each("a".repeat(41), Text("   ")))
    tab.click("Set the flags")
    expect tab.is_visible("Name the race, in up to 40 characters.") and tab.address() == "/"

    tab.type("Race name", "a".repeat(40))
    tab.click("Set the flags")
    expect tab.texts(css("h1")) == ["a".repeat(40)] and tab.is_visible("Start the race")
  })
}

test "the host chooses a single race or a cup, and a guest sees which" with test_tabs {
  play(() => {
    (ann, bo) = (joined("Ann"), joined("Bo"))
    address = "/races/{gathered(ann, [bo])}"
    (host, guest) = (ann.open_tab(address), bo.open_tab(address))
    chosen = css(`[aria-label="Number of heats"] [aria-pressed=true]`)
    expect host.texts(chosen) == ["Single race"] and guest.is_visible("Single race")
    host.click("3 heats")
    expect host.texts(chosen) == ["3"] and host.is_visible("Start the cup")
    expect becomes_true(2s, () => guest.is_visible("Cup of 3 heats"))
    expect not guest.is_visible("4 heats")
    wait(1s)
    host.click("Single race")
    expect becomes_true(2s, () => guest.is_visible("Single race"))
  })
}

test "the host plants and pulls up flags, and is told what the course lacks" with test_tabs {
  play(() => {
    ann = joined("Ann")
    tab = ann.open_tab("/races/{gathered(ann, [])}")
    tab.click("D4")
    expect tab.is_visible("Set at least three flags.")
    tab.press_in("A4", "enter")
    tab.reload()
    expect tab.has_text(css(".flag-count"), "3 flags, with 2 on open ice")
    expect tab.attribute(css(`[aria-label="Flag on A4"]`), "style") is some(style)
      and style.contains("translate(0px, 300px)")
    tab.click("Start the race")
    expect tab.has_text(css("body"), "A race needs at least two skaters.")
  })
}

test "another pond replaces the flags without asking, and there's no 21st" with test_tabs {
  play(() => {
    Trio { ann, bo, .. } = lobby_of_three()
    (host, guest) = (watching(ann), watching(bo))
    host.click("Long lake")
    expect host.count(css("dialog[open]")) == 0
    all_out = "20 flags, with 20 on open ice, where only another skater can stop you."
    expect shows(guest, all_out)

    host.click("A3")
    expect host.has_text(css(".toast"), "All 20 flags are out. Pull one up first.")
    wait(2s)
    expect guest.is_visible(all_out) and guest.count(css(".flag")) == 20
  })
}

test "a guest leaves, another is removed, and the host calls the race off" with test_tabs {
  play(() => {
    (ann, bo, cy) = (joined("Ann"), joined("Bo"), joined("Cy"))
    address = "/races/{gathered(ann, [bo, cy])}"
    (leaver, removed, host) = (bo.open_tab(address), cy.open_tab(address), ann.open_tab(address))
    leaver.click("Leave the race")
    expect leaver.address() == "/"
    wait(2s)
    host.click("Remove Cy")
    host.click("Remove for good")
    expect becomes_true(2s, () => removed.has_text(css("h1"), "You aren't in this race"))
    wait(1s)
    host.click("Call off the race")
    host.click("Call it off")
    expect host.has_text(css(".empty"), "The ice is empty.")
  })
}

test "the host is asked before a person is removed, but not a penguin" with test_tabs {
  play(() => {
    (ann, bo) = (joined("Ann"), joined("Bo"))
    id = gathered(ann, [bo])
    ann.send(Server.lobby.add_penguin(id))
    host = ann.open_tab("/races/{id}")
    host.click("Remove Waddles")
    expect host.texts(css(".lineup strong")) == ["Bo", "Ann"]

    wait(1s)
    host.click("Remove Bo")
    expect host.is_visible("Remove Bo?")
    host.click("Cancel")
    expect names(bo, id) == ["Bo", "Ann"]

    wait(1s)
    host.click("Remove Bo")
    host.click("Remove for good")
    expect host.texts(css(".lineup strong")) == ["Ann"]

    (code, refusal) = (code_of(ann, id), "The host has removed you from this race.")
    guest = bo.open_tab("/join/{code}")
    expect guest.is_visible(refusal) and not guest.is_visible("Lace up and join")
    guest.visit("/")
    guest.type("Race code", code)
    guest.click("Join the race")
    expect guest.is_visible(refusal)
  })
}

test "the guest who was asked about is the one to go, though the seats have moved" with test_tabs {
  play(() => {
    (ann, bo, cy, di) = (joined("Ann"), joined("Bo"), joined("Cy"), joined("Di"))
    id = gathered(ann, [bo, cy, di])
    host = ann.open_tab("/races/{id}")
    (asked, left) = each(("Cy", "Di"), ("Di", "Cy"))
    host.click("Remove {asked}")
    bo.send(Server.lobby.leave(id))
    wait(2s)
    host.click("Remove for good")
    expect names(ann, id) == [left, "Ann"]
  })
}

test "a link to a race that has started says so" with test_tabs {
  play(() => {
    bo = race_of_three().bo
    address = "/join/{code_of(bo.client, bo.race_id)}"
    expect joined("Di").open_tab(address).is_visible("This race has already started.")
    expect bo.client.open_tab(address).is_visible("Back to the race")
  })
}

test "a skater's tag has their name, even if they typed a space before it" with test_tabs {
  play(() => {
    ann = joined(" Ann")
    expect ann.open_tab("/races/{gathered(ann, [])}").texts(css(".name-tag")) == ["Ann"]
  })
}
