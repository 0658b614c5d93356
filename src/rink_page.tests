// Sliding, as the players see it.
import test_tabs { BrowserTab, css, role }
import server/scenarios { becomes_true, move_clock, wait }
import ../share/game { Move, Turn }
import ./account { joined }
import ./cast { Entrant, Trio, cys_seat, gathered, race_of_three, three_flags }
import ./lobby
import ./main { play }
import ./races
import ./racing
import ./screens { draws, shows, watching }

with scenarios

test "each slide is previewed, and ends where its preview did" with test_tabs {
  play(() => {
    Trio { bo, cy, .. } = race_of_three(flags: three_flags)
    (tab, rival) = (watching(bo), watching(cy))
    expect tab.count(css(".landing")) == 4
    for square in ["E1", "A3", "C7", "G5"] { expect tab.count(css("[data-square={square}]")) == 1 }
    expect tab.is_disabled("Aim north") and tab.is_disabled("Slide")

    tab.click("Aim south-east")
    expect tab.is_visible("The bank stops you on G5.")
    ends = ["x1", "y1", "x2", "y2"].map(name => tab.attribute(css(".aimed .track"), name) else "")
    expect ends == ["200", "0", "600", "400"]
    expect draws(rival, "Bo on C1")

    // This passes over the flag on D2.
    tab.click("Slide to G5")
    expect draws(rival, "Bo on G5") and draws(rival, "Bo has 0 of 3 flags")
    expect rival.title() == "Your turn · Winter Cup" and tab.is_visible("Cy's turn")
  })
}

test "a slide that ends on a flag says so, and everyone sees it collected" with test_tabs {
  play(() => {
    Trio { ann, bo, cy } = race_of_three(flags: three_flags)
    bo.make(:slide(:south_west))
    (tab, rival) = (watching(bo), watching(ann))
    tab.press("c")
    expect tab.is_visible("Cy stops you on D6, and you collect its flag!")
    expect tab.attribute(css(".preview.scores rect"), "data-square") == "D6"
    expect tab.name_of(css(".arrows .scores")) == "Aim south-east"
    expect tab.is_disabled("Slide to D6") and tab.is_disabled("Stand still")

    for entrant in [cy, ann] { entrant.make(:stand) }
    expect shows(tab, "Round 2 of 30")
    tab.press("c")
    expect draws(rival, "Flag on D6, collected by Bo") and draws(rival, "Bo has 1 of 3 flags")
    expect rival.count(css(".tally .won")) == 1
    expect (tab.count(css(".flag.spent")), rival.count(css(".flag.spent"))) == (1, 0)
  })
}

test "holding a key down only aims" with test_tabs {
  play(() => {
    tab = watching(race_of_three().bo)
    tab.key_down("d")
    tab.key_repeat("d")
    expect draws(tab, "Bo on C1") and tab.is_enabled("Slide to E1")
  })
}

test "the keys work after any dialog, however it's closed" with test_tabs {
  play(() => {
    tab = watching(race_of_three().bo)
    (opener, closer) = each(("How to play", "Got it"), ("Leave the race", "Cancel"))
    tab.click(opener)
    if each(true, false) { tab.click(closer) } else { tab.press("escape") }
    tab.press("d")
    expect tab.is_visible("The bank stops you on E1.")
  })
}

test "a slide is made once, whatever the network does" with test_tabs {
  play(() => {
    bo = race_of_three().bo
    tab = watching(bo)
    tab.click(css("[data-square=E1]"))
    tab.set_network(each(:lost_request(1), :lost_reply(1), :repeat(5s)))
    tab.click("Slide to E1")
    wait(20s)
    expect draws(tab, "Bo on E1") and bo.game().turn == Turn { seat: cys_seat }
    expect not tab.has_text(css("body"), "It isn't your turn.")
  })
}

test "the clock counts down, and someone who leaves becomes a snowman" with test_tabs {
  play(() => {
    tab = watching(race_of_three().bo)
    wait(30.5s)
    expect tab.texts(css("[role=timer]")) == ["1:30"]
    tab.click("Leave the race")
    tab.click("Leave for good")
    expect draws(tab, "Bo on C1, a snowman") and not tab.is_visible("Stand still")
  })
}

// A scene has only one clock. So this moves it just after the server has told the page the time,
// which leaves the page as it would be if its own clock had been that far out, and was put right.
fn with_corrected_clock(entrant: Entrant, error: Duration, reply_delay: Duration) -> BrowserTab {
  tab = entrant.client.open_tab("/")
  tab.set_network(:late_reply(reply_delay), only: "racing/time")
  tab.click(css(".race-card"))
  move_clock(error)
  tab
}

test "the countdown recovers when the device's clock is corrected" with test_tabs {
  play(() => {
    tab = with_corrected_clock(race_of_three().bo, 1m, 2s)
    wait(29.5s)
    expect tab.texts(css("[role=timer]")) == ["0:31"]
  })
}

type SecondsOut = Int where -3000 <= it <= 90
type SecondsLate = Int where 1 <= it <= 8

test "however it was misled, the countdown is soon right to the second" (
  error: SecondsOut,
  delay: SecondsLate,
) with test_tabs {
  set_time_limit(2m)
  play(() => {
    bo = race_of_three().bo
    tab = with_corrected_clock(bo, 1s * error, 1s * delay)
    wait(20s)
    left =
      bo.client.send(Server.races.one(bo.race_id)).turn_ends - bo.client.send(Server.racing.time())
    parts = tab.texts(css("[role=timer]"))[0].split(':').list().filter_map(part => part.to_int())
    shown = 1m * parts[0] + 1s * parts[1]

    // It's rounded up, and redrawn once a second.
    expect left <= shown < left + 2s
  })
}

test "a hidden tab's title says when it's your turn" with test_tabs {
  play(() => {
    Trio { bo, cy, .. } = race_of_three()
    tab = watching(cy)
    tab.hide()
    wait(1m)
    bo.make(:stand)
    expect becomes_true(6s, () => tab.title() == "Your turn · Winter Cup")
  })
}

test "from the lobby to the result, a hidden tab has the same title as one that shows"
    with test_tabs {
  play(() => {
    (ann, bo) = (joined("Ann"), joined("Bo"))
    race_id = gathered(ann, [bo])
    (guest, host) = (Entrant { client: bo, race_id }, Entrant { client: ann, race_id })
    (hidden, showing) = (watching(host), ann.open_tab("/races/{race_id}", browser: "phone"))
    hidden.hide()
    ann.send(Server.lobby.start(race_id))
    moves: [Move] = [:offer(1, 2), :slide(:east), :leave]
    for move in moves[..each(0..=moves.size)] {
      wait(6s)
      guest.make(move)
    }

    wait(6s)
    expect hidden.title() == showing.title()
  })
}

test "each skater is drawn on their own square, in their own color" with test_tabs {
  play(() => {
    tab = watching(race_of_three().bo)
    for color, position in ["600px, 200px", "200px, 0px", "400px, 600px"] {
      expect tab.attribute(css(".skater.color-{color}"), "style") is some(style)
        and style.contains(position)
    }
  })
}
