import test_tabs { css }
import server/scenarios { becomes_true, kill, move_clock, start }
import ./account { joined, signed_in }
import ./lobby { gathered }
import ./main { play }
import ./racing { three_racing }
import ./rink_page { watching }

with scenarios

test "players chat, and typing doesn't steer a skater" with test_tabs {
  play(() => {
    (ann, bo, _) = three_racing()
    (tab, rival) = (watching(ann), watching(bo))
    tab.press_in("Message", "d")
    expect tab.is_disabled("Slide")
    tab.type("Message", " ")
    tab.click("Send")
    expect tab.is_visible("Say something, in up to 300 characters.")

    tab.type("Message", "Stay there!")
    tab.click("Send")
    bo.client.send(Server.chat.say(bo.race_id, "Pay me."))
    expect becomes_true(
      2s,
      () => rival.texts(css(".lines p")) == ["Ann: Stay there!", "Bo: Pay me."],
    )
    expect tab.value("Message") == ""
  })
}

test "someone who has left a lobby can't read or add to its chat, and nor can an admin" {
  play(() => {
    ann = joined("Ann")
    id = gathered(joined("Bo"), [ann])
    ann.send(Server.lobby.leave(id))
    for outsider in [ann, signed_in("admin")] {
      expect outsider.send(Server.chat.lines(id)) fails e and e.kind is :not_found
      expect outsider.send(Server.chat.say(id, "Hi")) fails e and e.kind is :not_found
    }
  })
}

test "each race keeps its own latest 100 messages" {
  play(() => {
    bo = joined("Bo")
    (quiet, busy) = (gathered(bo, []), gathered(bo, []))
    bo.send(Server.chat.say(quiet, "Hello?"))
    for number in 1..=102 { bo.send(Server.chat.say(busy, "{number}")) }
    kept = bo.send(Server.chat.lines(busy))
    expect kept.size == 100 and kept[0].text == "3" and kept[99].text == "102"
    bo.send(Server.lobby.cancel(busy))
    expect bo.send(Server.chat.lines(quiet)).size == 1
  })
}

test "messages keep their order when the server restarts with its clock set back" {
  play(() => {
    bo = joined("Bo")
    id = gathered(bo, [])
    bo.send(Server.chat.say(id, "First"))
    kill()
    move_clock(-10m)
    start([])
    bo.send(Server.chat.say(id, "Second"))
    expect bo.send(Server.chat.lines(id)).map(line => line.text) == ["First", "Second"]
  })
}
