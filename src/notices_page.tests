// The notices that a skater gets, whenever they look at the race.
import test_tabs
import server/scenarios { wait }
import ./cast { Trio, anns_seat, bos_seat, cys_seat, lobby_of_three, pay }
import ./lobby
import ./main { play }
import ./screens { notices, watching }

with scenarios

// The rivals' tips to each other are no news for Bo, but 60 of them empty the play-by-play.
type Step = tip | refusal | deal | rivals_tip | pause
type Steps = List<Step> where it.size <= 6

// Returns the notice that Bo is owed for it, if any.
fn Trio.take_step(self, step: Step) -> Text? {
  match step {
    :tip => {
      @cy.make(:tip(bos_seat, 1))
      "Cy tipped Bo 1 coin."
    }
    :refusal => {
      @bo.make(:offer(anns_seat, 2))
      @ann.make(:call_off(@ann.first_offer()))
      "Ann declined a deal for 2 coins."
    }
    :deal if not @cy.game().skaters[cys_seat].is_frozen => {
      pay(@bo, @cy, 3)
      "Deal! Bo paid Cy 3 coins to stand still."
    }
    :rivals_tip => {
      wait(6s)
      for _ in 0..30 {
        @ann.make(:tip(cys_seat, 1))
        @cy.make(:tip(anns_seat, 1))
      }

      none
    }
    :deal | :pause => {
      wait(12s)
      none
    }
  }
}

fn expect_latest_three(steps: [Step], is_hidden_in_lobby: Bool) {
  trio = lobby_of_three()
  tab = watching(trio.bo)
  if is_hidden_in_lobby { tab.hide() }
  trio.ann.client.send(Server.lobby.start(trio.ann.race_id))
  if not is_hidden_in_lobby {
    wait(1s)
    tab.hide()
  }

  var owed = List<Text>()
  for step in steps {
    if trio.take_step(step) is some(notice) { owed.push(notice) }
  }

  wait(11s)
  tab.show()
  wait(4s)
  expect notices(tab) == owed[max(0, owed.size - 3)..]
  wait(2s)
  tab.hide()
  tab.show()
  wait(1s)
  expect notices(tab).is_empty()
}

test "whatever happens while a tab is hidden, its latest three notices then appear once" (
  steps: Steps,
  is_hidden_in_lobby: Bool,
) with test_tabs {
  set_time_limit(2m)
  play(() => expect_latest_three(steps, is_hidden_in_lobby))
}

test "a notice waits if it comes with the start, or has left the play-by-play" with test_tabs {
  set_time_limit(2m)
  steps: List<Step> = each([:tip], [:deal, :rivals_tip], [:tip, :refusal, :pause, :deal, :tip])
  play(() => expect_latest_three(steps, is_hidden_in_lobby: true))
}
