// The hints under "Pay for a brake", and the routes that they draw.
import test_tabs { BrowserTab, css }
import server/scenarios { wait }
import ../share/game { Move }
import ../share/pond { Square }
import ./main { play }
import ./racing { Entrant, three_racing }
import ./rink_page { watching }

with scenarios

// Ann's rivals, in the order that her page lists them.
type Rival = bo | cy

fn row(rival: Rival) -> Text { ".rivals li:nth-child({Int(rival) + 1})" }

fn hints(tab: BrowserTab) -> List<Text> { tab.texts(css(".route-choices")) }

fn press(tab: BrowserTab, rival: Rival, hint: Str) {
  tab.click(css("{row(rival)} .route-choice", text: hint))
}

// Has a rival once for each of their hints that shows as pressed.
fn pressed(tab: BrowserTab) -> List<Rival> {
  Rival.all.flat_map(
    rival => List.filled(tab.count(css("{row(rival)} [aria-pressed=true]")), rival)
  )
}

// The slides that are drawn on the pond, as in "C1-A3 A3-D6".
fn drawing(tab: BrowserTab) -> Text {
  slides = List.filled_by(tab.count(css(".route line")), i => {
    ends = ["x1", "y1", "x2", "y2"].map(name => {
      position = tab.attribute(css(".route line:nth-of-type({i + 1})"), name)?.to_int()
      (position else panic("a line has two ends")) / 100
    })

    "{Square { x: ends[0], y: ends[1] }.name()}-{Square { x: ends[2], y: ends[3] }.name()}"
  })

  slides.join(" ")
}

// Each move is made by whoever's turn it is.
fn take_turns(entrants: (Entrant, Entrant, Entrant), moves: [Move]) {
  (ann, bo, cy) = entrants
  for move in moves { [ann, bo, cy][ann.game().turn.seat].make(move) }
  wait(1s)
}

// Returns Ann's page, with her on C1, Bo on E7 and Cy on C7.
fn with_cys_hint_pressed(entrants: (Entrant, Entrant, Entrant)) -> BrowserTab {
  take_turns(entrants, [:stand, :stand, :slide(:south_west)])
  tab = watching(entrants.0)
  expect hints(tab) == ["D6 in 2 slides", "D6 in 3 slides"]
  press(tab, :cy, "D6 in 3 slides")
  tab
}

test "a hint draws its own route, until it or another is pressed" with test_tabs {
  play(() => {
    tab = with_cys_hint_pressed(three_racing())
    expect drawing(tab) == "C1-E1 E1-G3 G3-D6" and pressed(tab) == [:cy]
    press(tab, :bo, "D6 in 2 slides")
    expect drawing(tab) == "C1-A3 A3-D6" and pressed(tab) == [:bo]
    press(tab, :bo, "D6 in 2 slides")
    expect drawing(tab) == "" and pressed(tab).is_empty()
  })
}

test "the drawing follows Ann down to her last slide" with test_tabs {
  play(() => {
    entrants = three_racing()
    tab = with_cys_hint_pressed(entrants)
    take_turns(entrants, [:slide(:east)])
    expect drawing(tab) == "E1-G3 G3-D6" and pressed(tab) == [:cy]
    take_turns(entrants, [:stand, :stand, :slide(:south_east)])
    expect drawing(tab) == "G3-D6"
    take_turns(entrants, [:stand, :stand, :slide(:south_west)])
    expect drawing(tab) == ""
  })
}

test "nothing is drawn once the hint's rival is no brake, though another is" with test_tabs {
  play(() => {
    entrants = three_racing()
    tab = with_cys_hint_pressed(entrants)
    take_turns(entrants, [:slide(:east), :stand, :slide(:north)])
    expect hints(tab)[0] == "D6 in 3 slides"
    expect drawing(tab) == "" and pressed(tab).is_empty()
  })
}

test "two hints that read the same each draw their own rival's route" with test_tabs {
  play(() => {
    entrants = three_racing()
    take_turns(entrants, [:slide(:south_west), :stand, :stand])
    take_turns(entrants, [:slide(:east), :stand, :slide(:south_west)])
    tab = watching(entrants.0)
    press(tab, :bo, "D6 in 2 slides")
    expect drawing(tab) == "F3-A3 A3-D6" and pressed(tab) == [:bo]
    press(tab, :cy, "D6 in 2 slides")
    expect drawing(tab) == "F3-G3 G3-D6" and pressed(tab) == [:cy]
  })
}
