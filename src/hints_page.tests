// The hints under "Pay for a brake", and the routes that they draw.
import random
import test_tabs { BrowserTab, css }
import server/scenarios { wait }
import ../share/game { Game, Move, Turn }
import ../share/pond { Direction, Square, at }
import ./cast { Entrant, five_flags }
import ./main { play }
import ./racing { three_racing }
import ./screens { shows, watching }

with scenarios

// Ann's rivals, in the order that her page lists them.
type Rival = bo | cy

fn Rival.square(self, game: Game) -> Square { game.skaters[Int(self) + 1].square }

fn row(rival: Rival) -> Text { ".rivals li:nth-child({Int(rival) + 1})" }

fn hints(tab: BrowserTab) -> List<Text> { tab.texts(css(".route-choices")) }

fn hints_for(tab: BrowserTab, rival: Rival) -> List<Text> {
  tab.texts(css("{row(rival)} .route-choice"))
}

fn press(tab: BrowserTab, rival: Rival, hint: Str) {
  tab.click(css("{row(rival)} .route-choice", text: hint))
}

// Has a rival once for each of their hints that shows as pressed.
fn pressed(tab: BrowserTab) -> List<Rival> {
  Rival.all.flat_map(
    rival => List.filled(tab.count(css("{row(rival)} [aria-pressed=true]")), rival)
  )
}

// A slide that's drawn on the pond.
data Line { start: Square, end: Square }

fn lines(tab: BrowserTab) -> List<Line> {
  List.filled_by(tab.count(css(".route line")), i => {
    ends = ["x1", "y1", "x2", "y2"].map(name => {
      position = tab.attribute(css(".route line:nth-of-type({i + 1})"), name)?.to_int()
      (position else panic("a line has two ends")) / 100
    })

    Line { start: Square { x: ends[0], y: ends[1] }, end: Square { x: ends[2], y: ends[3] } }
  })
}

fn drawing(tab: BrowserTab) -> Text {
  lines(tab).map(line => "{line.start.name()}-{line.end.name()}").join(" ")
}

// Each move is made by whoever's turn it is.
fn take_turns(entrants: (Entrant, Entrant, Entrant), moves: [Move]) {
  (ann, bo, cy) = entrants
  for move in moves { [ann, bo, cy][ann.game().turn.seat].make(move) }
  wait(1s)
}

// Returns Ann's page, with her on C1, Bo on E7 and Cy on C7.
fn with_cys_hint_pressed(entrants: (Entrant, Entrant, Entrant)) -> BrowserTab {
  take_turns(entrants, [:stand, :stand, :slide(:south_west)])
  tab = watching(entrants.0)
  expect hints(tab) == ["D6 in 2 slides", "D6 in 3 slides, needs two deals"]
  press(tab, :cy, "D6 in 3 slides, needs two deals")
  tab
}

test "a hint says that it needs two deals just when its rival brakes the third slide"
    with test_tabs {
  play(() => {
    entrants = three_racing(five_flags)
    tab = watching(entrants.0)
    expect hints_for(tab, :bo) == ["D6 in 2 slides", "D7 in 2 slides", "F4 in 3 slides"]
    expect hints_for(tab, :cy) == ["F4 in 2 slides", "D7 in 3 slides"]
    take_turns(entrants, [:slide(:east), :stand, :stand])
    expect hints_for(tab, :bo)
      == ["D6 in 3 slides, needs two deals", "D7 in 3 slides, needs two deals"]
    expect hints_for(tab, :cy) == ["F4 in 3 slides, needs two deals"]
  })
}

test "a hint draws its own route, until it or another is pressed" with test_tabs {
  play(() => {
    tab = with_cys_hint_pressed(three_racing())
    expect drawing(tab) == "C1-E1 E1-G3 G3-D6" and pressed(tab) == [:cy]
    press(tab, :bo, "D6 in 2 slides")
    expect drawing(tab) == "C1-A3 A3-D6" and pressed(tab) == [:bo]
    press(tab, :bo, "D6 in 2 slides")
    expect drawing(tab) == "" and pressed(tab).is_empty()
  })
}

test "the drawing follows Ann down to her last slide" with test_tabs {
  play(() => {
    entrants = three_racing()
    tab = with_cys_hint_pressed(entrants)
    take_turns(entrants, [:slide(:east)])
    expect drawing(tab) == "E1-G3 G3-D6" and pressed(tab) == [:cy]
    take_turns(entrants, [:stand, :stand, :slide(:south_east)])
    expect drawing(tab) == "G3-D6"
    take_turns(entrants, [:stand, :stand, :slide(:south_west)])
    expect drawing(tab) == ""
  })
}

test "nothing is drawn once the hint's rival is no brake, though another is" with test_tabs {
  play(() => {
    entrants = three_racing()
    tab = with_cys_hint_pressed(entrants)
    take_turns(entrants, [:slide(:east), :stand, :slide(:north)])
    expect hints(tab)[0] == "D6 in 3 slides, needs two deals"
    expect drawing(tab) == "" and pressed(tab).is_empty()
  })
}

test "two hints that read the same each draw their own rival's route" with test_tabs {
  play(() => {
    entrants = three_racing()
    take_turns(entrants, [:slide(:south_west), :stand, :stand])
    take_turns(entrants, [:slide(:east), :stand, :slide(:south_west)])
    tab = watching(entrants.0)
    press(tab, :bo, "D6 in 2 slides")
    expect drawing(tab) == "F3-A3 A3-D6" and pressed(tab) == [:bo]
    press(tab, :cy, "D6 in 2 slides")
    expect drawing(tab) == "F3-G3 G3-D6" and pressed(tab) == [:cy]
  })
}

test "of two hints that share a route, only one is pressed" with test_tabs {
  play(() => {
    entrants = three_racing()
    take_turns(entrants, [:slide(:east), :slide(:north), :slide(:west)])
    tab = watching(entrants.0)
    for rival in Rival.all {
      // Cy brakes the second slide, and Bo the third.
      press(tab, rival, "D2 in 3 slides{if rival is :bo { ", needs two deals" } else { "" }}")
      expect drawing(tab) == "E1-C1 C1-B2 B2-D2" and pressed(tab) == [rival]
    }
  })
}

test "a hint's own route gives way to a shorter one only when someone moves" with test_tabs {
  play(() => {
    entrants = three_racing()
    take_turns(entrants, [:stand, :stand, :slide(:north_west)])
    take_turns(entrants, [:slide(:south_west), :slide(:north), :slide(:west)])
    tab = watching(entrants.0)

    // Cy is also the first brake of A3-B2 B2-D2, but wouldn't have to stay for that.
    press(tab, :cy, "D2 in 3 slides, needs two deals")
    expect drawing(tab) == "A3-G3 G3-G5 G5-D2"
    take_turns(entrants, [:stand, :stand, :stand])
    expect drawing(tab) == "A3-G3 G3-G5 G5-D2"
    take_turns(entrants, [:slide(:south), :stand, :stand, :slide(:south_east)])
    expect drawing(tab) == "C7-C2 C2-D2" and pressed(tab) == [:cy]
  })
}

fn stand_until(entrants: (Entrant, Entrant, Entrant), turn: Turn) {
  while entrants.0.game().turn != turn { take_turns(entrants, [:stand]) }
}

test "a hint and its drawing go when there's no time left for them" with test_tabs {
  play(() => {
    entrants = three_racing()
    stand_until(entrants, Turn { round: 28, seat: 2 })
    take_turns(entrants, [:slide(:south_west)])
    tab = watching(entrants.0)
    expect hints(tab) == ["D6 in 2 slides", "No route needs them"]
    press(tab, :bo, "D6 in 2 slides")
    expect drawing(tab) == "C1-A3 A3-D6"
    take_turns(entrants, [:stand])
    expect hints(tab) == ["No route needs them", "No route needs them"] and drawing(tab) == ""
  })
}

test "in the last round Ann can still make an offer, but no flag is promised" with test_tabs {
  play(() => {
    entrants = three_racing()
    stand_until(entrants, Turn { round: 30 })
    (ann, bo) = (watching(entrants.0), watching(entrants.1))
    expect hints(ann) == ["No route needs them", "No route needs them"]
    ann.click("Raise your offer")
    ann.click("Offer 3 coins to Bo")
    expect shows(bo, "Ann has no quick route to a flag with you as the brake.")
  })
}

test "a turn that Ann has sold doesn't count toward a route" with test_tabs {
  play(() => {
    entrants = three_racing()
    stand_until(entrants, Turn { round: 28, seat: 2 })
    tab = watching(entrants.0)
    expect hints(tab)[0] == "D6 in 2 slides"
    take_turns(entrants, [:offer(0, 2)])
    tab.click("Take 2 coins")
    expect hints(tab)[0] == "No route needs them"
  })
}

// Slides Ann, whoever's turn it is. Returns whether it was `rival` who stopped her.
fn slide_ann(edit game: Game, direction: Direction, rival: Rival) -> Bool {
  end = game.landing(0, direction)
  game.skaters[0].square = end
  rival.square(game) == Square { x: end.x + direction.dx, y: end.y + direction.dy }
}

fn is_stopped_at(line: Line, brake: Square) -> Bool {
  Line { start, end } = line
  brake.x == end.x + Int(end.x - start.x).clamp(-1, 1)
    and brake.y == end.y + Int(end.y - start.y).clamp(-1, 1)
}

// Whether these are slides that take Ann to `flag`, with `rival` as a brake.
fn is_route(start: Game, drawn: [Line], flag: Square, rival: Rival) -> Bool {
  var game = copy start, is_braked = false
  for line in drawn {
    if line.start != game.skaters[0].square { return false }
    direction = Direction.all.first_where(it => game.landing(0, it) == line.end) else return false
    if slide_ann(edit game, direction, rival) { is_braked = true }
  }

  is_braked and game.skaters[0].square == flag
}

// Tries every way of up to three slides that doesn't go back to a square or on past a win, without
// the app's search.
fn fewest_slides(game: Game, flag: Square, rival: Rival, left: [Square], is_braked: Bool) -> Int? {
  here = game.skaters[0].square
  if left.has(here) { return none }
  if is_braked and here == flag and game.has_flag_for(0, flag) { return left.size }
  on_the_way = (left + [here])[1..].count(stop => game.has_flag_for(0, stop))
  if left.size == 3 or game.skaters[0].flags.size + on_the_way >= 3 { return none }

  Direction.all
    .filter_map(direction => {
      var next = copy game
      is_stopped = slide_ann(edit next, direction, rival)
      fewest_slides(next, flag, rival, left + [here], is_braked or is_stopped)
    })
    .min()
}

test "wherever the skaters go, the drawing keeps to the hint that was pressed" (seed: Int)
    with test_tabs {
  set_time_limit(2m)
  play(() => {
    entrants = three_racing("D2 C3 E3 B4 D4 F4 C5 E5 D6")
    tab = watching(entrants.0)
    var rng = random.new(seed), followed: (Square, Rival)? = none
    for _ in 0..10 {
      before = entrants.0.game()
      mover = before.turn.seat
      ways = Direction.all.filter(it => before.landing(mover, it) != before.skaters[mover].square)
      take_turns(entrants, [:slide(ways[rng.below(ways.size)])])
      game = entrants.0.game()
      if game.is_over() { return }

      if followed is some((flag, rival)) {
        drawn = lines(tab)
        expect drawn.size == (fewest_slides(game, flag, rival, [], false) else 0)
        expect drawn.is_empty() or is_route(game, drawn, flag, rival)
      }

      var on_offer = Rival.all.flat_map(rival => hints_for(tab, rival).map(label => (label, rival)))

      rng.shuffle(edit on_offer)
      for (label, rival) in on_offer {
        press(tab, rival, label)
        (flag, drawn) = (at(label), lines(tab))
        if followed == (flag, rival) {
          expect drawn.is_empty() and pressed(tab).is_empty()
          followed = none
        } else {
          is_third_brake = drawn.get(2) is some(line) and is_stopped_at(line, rival.square(game))
          warning = if is_third_brake { ", needs two deals" } else { "" }
          expect label == "{flag.name()} in {drawn.size} slides{warning}"
            and is_route(game, drawn, flag, rival)
          expect pressed(tab) == [rival]
            and tab.texts(css(".rivals [aria-pressed=true]")) == [label]
          followed = (flag, rival)
        }
      }
    }
  })
}
