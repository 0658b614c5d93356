// The hints under "Pay for a brake", and the routes that they draw.
import random
import test_tabs { BrowserTab, css }
import server/scenarios { wait }
import ../share/game { Game, Move, Turn }
import ../share/pond { Direction, Square, at }
import ./cast { Trio, anns_seat, bos_seat, race_of_three, three_flags }
import ./main { play }
import ./screens { shows, watching }

with scenarios

// Bo's rivals, in the order that his page lists them.
type Rival = cy | ann

fn Rival.square(self, game: Game) -> Square { game.skaters[Int(self) + 1].square }

fn row(rival: Rival) -> Text { ".rivals li:nth-child({Int(rival) + 1})" }

fn hints(tab: BrowserTab) -> List<Text> { tab.texts(css(".route-choices")) }

fn hints_for(tab: BrowserTab, rival: Rival) -> List<Text> {
  tab.texts(css("{row(rival)} .route-choice"))
}

fn press(tab: BrowserTab, rival: Rival, hint: Str) {
  tab.click(css("{row(rival)} .route-choice", text: hint))
}

// Has a rival once for each of their hints that shows as pressed.
fn pressed(tab: BrowserTab) -> List<Rival> {
  Rival.all.flat_map(
    rival => List.filled(tab.count(css("{row(rival)} [aria-pressed=true]")), rival)
  )
}

// A slide that's drawn on the pond.
data Line { start: Square, end: Square }

fn lines(tab: BrowserTab) -> List<Line> {
  List.filled_by(tab.count(css(".route line")), i => {
    ends = ["x1", "y1", "x2", "y2"].map(name => {
      position = tab.attribute(css(".route line:nth-of-type({i + 1})"), name)?.to_int()
      (position else panic("a line has two ends")) / 100
    })

    Line { start: Square { x: ends[0], y: ends[1] }, end: Square { x: ends[2], y: ends[3] } }
  })
}

fn drawing(tab: BrowserTab) -> Text {
  lines(tab).map(line => "{line.start.name()}-{line.end.name()}").join(" ")
}

// Each move is made by whoever's turn it is.
fn take_turns(trio: Trio, moves: [Move]) {
  for move in moves { trio.by_seat()[trio.bo.game().turn.seat].make(move) }
  wait(1s)
}

// Returns Bo's page, with him on C1, Cy on E7 and Ann on C7.
fn with_anns_hint_pressed(trio: Trio) -> BrowserTab {
  take_turns(trio, [:stand, :stand, :slide(:south_west)])
  tab = watching(trio.bo)
  expect hints(tab) == ["D6 in 2 slides", "D6 in 3 slides, needs two deals"]
  press(tab, :ann, "D6 in 3 slides, needs two deals")
  tab
}

test "a hint says that it needs two deals just when its rival brakes the third slide"
    with test_tabs {
  play(() => {
    trio = race_of_three()
    tab = watching(trio.bo)
    expect hints_for(tab, :cy) == ["D6 in 2 slides", "D7 in 2 slides", "F4 in 3 slides"]
    expect hints_for(tab, :ann) == ["F4 in 2 slides", "D7 in 3 slides"]
    take_turns(trio, [:slide(:east), :stand, :stand])
    expect hints_for(tab, :cy)
      == ["D6 in 3 slides, needs two deals", "D7 in 3 slides, needs two deals"]
    expect hints_for(tab, :ann) == ["F4 in 3 slides, needs two deals"]
  })
}

test "a hint draws its own route, until it or another is pressed" with test_tabs {
  play(() => {
    tab = with_anns_hint_pressed(race_of_three(flags: three_flags))
    expect drawing(tab) == "C1-E1 E1-G3 G3-D6" and pressed(tab) == [:ann]
    press(tab, :cy, "D6 in 2 slides")
    expect drawing(tab) == "C1-A3 A3-D6" and pressed(tab) == [:cy]
    press(tab, :cy, "D6 in 2 slides")
    expect drawing(tab) == "" and pressed(tab).is_empty()
  })
}

test "the drawing follows Bo down to his last slide" with test_tabs {
  play(() => {
    trio = race_of_three(flags: three_flags)
    tab = with_anns_hint_pressed(trio)
    take_turns(trio, [:slide(:east)])
    expect drawing(tab) == "E1-G3 G3-D6" and pressed(tab) == [:ann]
    take_turns(trio, [:stand, :stand, :slide(:south_east)])
    expect drawing(tab) == "G3-D6"
    take_turns(trio, [:stand, :stand, :slide(:south_west)])
    expect drawing(tab) == ""
  })
}

test "nothing is drawn once the hint's rival is no brake, though another is" with test_tabs {
  play(() => {
    trio = race_of_three(flags: three_flags)
    tab = with_anns_hint_pressed(trio)
    take_turns(trio, [:slide(:east), :stand, :slide(:north)])
    expect hints(tab)[0] == "D6 in 3 slides, needs two deals"
    expect drawing(tab) == "" and pressed(tab).is_empty()
  })
}

test "two hints that read the same each draw their own rival's route" with test_tabs {
  play(() => {
    trio = race_of_three(flags: three_flags)
    take_turns(trio, [:slide(:south_west), :stand, :stand])
    take_turns(trio, [:slide(:east), :stand, :slide(:south_west)])
    tab = watching(trio.bo)
    press(tab, :cy, "D6 in 2 slides")
    expect drawing(tab) == "F3-A3 A3-D6" and pressed(tab) == [:cy]
    press(tab, :ann, "D6 in 2 slides")
    expect drawing(tab) == "F3-G3 G3-D6" and pressed(tab) == [:ann]
  })
}

test "of two hints that share a route, only one is pressed" with test_tabs {
  play(() => {
    trio = race_of_three(flags: three_flags)
    take_turns(trio, [:slide(:east), :slide(:north), :slide(:west)])
    tab = watching(trio.bo)
    for rival in Rival.all {
      // Ann brakes the second slide, and Cy the third.
      press(tab, rival, "D2 in 3 slides{if rival is :cy { ", needs two deals" } else { "" }}")
      expect drawing(tab) == "E1-C1 C1-B2 B2-D2" and pressed(tab) == [rival]
    }
  })
}

test "a hint's own route gives way to a shorter one only when someone moves" with test_tabs {
  play(() => {
    trio = race_of_three(flags: three_flags)
    take_turns(trio, [:stand, :stand, :slide(:north_west)])
    take_turns(trio, [:slide(:south_west), :slide(:north), :slide(:west)])
    tab = watching(trio.bo)

    // Ann is also the first brake of A3-B2 B2-D2, but wouldn't have to stay for that.
    press(tab, :ann, "D2 in 3 slides, needs two deals")
    expect drawing(tab) == "A3-G3 G3-G5 G5-D2"
    take_turns(trio, [:stand, :stand, :stand])
    expect drawing(tab) == "A3-G3 G3-G5 G5-D2"
    take_turns(trio, [:slide(:south), :stand, :stand, :slide(:south_east)])
    expect drawing(tab) == "C7-C2 C2-D2" and pressed(tab) == [:ann]
  })
}

fn stand_until(trio: Trio, turn: Turn) {
  while trio.bo.game().turn != turn { take_turns(trio, [:stand]) }
}

test "a hint and its drawing go when there's no time left for them" with test_tabs {
  play(() => {
    trio = race_of_three(flags: three_flags)
    stand_until(trio, Turn { round: 28, seat: anns_seat })
    take_turns(trio, [:slide(:south_west)])
    tab = watching(trio.bo)
    expect hints(tab) == ["D6 in 2 slides", "No route needs them"]
    press(tab, :cy, "D6 in 2 slides")
    expect drawing(tab) == "C1-A3 A3-D6"
    take_turns(trio, [:stand])
    expect hints(tab) == ["No route needs them", "No route needs them"] and drawing(tab) == ""
  })
}

test "in the last round Bo can still make an offer, but no flag is promised" with test_tabs {
  play(() => {
    trio = race_of_three(flags: three_flags)
    stand_until(trio, Turn { round: 30 })
    (bo, cy) = (watching(trio.bo), watching(trio.cy))
    expect hints(bo) == ["No route needs them", "No route needs them"]
    bo.click("Raise your offer")
    bo.click("Offer 3 coins to Cy")
    expect shows(cy, "Bo has no quick route to a flag with you as the brake.")
  })
}

test "a turn that Bo has sold doesn't count toward a route" with test_tabs {
  play(() => {
    trio = race_of_three(flags: three_flags)
    stand_until(trio, Turn { round: 28, seat: anns_seat })
    tab = watching(trio.bo)
    expect hints(tab)[0] == "D6 in 2 slides"
    take_turns(trio, [:offer(bos_seat, 2)])
    tab.click("Take 2 coins")
    expect hints(tab)[0] == "No route needs them"
  })
}

// Slides Bo, whoever's turn it is. Returns whether it was `rival` who stopped him.
fn slide_bo(edit game: Game, direction: Direction, rival: Rival) -> Bool {
  end = game.landing(bos_seat, direction)
  game.skaters[bos_seat].square = end
  rival.square(game) == Square { x: end.x + direction.dx, y: end.y + direction.dy }
}

fn is_stopped_at(line: Line, brake: Square) -> Bool {
  Line { start, end } = line
  brake.x == end.x + Int(end.x - start.x).clamp(-1, 1)
    and brake.y == end.y + Int(end.y - start.y).clamp(-1, 1)
}

// Whether these are slides that take Bo to `flag`, with `rival` as a brake.
fn is_route(start: Game, drawn: [Line], flag: Square, rival: Rival) -> Bool {
  var game = copy start, is_braked = false
  for line in drawn {
    if line.start != game.skaters[bos_seat].square { return false }
    direction =
      Direction.all.first_where(it => game.landing(bos_seat, it) == line.end) else return false
    if slide_bo(edit game, direction, rival) { is_braked = true }
  }

  is_braked and game.skaters[bos_seat].square == flag
}

// Tries every way of up to three slides that doesn't go back to a square or on past a win, without
// the app's search.
fn fewest_slides(game: Game, flag: Square, rival: Rival, left: [Square], is_braked: Bool) -> Int? {
  here = game.skaters[bos_seat].square
  if left.has(here) { return none }
  if is_braked and here == flag and game.has_flag_for(bos_seat, flag) { return left.size }
  on_the_way = (left + [here])[1..].count(stop => game.has_flag_for(bos_seat, stop))
  if left.size == 3 or game.skaters[bos_seat].flags.size + on_the_way >= 3 { return none }

  Direction.all
    .filter_map(direction => {
      var next = copy game
      is_stopped = slide_bo(edit next, direction, rival)
      fewest_slides(next, flag, rival, left + [here], is_braked or is_stopped)
    })
    .min()
}

test "wherever the skaters go, the drawing keeps to the hint that was pressed" (seed: Int)
    with test_tabs {
  set_time_limit(2m)
  play(() => {
    trio = race_of_three(flags: "D2 C3 E3 B4 D4 F4 C5 E5 D6")
    tab = watching(trio.bo)
    var rng = random.new(seed), followed: (Square, Rival)? = none
    for _ in 0..10 {
      before = trio.bo.game()
      mover = before.turn.seat
      ways = Direction.all.filter(it => before.landing(mover, it) != before.skaters[mover].square)
      take_turns(trio, [:slide(ways[rng.below(ways.size)])])
      game = trio.bo.game()
      if game.is_over() { return }

      if followed is some((flag, rival)) {
        drawn = lines(tab)
        expect drawn.size == (fewest_slides(game, flag, rival, [], false) else 0)
        expect drawn.is_empty() or is_route(game, drawn, flag, rival)
      }

      var on_offer = Rival.all.flat_map(rival => hints_for(tab, rival).map(label => (label, rival)))

      rng.shuffle(edit on_offer)
      for (label, rival) in on_offer {
        press(tab, rival, label)
        (flag, drawn) = (at(label), lines(tab))
        if followed == (flag, rival) {
          expect drawn.is_empty() and pressed(tab).is_empty()
          followed = none
        } else {
          is_third_brake = drawn.get(2) is some(line) and is_stopped_at(line, rival.square(game))
          warning = if is_third_brake { ", needs two deals" } else { "" }
          expect label == "{flag.name()} in {drawn.size} slides{warning}"
            and is_route(game, drawn, flag, rival)
          expect pressed(tab) == [rival]
            and tab.texts(css(".rivals [aria-pressed=true]")) == [label]
          followed = (flag, rival)
        }
      }
    }
  })
}
