import test_tabs { css, open_tab }
import server/scenarios { TestClient, wait }
import ../share/course { Course }
import ../share/game { Turn, game_with }
import ../share/lookahead { scramble, slides_to_win }
import ../share/pace { Pace }
import ../share/pond { Direction, Pond, at, squares }
import ./account { join_by_form, joined }
import ./cast { Entrant, code_of, gathered }
import ./events { record }
import ./lobby
import ./main { play }
import ./races
import ./screens { draws, story, watching }
import ./timekeeper

fn offer_of(price: Int) -> Offer { Offer { payer: 0, paid: 1, price, round: 1 } }

test "a penguin takes a fair price, and haggles over a low one" {
  game = game_with("C1 E7", "D6")
  expect answer(game, offer_of(2)) == :accept(offer_of(2))
  expect answer(game, offer_of(1)) == :counter(offer_of(1), 2)
  expect answer(game, Offer { ..offer_of(4), is_counter: true }) is :accept(_)
  expect answer(game, Offer { ..offer_of(5), is_counter: true }) is :call_off(_)
}

test "a penguin won't sell the race, or a flag that it's about to take" {
  var game = game_with("C1 E7", "D6 C4 D4")
  game.skaters[0].flags = squares("C4 D4")
  expect answer(game, offer_of(10)) is :call_off(_)
  expect answer(game_with("C1 G5", "D2"), offer_of(10)) is :call_off(_)
}

test "a penguin won't sell the race to someone who would take two flags on the way" {
  var game = game_with("A4 E4 D1", "D4 D2 C5")
  game.skaters[0].flags = squares("C5")
  expect answer(game, Offer { ..offer_of(10), paid: 2 }) is :call_off(_)
}

test "wherever the skaters stand, no price buys a penguin's help to win in two slides" (seed: Int) {
  game = scramble(seed)
  for paid in 1..6 {
    if slides_to_win(game, paid) is 1 | 2 {
      expect answer(game, Offer { ..offer_of(10), paid }) is :call_off(_)
    }
  }
}

// The first seat has yet to answer the price that `paid` has asked. The rest are penguins.
fn with_price_asked(game: Game, payer: Player, paid: Seat) -> (Race, Offer) {
  offer = Offer { ..offer_of(2), paid, is_counter: true }
  race = Race {
    ..Race("Cup", "CODE", "host", game.course),
    players: [payer] + names[1..].map(name => Player.penguin(name)),
    stage: :started(Game { ..game, offers: [offer] }),
  }

  (race, offer)
}

test "wherever the skaters have got to, a penguin's price is taken just if it buys no win in two" (
  seed: Int,
) {
  set_time_limit(2m)
  game = scramble(seed)
  for paid in 1..6 {
    is_for_sale = slides_to_win(game, paid) is not 1 | 2
    var (race, offer) = with_price_asked(game, :person("bo"), paid)
    _ = race.play(0, :accept(offer), Moment.epoch()) catch _ {}
    expect race.game()?.skaters[paid].is_frozen == is_for_sale

    // A penguin that's refused a move would stall its race.
    (penguins, _) = with_price_asked(game, :penguin("Waddles"), paid)
    expect penguins.game() is some(asked)
      and choose_move(penguins, asked, 0)
        == if is_for_sale { :accept(offer) } else { :call_off(offer) }
  }
}

test "a penguin only pays for a route that it has time to skate" {
  var game = game_with("C1 E7 G3", "D2 D4 D6")
  race = Race("Cup", "CODE", "host", game.course)
  game.turn = Turn { round: 29 }
  expect choose_move(race, game, 0) == :offer(1, 2)
  game.turn = Turn { round: 30 }
  expect choose_move(race, game, 0) is :slide(_)
}

test "a penguin doesn't turn coins down for fear of a win that there's no time for" {
  var game = game_with("C1 E7", "D6 C4 D4")
  game.skaters[0].flags = squares("C4 D4")
  game.turn = Turn { round: 30 }
  expect answer(game, Offer { ..offer_of(10), round: 30 }) is :accept(_)
}

test "a penguin's offer in one heat doesn't stop it from making one in that round of the next" {
  game = game_with("C1 E7 G3", "D2 D4 D6")
  var race = Race("Cup", "CODE", "host", game.course)
  record(edit race.events, 1, 0, :proposed(offer_of(2)))
  expect choose_move(race, game, 0) is :slide(_)
  record(edit race.events, 1, 0, :began_heat(2))
  expect choose_move(race, game, 0) == :offer(1, 2)
}

// Waddles has made Bo an offer, a second into its turn. Three from the last round are still open.
fn waiting_for_bo(pace: Pace) -> Race {
  offers: List<Offer> = [
    Offer { payer: 2, paid: 1, price: 1, round: 1 },
    Offer { payer: 3, paid: 1, price: 1, round: 1 },
    Offer { payer: 3, paid: 2, price: 1, round: 1 },
  ]

  game = Game { ..game_with("C1 E7 G3 A5", "D6"), offers, turn: Turn { round: 2 } }
  var race = Race {
    ..Race("Cup", "CODE", "ann", game.course),
    players: [:penguin("Waddles"), :person("bo"), :person("cy"), :person("ann")],
    stage: :started(game),
    pace,
    turn_ends: Moment.epoch() + pace.turn_time,
  }

  race.play(0, :offer(1, 2), Moment.epoch() + 1s)
  race
}

test "other people's bargaining doesn't keep a penguin waiting" {
  var race = waiting_for_bo(:steady)
  race.play(2, :call_off(Offer { payer: 2, paid: 1, price: 1, round: 1 }), Moment.epoch() + 30s)
  expect timekeeper.next_step_at(race) == Moment.epoch() + 31s
}

test "whatever people do meanwhile, an unanswered penguin slides after a quarter of a turn" (
  pace: Pace,
  seed: Int,
) {
  var race = waiting_for_bo(pace), rng = random.new(seed), now = Moment.epoch() + 1s
  gives_up_at = now + pace.turn_time / 4
  while race.game() is some(game) and game.offers.any(it => it.payer == 0 and not it.is_counter) {
    expect timekeeper.next_step_at(race) == gives_up_at

    offer = game.offers[rng.below(game.offers.size)]
    moves: [Move] = [:counter(offer, 9), :accept(offer), :call_off(offer), :leave, :tip(0, 1)]
    now += pace.turn_time / 1000
    race.play(1 + rng.below(3), moves[rng.below(moves.size)], now) catch _ { continue }
  }
}

test "a tip doesn't put off a penguin's move, or its answer" {
  var race = Race("Cup", "CODE", "ann", game_with("C1", "D2 D4 D6").course)
  race.add_player(newcomer(race))
  race.start(Moment.epoch())
  race.play(1, :tip(0, 1), Moment.epoch() + 1s)
  expect timekeeper.next_step_at(race) == Moment.epoch() + 1.5s

  race.play(0, :stand, Moment.epoch() + 2s)
  race.play(1, :offer(0, 2), Moment.epoch() + 3s)
  race.play(1, :tip(0, 1), Moment.epoch() + 4s)
  expect timekeeper.next_step_at(race) == Moment.epoch() + 4.5s
}

test "however many tips follow its offer, a penguin that's turned down slides" {
  var race = waiting_for_bo(:steady)
  for tip in 0..each(0, 58, 59, 60, 61) {
    race.play(2 + tip % 2, :tip(3 - tip % 2, 1), Moment.epoch() + 2s)
  }

  race.play(1, :call_off(Offer { ..offer_of(2), round: 2 }), Moment.epoch() + 3s)
  expect race.game() is some(game) and choose_move(race, game, 0) is :slide(_)
}

type Crowd = Int where 2 <= it <= 6

test "penguins finish any race, and are never refused a move" (
  pond: Pond,
  seed: Int,
  count: Crowd,
) {
  set_time_limit(2m)
  var race = Race("Cup", "CODE", "host", Course.scattered(pond, seed)), now = Moment.epoch()
  for _ in 1..count { race.add_player(newcomer(race)) }
  race.players[count - 1] = :penguin("Host")
  race.start(now)
  while race.game() is some(game) and not game.is_over() {
    cue = next_cue(race, game)
    now = cue?.at else race.turn_ends
    seat = cue?.seat else game.turn.seat
    expect cue is not none or game.skaters[seat].is_frozen
    race.play(seat, if cue is none { :stand } else { choose_move(race, game, seat) }, now)
  }
}

test "someone on their own races a penguin, which pays them or gives up waiting"
    with scenarios, test_tabs {
  play(() => {
    ann = joined("Ann")
    tab = ann.open_tab("/races/{gathered(ann, [], "D6 D4 D3")}")
    tab.click("Add a penguin")
    expect tab.texts(css(".lineup strong")) == ["Waddles", "Ann"]
    tab.click("Start the race")
    wait(25s)
    expect tab.is_visible("Waddles offers you 2 coins to stand still for a turn.")
    if each(true, false) {
      tab.click("Take 2 coins")
      wait(6s)
      expect draws(tab, "Flag on D6, collected by Waddles")
    } else {
      wait(8s)
      expect draws(tab, "Waddles on A3") and tab.count(css(".offer")) == 0
    }

    expect tab.is_visible("Your turn")
  })
}

// The flags are scattered anew for each race, so this plays several.
test "a newcomer can follow README.md to a first slide" with scenarios, test_tabs {
  set_time_limit(2m)
  play(() => {
    tab = open_tab("/")
    join_by_form(tab, "Ann")
    for _ in 0..5 {
      tab.type("Race name", "First try")
      for button in ["Set the flags", "Add a penguin", "Start the race"] { tab.click(button) }
      wait(3s)
      if tab.is_visible("Decline") { tab.click("Decline") }
      wait(3s)
      expect tab.is_visible("Your turn")
      tab.click("Aim north-west")
      expect tab.is_visible("The bank stops you on B2.")
      tab.click("Slide to B2")
      expect story(tab)[0] == "Ann slid north-west to B2."
      tab.visit("/")
    }
  })
}

// Returns Bo and Cy in Cy's turn of round 4, when the skater on D1 has asked Bo for 8. That's a
// penguin unless there's a `person` for its seat. Only Cy, on E2, is between Bo and a third flag.
fn asked_for_eight(host: TestClient, person: TestClient?) -> (Entrant, Entrant) {
  guests = [joined("Bo"), joined("Cy")]
  race_id = gathered(host, guests, "B4 C4 D3 E2 G4")
  if person is some(client) {
    _ = client.send(Server.lobby.join(code_of(host, race_id)))
  } else {
    host.send(Server.lobby.add_penguin(race_id))
  }

  host.send(Server.lobby.start(race_id))
  ann = Entrant { client: host, race_id }
  (bo, cy) = (Entrant { client: guests[0], race_id }, Entrant { client: guests[1], race_id })
  third = person.map(client => Entrant { client, race_id })
  rounds: [(Direction, Move, Direction)] = [
    (:east, :slide(:north), :west),
    (:south_west, :stand, :south),
    (:east, :stand, :north_east),
  ]

  for (bos_way, cys_move, thirds_way) in rounds {
    bo.make(:slide(bos_way))
    cy.make(cys_move)
    if third is some(entrant) { entrant.make(:slide(thirds_way)) }
    while ann.game().turn.seat == 2 {
      wait(2s)
      for offer in ann.game().offers.filter(it => it.paid == 3) { ann.make(:call_off(offer)) }
    }

    ann.make(:stand)
  }

  bo.make(:offer(2, 1))
  if third is some(entrant) { entrant.make(:counter(bo.first_offer(), 8)) } else { wait(2s) }
  bo.make(:stand)
  expect bo.game().skaters.map(skater => skater.square) == squares("G4 E2 D1 A5")
  expect bo.game().offers == [Offer { payer: 0, paid: 2, price: 8, round: 4, is_counter: true }]
  (bo, cy)
}

test "a penguin's price can't be accepted once it would buy a win" with scenarios {
  play(() => {
    (host, shown) = each(("Ann", "Waddles"), ("Waddles", "Waddles (2)"))
    (bo, cy) = asked_for_eight(joined(host), none)
    cy.make(:slide(:north))
    (before, story) = (bo.view(), bo.client.send(Server.races.recent_events(bo.race_id)))
    expect bo.make(:accept(bo.first_offer())) fails e and e.message == "{shown} won't help you win."
    expect bo.view() == before and bo.client.send(Server.races.recent_events(bo.race_id)) == story
    expect before.game.skaters.all(skater => skater.coins == 10 and not skater.is_frozen)

    wait(40s)
    expect bo.game().skaters[2].square != at("D1")
  })
}

test "whoever presses to pay such a price is told why there's no deal" with scenarios, test_tabs {
  play(() => {
    (bo, cy) = asked_for_eight(joined("Ann"), none)
    tab = watching(bo)
    cy.make(:slide(:north))
    wait(1s)
    tab.click("Pay 8 coins")
    expect tab.has_text(css("body"), "Waddles won't help you win.")
    expect tab.texts(css(".scoreboard .purse")) == ["10", "10", "10", "10"]
  })
}

test "it's a deal if the way is still blocked, or if a person asked the price" with scenarios {
  play(() => {
    is_person = each(false, true)
    (bo, cy) = asked_for_eight(joined("Ann"), if is_person { joined("Waddles") } else { none })
    cy.make(:slide(if is_person { :north } else { :south_east }))
    expect cy.game().skaters[1].square == at(if is_person { "E1" } else { "F3" })
    bo.make(:accept(bo.first_offer()))
    expect bo.game().skaters.map(skater => (Int(skater.coins), skater.is_frozen))
      == [(2, false), (10, false), (18, true), (10, false)]
  })
}
