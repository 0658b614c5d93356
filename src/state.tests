// These tests break each rule in `State.rules` on purpose. The mutations never do, so nothing else
// would notice if a rule were weakened or removed.
import ../share/course { Course }
import ../share/cup { Cup }
import ../share/game { Game, Offer, Turn, game_with }
import ../share/pond { at, squares }
import ./cast { duck_pond }
import ./events { Event }
import ./race { Player }

// Returns the name of the first rule that a change would break, or "" if it's allowed.
fn broken_by(user_id: Str, before: State, after: State, role: Int = 0) -> Text {
  var tx = saved_state.fake_tx(user_id, Moment.epoch(), role)
  saved_state.run_rules(before, after, edit tx)
  if tx.broken_rule is some(rule) { "{rule.text()}" } else { "" }
}

// If the change starts the race, that's counted as it should be.
pub fn verdict(user_id: Str, was: Race?, now: Race?) -> Text {
  var before = State {}
  if was is some(race) { before.races.put("1", race) }
  var after = copy before
  if now is some(race) { after.races.put("1", race) } else { after.races.remove("1") }
  if was?.stage is :lobby(_) and now?.stage is :started(_) {
    after.starts.put("ann", [Start { race_id: "1", at: Moment.epoch() }])
  }

  broken_by(user_id, before, after)
}

// Ann is the host, and Bo has the first seat.
pub fn sample_lobby() -> Race {
  var race = Race("Cup", "CODE", "ann", duck_pond("C4 D4 D2"))
  race.add_player(:person("bo"))
  race
}

// Its turn has just begun. As in cast.tests, the guests begin with Bo, and Ann has the last seat.
pub fn started(game: Game) -> Race {
  guests = ["bo", "cy", "di", "ed"][..game.skaters.size - 1].map(id => Player.person(id))
  players = guests + [Player.person("ann")]
  Race { ..sample_lobby(), players, stage: :started(game), turn_ends: Moment.epoch() + 2m }
}

fn verdict_on_ice(user_id: Str, was: Game, make_edit: fn(edit Game)) -> Text {
  var now = copy was
  make_edit(edit now)
  verdict(user_id, started(was), started(now))
}

// Moves Bo and ends his turn, with none of the game's own checks.
fn force_slide(edit game: Game, to: Str, flags: Str = "") {
  game.skaters[0].square = at(to)
  game.skaters[0].flags.extend(squares(flags))
  game.turn = Turn { seat: 1 }
}

const bos_offer = Offer { payer: 0, paid: 1, price: 3, round: 1 }

fn bargaining() -> Game { Game { ..game_with("A4 E4"), offers: [bos_offer] } }

fn force_deal(edit game: Game, taken: Int, given: Int, freezes: Bool = true) {
  game.skaters[0].coins -= taken
  game.skaters[1].coins += given
  game.skaters[1].is_frozen = freezes
  game.offers.clear()
}

test "only staff can set someone else's name" {
  before = State {}
  var after = copy before
  after.names.put("ann", "Ann")
  expect broken_by("ann", before, after) == ""
  expect broken_by("bo", before, after).contains("only staff")
  expect broken_by("bo", before, after, Role.staff.rank()) == ""
}

test "only the host runs the lobby" {
  lobby = sample_lobby()
  (was, now): (Race?, Race?) = each(
    (none, Race { ..lobby, players: [:person("ann")] }),
    (lobby, none),
    (lobby, Race { ..lobby, stage: :lobby(duck_pond("D4")) }),
    (lobby, Race { ..lobby, cup: Cup { length: 2 } }),
    (lobby, Race { ..lobby, players: [:person("bo")] }),
    (lobby, Race { ..lobby, players: [:person("bo"), :penguin("Krill"), :person("ann")] }),
    (lobby, started(Game(duck_pond("C4 D4 D2"), 2))),
  )
  expect verdict("ann", was, now) == ""
  expect verdict("bo", was, now).contains("only the host")
}

test "nobody is put in a race by someone else, even its host" {
  lobby = sample_lobby()
  empty = Race { ..lobby, players: [:person("ann")] }
  expect verdict("ann", each(none, some(empty)), lobby).contains("by someone else")
  expect verdict("bo", empty, lobby) == ""
}

test "no outsider changes a started race's story, or sends its players to a rematch" {
  race = started(game_with("A4 E4"))
  story: List<Event> = [Event { number: 1, round: 1, seat: 0, deed: :left }]
  changed = each(Race { ..race, events: story }, Race { ..race, rematch_code: "TRAP" })
  expect verdict("mal", race, changed).contains("no outsider changes")
  expect verdict(each("", "bo"), race, changed) == ""
}

test "whoever the host removes is barred for good, and nobody else is" {
  seated = sample_lobby()
  empty = Race { ..seated, players: [:person("ann")] }
  barred = Race { ..empty, removed_ids: ["bo"] }
  expect verdict("ann", seated, barred) == "" and verdict("bo", seated, empty) == ""
  expect verdict("bo", seated, barred) != "" and verdict("bo", barred, seated) != ""
  (was, now): (Race?, Race) =
    each((seated, empty), (barred, empty), (empty, barred), (none, barred))
  expect verdict("ann", was, now).contains("barred")
}

test "a guest takes one seat or gives it up, and can't change the order" {
  (ann, bo, cy) = (Player.person("ann"), Player.person("bo"), Player.person("cy"))
  full = Race { ..sample_lobby(), players: [bo, cy, ann] }
  expect verdict("cy", sample_lobby(), full) == "" and verdict("cy", full, sample_lobby()) == ""
  players: List<Player> = each([cy, bo, ann], [ann, bo], [bo, cy, cy, ann])
  expect verdict("cy", full, Race { ..full, players }).contains("only the host adds")
}

test "a race starts level, and then keeps its players and its flags" {
  race = started(game_with("A4 E4"))
  expect verdict("ann", sample_lobby(), race).contains("starts level")
  bare = Race { ..sample_lobby(), stage: :lobby(duck_pond("D4")) }
  expect verdict("ann", bare, started(Game(duck_pond("D4"), 2))).contains("fit course")
  expect verdict("ann", race, none).contains("keeps its players")
  expect verdict("ann", race, Race { ..race, players: race.players.reversed() })
    .contains("keeps its players")
  expect verdict("ann", race, started(game_with("A4 E4", "D4"))).contains("keeps its players")
}

fn verdict_on_start(course: Course, make_edit: fn(edit Game)) -> Text {
  var game = Game(course, 2)
  make_edit(edit game)
  verdict("ann", Race { ..sample_lobby(), stage: :lobby(course) }, started(game))
}

test "nobody has a head start or a handicap" {
  course = duck_pond("C4 D4 D2")
  expect verdict_on_start(course, _ => {}) == ""
  for broken in [
    verdict_on_start(course, game => { game.skaters[1].coins = 11 }),
    verdict_on_start(course, game => { game.skaters[1].flags = squares("D4") }),
    verdict_on_start(course, game => { game.skaters[1].square = at("E4") }),
    verdict_on_start(course, game => { game.skaters[0].is_frozen = true }),
    verdict_on_start(course, game => { game.skaters[0].has_left = true }),
    verdict_on_start(course, game => { game.turn.seat = 1 }),
    verdict_on_start(course, game => { game.turn.round = 2 }),
    verdict_on_start(course, game => { game.first = 1 }),
    verdict_on_start(course, game => game.offers.push(bos_offer)),
    verdict_on_start(course, game => game.course.flags.push(at("D6"))),
  ] {
    expect broken.contains("starts level")
  }
}

test "a race doesn't start with a flag off the ice, on a starting square or on another flag" {
  course = duck_pond("C4 D4 D2 {each("A1", "C1", "C7", "D4")}")
  expect verdict_on_start(course, _ => {}).contains("fit course")
}

test "a race doesn't start unless most of its flags are away from the bank" {
  expect verdict_on_start(duck_pond("C4 D4 D1"), _ => {}) == ""
  expect verdict_on_start(duck_pond("C4 D4 D1 A4"), _ => {}).contains("fit course")
}

test "each start is counted against its host, and nothing else is counted" {
  start = Start { race_id: "1", at: Moment.epoch() }
  var before = State {}
  before.races.put("1", sample_lobby())
  var after = copy before, unstarted = copy before
  unstarted.starts.put("ann", [start])
  expect broken_by("ann", before, unstarted).contains("didn't make")

  after.races.put("1", started(Game(duck_pond("C4 D4 D2"), 2)))
  expect broken_by("ann", before, after).contains("each start is counted")
  after.starts.put("ann", [Start { ..start, at: start.at - 1ms }])
  expect broken_by("ann", before, after).contains("each start is counted")
  after.starts.put("ann", [start])
  expect broken_by("ann", before, after) == ""
  after.starts.put("bo", [start])
  expect broken_by("ann", before, after).contains("didn't make")
}

test "a cup is counted once for each of its heats" {
  cup = Cup { length: 3 }
  var before = State {}
  before.races.put("1", Race { ..sample_lobby(), cup })
  var after = copy before
  after.races.put("1", Race { ..started(Game(duck_pond("C4 D4 D2"), 2)), cup })
  count = each(1..=4)
  after.starts.put("ann", List.filled_by(count, i => Start {
    race_id: "1",
    at: Moment.epoch(),
    heat: i + 1,
  }))

  expect (broken_by("ann", before, after) == "") == (count == 3)
}

test "a start counts for 24 hours, toward at most 100" {
  (count, age, is_dropped, is_allowed) = each(
    (99, 1h, false, true),
    (100, 1h, false, false),
    (100, 24h, true, true),
    (100, 24h - 1ms, true, false),
  )
  earlier = List.filled_by(count, i => Start { race_id: "old {i}", at: Moment.epoch() - age })
  var before = State {}
  before.races.put("1", sample_lobby())
  before.starts.put("ann", earlier)
  var after = copy before
  after.races.put("1", started(Game(duck_pond("C4 D4 D2"), 2)))
  kept = earlier[(if is_dropped { 1 } else { 0 })..]
  after.starts.put("ann", kept + [Start { race_id: "1", at: Moment.epoch() }])
  broken = broken_by("ann", before, after)
  expect if is_allowed { broken == "" } else { broken.contains("at most 100") }
}

test "a started race keeps its name, code, heats, host and pace" {
  race = started(game_with("A4 E4"))
  changed = each(
    Race { ..race, title: "Plate" },
    Race { ..race, code: "OTHER" },
    Race { ..race, host_id: "bo" },
    Race { ..race, pace: :quick },
    Race { ..race, cup: Cup { length: 2 } },
  )
  expect verdict(each("", "bo", "ann"), race, changed).contains("host and pace")
}

test "a slide is made in turn, to the last free square" {
  game = game_with("A4 E4", "D2")
  expect verdict_on_ice("bo", game, now => force_slide(edit now, "D4")) == ""
  expect verdict_on_ice("ann", game, now => force_slide(edit now, "D4"))
    .contains("acts for another")
  expect verdict_on_ice("bo", game, now => force_slide(edit now, each("E4", "A1")))
    .contains("apart")
  expect verdict_on_ice("bo", game, now => force_slide(edit now, each("C4", "G4", "E1")))
    .contains("last free")
  expect verdict_on_ice("bo", game, now => { now.skaters[0].square = at("D4") }).contains("in turn")
  expect verdict_on_ice("ann", game, now => { now.skaters[1].square = at("G4") })
    .contains("in turn")
}

test "a flag is collected by stopping on it" {
  game = game_with("A4 E4")
  expect verdict_on_ice("bo", game, now => force_slide(edit now, "D4", "D4")) == ""
  expect verdict_on_ice("bo", game, now => force_slide(edit now, "D4", each("", "C4 D4")))
    .contains("stopping on it")
}

test "a deal pays and freezes together, and takes both sides" {
  game = bargaining()
  expect verdict_on_ice("ann", game, now => force_deal(edit now, 3, 3)) == ""
  expect verdict_on_ice("bo", game, now => force_deal(edit now, 3, 3)).contains("acts for another")
  expect verdict_on_ice("ann", game, now => force_deal(edit now, 3, 3, freezes: false)) != ""
  expect verdict_on_ice("ann", game, now => force_deal(edit now, 4, 4)) != ""
  expect verdict_on_ice("ann", game, now => force_deal(edit now, 0, 0)).contains("together")
  expect verdict_on_ice("ann", game, now => force_deal(edit now, 0, 3)).contains("made or lost")
  expect verdict_on_ice("ann", game, now => { now.offers[0].price = 9 })
    .contains("acts for another")
}

fn force_tip(edit game: Game, sender: Int, rival: Int) {
  game.skaters[sender].coins -= 3
  game.skaters[rival].coins += 3
}

test "a tip comes from its sender's own purse, and goes to one rival who is still in" {
  var game = game_with("A4 E4 C1 E7")
  game.skaters[3].has_left = true
  expect verdict_on_ice("cy", game, now => force_tip(edit now, 1, each(0, 2))) == ""
  expect verdict_on_ice(each("bo", "di", "mal", ""), game, now => force_tip(edit now, 1, 0))
    .contains("acts for another")
  for broken in [
    verdict_on_ice("cy", game, now => force_tip(edit now, 1, 3)),
    verdict_on_ice("ann", game, now => force_tip(edit now, 3, 1)),
    verdict_on_ice("cy", game, now => {
      for rival in [0, 2] { force_tip(edit now, 1, rival) }
    }),
    verdict_on_ice("bo", game, now => {
      force_tip(edit now, 0, 1)
      now.turn.seat = 1
    }),
    verdict_on_ice("cy", game, now => {
      force_tip(edit now, 1, 0)
      now.skaters[0].is_frozen = true
    }),
  ] {
    expect broken.contains("acts for another")
  }
}

test "no deal freezes a penguin that could brake a win within two slides" {
  // From these squares, D4 is one, two and three slides away.
  (start, is_near) = each(("A4", true), ("C2", true), ("G4", false))
  var was = Game { ..game_with("{start} E4"), offers: [Offer { ..bos_offer, is_counter: true }] }
  was.skaters[0].flags = squares("C4 D2")
  var now = copy was
  force_deal(edit now, 3, 3)
  expect verdict("bo", started(was), started(now)) == ""

  players: List<Player> = [:person("bo"), :penguin("Pebble")]
  expect verdict("bo", Race { ..started(was), players }, Race { ..started(now), players })
    == if is_near { "no deal buys a penguin's help to win in two" } else { "" }
}

test "a penguin can be tipped, and never tips" {
  players: List<Player> = [:penguin("Pebble"), :person("ann")]
  var to_penguin = game_with("A4 E4"), from_penguin = game_with("A4 E4")
  force_tip(edit to_penguin, 1, 0)
  force_tip(edit from_penguin, 0, 1)
  was = Race { ..started(game_with("A4 E4")), players }
  expect verdict("ann", was, Race { ..started(to_penguin), players }) == ""
  expect verdict("", was, Race { ..started(from_penguin), players }).contains("a tip is given")
}

test "a frozen skater sits out one turn" {
  var game = game_with("A4 E4", "D2")
  game.skaters[0].is_frozen = true
  expect verdict_on_ice("bo", game, now => { now.skaters[0].is_frozen = false })
    .contains("sits out")
  expect verdict_on_ice("bo", game, now => { now.turn.seat = 1 }).contains("sits out")
  expect verdict_on_ice("bo", game, now => {
    force_slide(edit now, "D4")
    now.skaters[0].is_frozen = false
  }).contains("sits out")
}

test "offers lapse when either skater moves" {
  offer = each(bos_offer, Offer { ..bos_offer, payer: 1, paid: 0 })
  game = Game { ..bargaining(), offers: [offer] }
  expect verdict_on_ice("bo", game, now => force_slide(edit now, "D4", "D4"))
    .contains("offers lapse")
}

test "no offer is made that couldn't be carried out" {
  var game = Game { ..game_with("A4 E4 C1 E7 G3"), turn: Turn { round: 30, seat: 1 } }
  game.skaters[3].is_frozen = true
  game.skaters[4].has_left = true
  good = Offer { payer: 1, paid: 2, price: 10, round: 30 }
  expect verdict_on_ice("cy", game, now => now.offers.push(good)) == ""

  // Seat 0 has had its last turn, and nobody is in seat 5.
  bad = each(Offer { ..good, price: 11 }, Offer { ..good, paid: each(0, 1, 3, 4, 5) })
  expect verdict_on_ice("cy", game, now => now.offers.push(bad)).contains("be carried out")
}

test "an offer doesn't outlast either side's leaving" {
  game = Game { ..game_with("A4 E4 C1 E7"), offers: [bos_offer], turn: Turn { seat: 3 } }
  (user_id, seat) = each(("bo", 0), ("cy", 1))
  expect verdict_on_ice(user_id, game, now => { now.skaters[seat].has_left = true })
    .contains("be carried out")
}

test "an offer is made only in its payer's turn, while they can still slide" {
  var game = game_with("A4 E4")
  expect verdict_on_ice("bo", game, now => now.offers.push(bos_offer)) == ""
  out_of_turn = Offer { ..bos_offer, payer: 1, paid: 0 }
  expect verdict_on_ice("ann", game, now => now.offers.push(out_of_turn)).contains("payer's turn")
  postdated = Offer { ..bos_offer, round: 2 }
  expect verdict_on_ice("bo", game, now => now.offers.push(postdated)).contains("payer's turn")
  game.skaters[0].is_frozen = true
  expect verdict_on_ice("bo", game, now => now.offers.push(bos_offer)).contains("payer's turn")
}

test "a counter-offer replaces a first offer, and asks for more" {
  counter = Offer { ..bos_offer, price: 4, is_counter: true }
  expect verdict_on_ice("ann", bargaining(), now => { now.offers = [counter] }) == ""
  (before, after): (List<Offer>, List<Offer>) = each(
    ([], [counter]),
    ([bos_offer], [bos_offer, counter]),
    ([bos_offer], [Offer { ..counter, price: 3 }]),
    ([counter], [Offer { ..counter, price: 5 }]),
  )
  expect verdict_on_ice("ann", Game { ..bargaining(), offers: before }, now => {
    now.offers = after
  }).contains("countered once")
}

test "an offer outlasts its payer's standing still, but not the turn that it would buy" {
  (user_id, seat) = each(("bo", 0), ("cy", 1))
  is_dropped = each(true, false)
  game = Game { ..game_with("A4 E4 C1"), offers: [bos_offer], turn: Turn { seat } }
  broken = verdict_on_ice(user_id, game, now => {
    now.turn.seat = seat + 1
    if is_dropped { now.offers.clear() }
  })

  expect if is_dropped == (user_id == "cy") {
    broken == ""
  } else {
    broken.contains("until it lapses")
  }
}

test "only its two sides can call an offer off" {
  game = Game { ..game_with("A4 E4 C1"), offers: [bos_offer] }
  expect verdict_on_ice(each("bo", "cy"), game, now => now.offers.clear()) == ""
  expect verdict_on_ice(each("ann", "mal", ""), game, now => now.offers.clear())
    .contains("two sides")
}

test "whoever has left stays out" {
  var game = game_with("A4 E4 C1")
  game.skaters[2].has_left = true
  expect verdict_on_ice("ann", game, now => { now.skaters[2].has_left = false })
    .contains("stays out")
}

test "a game that another release left unplayable is noticed" {
  game = Game { ..game_with("A4 E4"), offers: [Offer { ..bos_offer, price: 11 }] }
  expect verdict_on_ice("bo", game, now => { now.turn.seat = 1 }).contains("every saved game")
}

test "a result stands" {
  var game = game_with("A4 E4")
  game.skaters[1].flags = squares("C4 D4 D2")
  expect verdict_on_ice("bo", game, now => force_slide(edit now, "D4", "D4"))
    .contains("result stands")
}

test "a result stands after the thaw, which comes after round 30 and no sooner" {
  round = each(30, 31)
  game = Game { ..game_with("A4 E4"), turn: Turn { round } }
  broken = verdict_on_ice("bo", game, now => { now.turn.seat = 1 })
  expect if round == 30 { broken == "" } else { broken.contains("result stands") }
}

test "the last skater left can't give up their win" {
  var game = game_with("A4 E4")
  game.skaters[1].has_left = true
  expect verdict_on_ice("bo", game, now => { now.skaters[0].has_left = true })
    .contains("result stands")
}

test "nobody loses a turn before its time is up, or is skipped" {
  game = game_with("A4 E4")
  passed = started(Game { ..game, turn: Turn { seat: 1 } })
  nearly_up = Race { ..started(game), turn_ends: Moment.epoch() + 1ms }
  expect verdict(each("", "ann"), nearly_up, passed).contains("its time is up")
  expect verdict("", Race { ..started(game), turn_ends: Moment.epoch() }, passed) == ""
  expect verdict_on_ice("bo", game, now => { now.turn.round = 2 }).contains("in order")
}

fn with_time_left(game: Game, left: Duration) -> Race {
  Race { ..started(game), turn_ends: Moment.epoch() + left }
}

test "nobody moves a deadline in the middle of a turn" {
  game = game_with("A4 E4")
  moved = with_time_left(game, each(0s, 59s, 61s, 2m))
  expect verdict(each("", "bo", "ann"), with_time_left(game, 1m), moved).contains("full time")
}

test "a tip moves no deadline, whether it's from or to the skater whose turn it is" {
  (user_id, sender) = each(("bo", 0), ("ann", 1))
  was = with_time_left(game_with("A4 E4"), 1m)
  var tipped = game_with("A4 E4")
  force_tip(edit tipped, sender, 1 - sender)
  expect verdict(user_id, was, with_time_left(tipped, 1m)) == ""
  expect verdict(user_id, was, with_time_left(tipped, 2m)).contains("full time")
}

test "a start, a new turn and a deal each give a skater a whole turn's time" {
  var dealt = bargaining()
  force_deal(edit dealt, 3, 3)
  (user_id, was, now, length) = each(
    ("ann", sample_lobby(), Game(duck_pond("C4 D4 D2"), 2), 2m),
    ("ann", with_time_left(bargaining(), 1s), dealt, 2m),
    ("bo", with_time_left(dealt, 1s), Game { ..dealt, turn: Turn { seat: 1 } }, 2s),
  )
  expect verdict(user_id, was, with_time_left(now, length)) == ""
  for wrong in [1s, length - 1ms, length + 1ms] {
    expect verdict(user_id, was, with_time_left(now, wrong)).contains("full time")
  }
}

test "nobody slides in a turn that someone else has let run out" {
  overdue = Race { ..started(game_with("A4 E4")), turn_ends: Moment.epoch() }
  jumped_in = started(Game { ..game_with("A4 G4"), turn: Turn { seat: 1 } })
  expect verdict("ann", overdue, jumped_in).contains("in turn")
}

test "only the server plays a penguin, and it plays nobody else" {
  game = game_with("A4 E4", "D2")
  var moved = copy game
  force_slide(edit moved, "D4")
  players: List<Player> = [:penguin("Pebble"), :person("ann")]
  (was, now) = (Race { ..started(game), players }, Race { ..started(moved), players })
  expect verdict("", was, now) == ""
  expect verdict("ann", was, now).contains("acts for another")
  expect verdict("", started(game), started(moved)).contains("acts for another")
}

test "only a race's players chat in it, each in their own name" {
  (caller, author_id) = (each("bo", "ann", "mal"), each("bo", "mal"))
  var before = State {}
  before.races.put("1", sample_lobby())
  var after = copy before
  after.messages.put(("1", "1"), Private("1", Message { author_id, text: "Hi" }))
  expect (broken_by(caller, before, after) == "") == (caller == "bo" and author_id == "bo")
}

test "a message isn't rewritten, put in another race's chat, or removed by an outsider" {
  var before = State {}
  before.races.put("1", sample_lobby())
  before.races.put("2", Race("Plate", "OTHER", "bo", duck_pond("")))
  before.messages.put(("1", "1"), Private("1", Message { author_id: "ann", text: "Hi" }))

  var written = copy before, cleared = copy before
  key = each(("1", "1"), ("2", "1"))
  written.messages.put(key, Private("1", Message { author_id: "bo", text: "Bye" }))
  expect broken_by("bo", before, written).contains("own name")

  cleared.messages.remove(("1", "1"))
  expect broken_by("bo", before, cleared).contains("make way")
  expect broken_by("mal", before, cleared).contains("no outsider")
}

test "a message only goes to make way for 100 newer ones" {
  (count, removed) = (each(100, 101), each(0, 1))
  var before = State {}
  before.races.put("1", sample_lobby())
  for number in 0..count {
    message = Message { author_id: "ann", text: "Hi" }
    before.messages.put(("1", number.zero_pad(3)), Private("1", message))
  }

  var after = copy before
  after.messages.remove(("1", removed.zero_pad(3)))
  broken = broken_by("bo", before, after)
  expect if count == 101 and removed == 0 { broken == "" } else { broken.contains("make way") }
}

test "calling a race off deletes its chat" {
  var before = State {}
  before.races.put("1", sample_lobby())
  before.messages.put(("1", "1"), Private("1", Message { author_id: "bo", text: "Hi" }))
  var after = copy before
  after.races.remove("1")
  expect broken_by("ann", before, after).contains("deletes its chat")
  after.messages.remove(("1", "1"))
  expect broken_by("ann", before, after) == ""
}
