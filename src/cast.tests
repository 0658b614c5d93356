// The people in the tests, and the races that they're put in. Ann hosts, and Bo and then Cy join.
// The host skates last, so on the duck pond Bo starts on C1, Cy on E7 and Ann on G3.
import server/scenarios { TestClient }
import ../share/course { Course }
import ../share/game { Game, Move, Offer, Turn }
import ../share/pond { squares }
import ./account { joined }
import ./lobby
import ./race { Player }
import ./races { RaceView }
import ./racing

pub const bos_seat = 0
pub const cys_seat = 1
pub const anns_seat = 2

pub const three_flags = "D2 D4 D6"
pub const five_flags = "A3 D4 D6 D7 F4"

// ## Lobbies

pub fn duck_pond(flags: Str) -> Course { Course { pond: :duck_pond, flags: squares(flags) } }

pub fn code_of(player: TestClient, id: Str) -> Text { player.send(Server.races.one(id)).code }

// Returns the id of a race on the duck pond, which the guests have joined in order.
pub fn gathered(host: TestClient, guests: [TestClient], flags: Str = three_flags) -> Text {
  id = host.send(Server.lobby.host("Winter Cup"))
  host.send(Server.lobby.set_course(id, duck_pond(flags)))
  for guest in guests { _ = guest.send(Server.lobby.join(code_of(host, id))) }
  id
}

// Returns the id of a race that's ready to start, and that the host's leaving would then end.
pub fn with_a_penguin(host: TestClient) -> Text {
  id = gathered(host, [])
  host.send(Server.lobby.add_penguin(id))
  id
}

pub fn names(player: TestClient, id: Str) -> List<Text> {
  player.send(Server.races.one(id)).racers.map(racer => racer.name)
}

pub fn first_guest(host: TestClient, id: Str) -> Player {
  host.send(Server.races.one(id)).racers[0].player
}

// ## One skater

// Someone in a race, who calls the server as their page would.
pub data Entrant { client: TestClient, race_id: Text }

pub fn Entrant.view(self) -> RaceView { @client.send(Server.races.one(@race_id)) }

pub fn Entrant.game(self) -> Game { @view().game }

pub fn Entrant.heat(self) -> Int { @view().heat }

pub fn Entrant.press_ready(self) { @client.send(Server.racing.ready(@race_id, @heat())) }

pub fn Entrant.make(self, move: Move) { @make_from(@view(), move) }

// `seen` is what their screen still shows.
pub fn Entrant.make_from(self, seen: RaceView, move: Move) {
  @client.send(Server.racing.make_move(@race_id, seen.game.turn, move, seen_heat: seen.heat))
}

pub fn Entrant.first_offer(self) -> Offer { copy @game().offers[0] }

pub fn pay(payer: Entrant, paid: Entrant, price: Int) {
  payer.make(:offer(paid.view().my_seat, price))
  paid.make(:accept(paid.first_offer()))
}

// This is for six skaters, by seat.
pub fn stand_through_heat(entrants: [Entrant], heat: Int) {
  for turn in 0..180 {
    seen_turn = Turn { round: 1 + turn / 6, seat: (heat - 1 + turn) % 6 }
    Entrant { client, race_id } = entrants[seen_turn.seat]
    client.send(Server.racing.make_move(race_id, seen_turn, :stand, seen_heat: heat))
  }
}

// ## Ann, Bo and Cy

pub data Trio { ann: Entrant, bo: Entrant, cy: Entrant }

// Puts these accounts in a lobby, in the parts of Ann, Bo and Cy.
pub fn Trio.new(ann: TestClient, bo: TestClient, cy: TestClient, flags: Str = five_flags) -> Trio {
  race_id = gathered(ann, [bo, cy], flags)
  Trio {
    ann: Entrant { client: ann, race_id },
    bo: Entrant { client: bo, race_id },
    cy: Entrant { client: cy, race_id },
  }
}

// With no heats, it's a single race.
pub fn Trio.started(take self, heats: Int? = none) -> Trio {
  if heats is some(length) { @ann.client.send(Server.lobby.set_cup(@ann.race_id, length)) }
  @ann.client.send(Server.lobby.start(@ann.race_id))
  self
}

pub fn lobby_of_three(flags: Str = five_flags) -> Trio {
  Trio(joined("Ann"), joined("Bo"), joined("Cy"), flags: flags)
}

pub fn race_of_three(flags: Str = five_flags) -> Trio { lobby_of_three(flags: flags).started() }

pub fn cup_of_three(length: Int = 3) -> Trio { lobby_of_three().started(heats: length) }

pub fn Trio.by_seat(self) -> List<Entrant> { [@bo, @cy, @ann] }

pub fn Trio.stand_until_the_thaw(self) {
  var game = @ann.game()
  while not game.is_over() {
    @by_seat()[game.turn.seat].make(:stand)
    game = @ann.game()
  }
}

// Bo wins heat 1 in three rounds, just after Ann has paid Cy 4.
pub fn Trio.let_bo_win(self) {
  @bo.make(:slide(:south_west))
  for other in [@cy, @ann] { other.make(:stand) }
  @bo.make(:slide(:south_east))
  @cy.make(:stand)
  pay(@ann, @cy, 4)
  @ann.make(:stand)
  @bo.make(:slide(:south))
}

pub fn Trio.get_ready(self) {
  for entrant in [@ann, @bo, @cy] { entrant.press_ready() }
}
