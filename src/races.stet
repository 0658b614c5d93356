// What the page is shown of a race.
import server/backend { User }
import ../share/course { Seat }
import ../share/cup { Cup }
import ../share/game { Game }
import ../share/pace { Pace }
import ./access
import ./account
import ./events { Event }
import ./names
import ./race { Player, Race }
import ./state { State }

// A skater's color doesn't go by their seat, since the host's changes whenever someone joins.
pub data Racer { key seat: Seat, player: Player, name: Text, tag: Text, color: Int, is_host: Bool }

pub data RaceView {
  id: Text,
  title: Text,
  code: Text,
  racers: List<Racer>,
  my_seat: Seat,
  has_started: Bool,
  game: Game,  // Before the start, this is how it would begin.
  cup: Cup?,
  heat: Int,  // A single race is heat 1.
  pace: Pace,
  turn_ends: Moment,
  has_rematch: Bool,
}

// Whether the user is in the race that's shown, in that seat, and its game and cup are as saved.
spec fn is_own_race(db: State, user: User, view: RaceView) -> Bool {
  race = db.races.row(view.id) else return false
  race.players.get(view.my_seat) == :person(user.id) and view.cup == race.cup and match race.stage {
    :lobby(course) => view.game.course == course
    :started(game) => view.game == game and view.turn_ends == race.turn_ends
  }
}

export query one(user: User, db: State, id: Text) -> RaceView {
  claim if succeeds { result.id == id and is_own_race(db, user, result) }
  claim succeeds == (db.races.row(id) is some(race) and race.players.has(:person(user.id)))
  claim if succeeds { names.all_differ(result.racers.map(racer => racer.name)) }
  claim if succeeds { names.all_differ(result.racers.map(racer => racer.tag)) }

  (race, my_seat) = access.as_player(db, user, id)
  RaceView {
    id,
    title: race.title,
    code: race.code,
    racers: racers(db, race),
    my_seat,
    has_started: race.stage is :started(_),
    game: match race.stage {
      :lobby(course) => Game(course, race.players.size)
      :started(game) => game
    },
    cup: race.cup,
    heat: race.heat(),
    pace: race.pace,
    turn_ends: race.turn_ends,
    has_rematch: access.has_rematch(db, race),
  }
}

// Oldest first.
export query recent_events(user: User, db: State, id: Text) -> List<Event> {
  (race, _) = access.as_player(db, user, id)
  race.events
}

// The user's unfinished races, newest first.
export query open(user: User, db: State) -> List<RaceView> {
  claim if succeeds {
    every view in result { is_own_race(db, user, view) }
  }

  access.open_race_ids(db, user).map(id => one(user, db, id))
}

// The last to end comes first.
export query finished(user: User, db: State) -> List<RaceView> {
  claim if succeeds {
    every view in result { is_own_race(db, user, view) }
  }

  access.finished_race_ids(db, user, 20).map(id => one(user, db, id))
}

fn racers(db: State, race: Race) -> List<Racer> {
  shown = shown_names(db, race)
  tags = names.tags(shown)
  List.filled_by(race.players.size, seat => {
    player = race.players[seat]
    Racer {
      seat,
      player,
      name: shown[seat],
      tag: tags[seat],
      color: (seat + 1) % race.players.size,
      is_host: player == :person(race.host_id),
    }
  })
}

// By seat.
pub fn shown_names(db: State, race: Race) -> List<Text> {
  host_seat = race.seat_of(race.host_id) else panic("a host can't leave their race's lineup")
  names.told_apart(race.players.map(player => name_of(db, player)), host_seat)
}

fn name_of(db: State, player: Player) -> Text {
  match player {
    :person(id) => account.name_of(db, id)
    :penguin(name) => name
  }
}
