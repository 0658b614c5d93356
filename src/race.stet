// A race as it's saved: who is in it, and the game once it has started.
import ../share/course { Course, Seat, max_skaters }
import ../share/game { Game }

pub type Title = Text
  where not it.is_blank() and it.char_count() <= 40, "Name the race, in up to 40 characters."

pub type Player = | person(id: Text)

pub type Stage = lobby(Course) | started(Game)

pub data Race {
  title: Title,
  code: Text,  // Whoever knows this can join.
  host_id: Text,
  players: List<Player>,  // by seat
  stage: Stage,
}
  where 1 <= players.size <= max_skaters
    and (if stage is :started(game) { game.skaters.size == players.size } else { true })

pub fn Race.new(title: Title, code: Str, host_id: Str, course: Course) -> Race {
  Race { title, code, host_id, players: [:person(host_id)], stage: :lobby(course) }
}

pub fn Race.seat_of(self, user_id: Str) -> Seat? { @players.find(:person(user_id)) }

pub fn Race.game(self) -> Game? {
  if @stage is :started(game) { game } else { none }
}

pub fn Race.is_over(self) -> Bool { @stage is :started(game) and game.is_over() }

// The host has chosen where the flags are, so they skate last.
pub fn Race.add_player(edit self, player: Player) { @players.insert(@players.size - 1, player) }

pub fn Race.remove_player(edit self, player: Player) { @players.retain(other => other != player) }
