// Several heats among the same skaters. This has what a cup needs beyond its latest heat, whose
// game its methods are given. That game stays on the ice through the break, and never changes once
// over.
import ./course { Seat }
import ./game { Game }
import ./standings

pub const max_heats = 6

pub type CupLength = Int where 2 <= it <= max_heats, "A cup has 2 to 6 heats."

// How one skater did in one heat.
pub data Score { points: Int, flags: Int }

pub data Cup {
  length: CupLength,
  earlier: List<List<Score>> = [],  // The heats before the latest, each by seat.
  ready: List<Seat> = [],           // Those who have pressed "Ready" in this break.
  leavers: List<Seat> = [],         // Those who have left in this break.
} where earlier.size < length

pub fn Cup.is_unplayed(self) -> Bool {
  @earlier.is_empty() and @ready.is_empty() and @leavers.is_empty()
}

// Counts from 1.
pub fn Cup.heat(self) -> Int { @earlier.size + 1 }

pub fn Cup.has_left(self, game: Game, seat: Seat) -> Bool {
  game.skaters[seat].has_left or @leavers.has(seat)
}

pub fn Cup.still_in(self, game: Game) -> Int {
  seats(game).count(seat => not @has_left(game, seat))
}

pub fn Cup.is_over(self, game: Game) -> Bool {
  game.is_over() and (@heat() == @length or @still_in(game) < 2)
}

pub fn Cup.is_on_break(self, game: Game) -> Bool { game.is_over() and not @is_over(game) }

// Ends a break, and puts the next heat on the ice.
pub fn Cup.begin_heat(edit self, edit game: Game) {
  require @is_on_break(game)

  earlier = @results(game)
  game = game.next_heat(@leavers)
  self = Cup { length: @length, earlier }
}

// Each finished heat's scores, by seat.
pub fn Cup.results(self, game: Game) -> List<List<Score>> {
  if game.is_over() { @earlier + [scores(game)] } else { @earlier }
}

fn scores(game: Game) -> List<Score> {
  List.filled_by(game.skaters.size, seat => Score {
    points: standings.points_for(game, seat),
    flags: game.skaters[seat].flags.size,
  })
}

// Over all the finished heats.
pub fn Cup.total(self, game: Game, seat: Seat) -> Score {
  own = @results(game).map(heat => heat[seat])
  Score { points: own.sum(score => score.points), flags: own.sum(score => score.flags) }
}

// Each seat's place in the cup, counting from 1. Skaters who are level share a place.
pub fn Cup.places(self, game: Game) -> List<Int> {
  merits = seats(game).map(seat => {
    (not @has_left(game, seat), @total(game, seat).points, Int(game.skaters[seat].coins))
  })

  merits.map(own => 1 + merits.count(other => other > own))
}

fn seats(game: Game) -> List<Seat> { List.filled_by(game.skaters.size, seat => Seat(seat)) }
