// Several heats among the same skaters. This has what a cup needs beyond its latest heat, whose
// game its methods are given. That game stays on the ice through the break, and never changes once
// over.
import ./course { Seat }
import ./game { Coins, Game, Price, Skater }
import ./referee
import ./refusal { Refusal }
import ./standings

pub const max_heats = 6

pub type CupLength = Int where 2 <= it <= max_heats, "A cup has 2 to 6 heats."

// How one skater did in one heat.
pub data Score { points: Int, flags: Int }

pub data Cup {
  length: CupLength,
  earlier: List<List<Score>> = [],  // The heats before the latest, each by seat.
  ready: List<Seat> = [],           // Those who have pressed "Ready" in this break.
  leavers: List<Seat> = [],         // Those who have left in this break.

  // By seat, once there's a tip in this break. Coins break a heat's ties, so its game can't change.
  purses: List<Coins>? = none,
} where earlier.size < length

pub fn Cup.is_unplayed(self) -> Bool {
  @earlier.is_empty() and @ready.is_empty() and @leavers.is_empty() and @purses is none
}

// Counts from 1.
pub fn Cup.heat(self) -> Int { @earlier.size + 1 }

pub fn Cup.has_left(self, game: Game, seat: Seat) -> Bool {
  claim result == referee.is_out(self, game, seat)

  game.skaters[seat].has_left or @leavers.has(seat)
}

// What a skater has now, which in a break may not be what they ended the heat with.
pub fn Cup.coins(self, game: Game, seat: Seat) -> Coins {
  claim result == referee.purse(self, game, seat)

  if @purses is some(purses) { purses[seat] } else { game.skaters[seat].coins }
}

fn Cup.with_tips(self, game: Game) -> Game {
  claim result == Game { ..game, skaters: result.skaters }
    and result.skaters.size == game.skaters.size
  claim every seat, skater in result.skaters {
    skater == Skater { ..game.skaters[seat], coins: referee.purse(self, game, seat) }
  }

  claim if referee.purses_add_up(self, game) { referee.coins_are_kept(game, result) }

  skaters = List.filled_by(game.skaters.size, seat => Skater {
    ..game.skaters[seat],
    coins: @coins(game, seat),
  })

  Game { ..copy game, skaters }
}

pub fn Cup.tip(edit self, game: Game, sender: Seat, rival: Seat, amount: Price) {
  require @is_on_break(game)
  spec was = referee.as_it_stands(old self, game)
  claim succeeds == referee.may_tip(was, sender, rival, amount)
  claim self == Cup { ..old self, purses: @purses }
  claim if succeeds {
    referee.is_tip(was, referee.as_it_stands(self, game), sender, rival, amount)
  }

  claim if referee.purses_add_up(old self, game) { referee.purses_add_up(self, game) }

  if @has_left(game, sender) { fail Refusal.you_have_left }
  if @leavers.has(rival) { fail Refusal.nobody_to_tip }
  var tipped = @with_tips(game)
  tipped.tip(sender, rival, amount)
  @purses = tipped.skaters.map(skater => skater.coins)
}

pub fn Cup.still_in(self, game: Game) -> Int {
  seats(game).count(seat => not @has_left(game, seat))
}

pub fn Cup.is_over(self, game: Game) -> Bool {
  claim result == (referee.is_finished(game) and not referee.is_break(self, game))

  game.is_over() and (@heat() == @length or @still_in(game) < 2)
}

pub fn Cup.is_on_break(self, game: Game) -> Bool {
  claim result == referee.is_break(self, game)

  game.is_over() and not @is_over(game)
}

// Ends a break, and puts the next heat on the ice.
pub fn Cup.begin_heat(edit self, edit game: Game) {
  require @is_on_break(game) and referee.purses_add_up(self, game)
  claim referee.is_next_heat(referee.as_it_stands(old self, old game), game)
  claim referee.adds_heat(old @earlier, old game, @earlier)
  claim referee.coins_are_kept(old game, game) and referee.are_apart_on_ice(game)
  claim not referee.is_finished(game)
  claim @length == old @length and @ready.is_empty() and @leavers.is_empty() and @purses is none
  claim every seat in 0..game.skaters.size {
    game.skaters[seat].has_left == referee.is_out(old self, old game, seat)
  }

  earlier = @results(game)
  spec ended = game
  game = @with_tips(game).next_heat(@leavers)
  prove game.skaters.map(skater => skater.has_left)
    == List.filled_by(ended.skaters.size, seat => referee.is_out(self, ended, seat))
  prove game.skaters.count(skater => not skater.has_left) >= 2
  self = Cup { length: @length, earlier, purses: none }
}

// Each finished heat's scores, by seat.
pub fn Cup.results(self, game: Game) -> List<List<Score>> {
  claim if referee.is_finished(game) {
    referee.adds_heat(@earlier, game, result)
  } else {
    result == @earlier
  }

  if game.is_over() { @earlier + [scores(game)] } else { @earlier }
}

fn scores(game: Game) -> List<Score> {
  claim referee.is_scored(game, result)

  List.filled_by(game.skaters.size, seat => Score {
    points: standings.points_for(game, seat),
    flags: game.skaters[seat].flags.size,
  })
}

// Over all the finished heats.
pub fn Cup.total(self, game: Game, seat: Seat) -> Score {
  own = @results(game).map(heat => heat[seat])
  Score { points: own.sum(score => score.points), flags: own.sum(score => score.flags) }
}

// Each seat's place in the cup, counting from 1. Skaters who are level share a place.
pub fn Cup.places(self, game: Game) -> List<Int> {
  spec count = game.skaters.size
  claim result.size == count
  claim every seat in 0..count {
    result[seat]
      == 1 + seats(game).count(other => merit(self, game, other) > merit(self, game, seat))
  }

  // No points or coins let a leaver take the cup from someone who stayed, even the last one left.
  claim every seat in 0..count {
    every other in 0..count {
      referee.is_out(self, game, other) or not referee.is_out(self, game, seat) or result[seat] > 1
    }
  }

  merits = seats(game).map(seat => @merit_of(game, seat))
  merits.map(own => 1 + merits.count(other => other > own))
}

fn Cup.merit_of(self, game: Game, seat: Seat) -> (Bool, Int, Int) {
  claim result == merit(self, game, seat)

  (not @has_left(game, seat), @total(game, seat).points, @coins(game, seat))
}

// What places go by, with the most important first.
spec fn merit(cup: Cup, game: Game, seat: Seat) -> (Bool, Int, Int) {
  points = cup.results(game).sum(heat => heat.get(seat)?.points else 0)
  (not referee.is_out(cup, game, seat), points, referee.purse(cup, game, seat))
}

fn seats(game: Game) -> List<Seat> { List.filled_by(game.skaters.size, seat => Seat(seat)) }
