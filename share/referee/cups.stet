// When a cup has a break, and what a heat is worth. None of this asks cup.stet or standings.stet.
part of referee

pub fn is_out(cup: Cup, game: Game, seat: Int) -> Bool {
  game.skaters.get(seat)?.has_left == true or cup.leavers.any(leaver => leaver == seat)
}

pub fn purse(cup: Cup, game: Game, seat: Int) -> Coins {
  cup.purses?.get(seat) else game.skaters.get(seat)?.coins else 0
}

// The heat on the ice, but with everyone's purse, and who has left, as a break has changed them.
pub fn as_it_stands(cup: Cup, game: Game) -> Game {
  skaters = List.filled_by(game.skaters.size, seat => Skater {
    ..game.skaters[seat],
    coins: purse(cup, game, seat),
    has_left: is_out(cup, game, seat),
  })

  Game { ..game, skaters }
}

pub fn purses_add_up(cup: Cup, game: Game) -> Bool {
  purses = cup.purses else return true
  purses.size == game.skaters.size
    and purses.sum(coins => Int(coins)) == game.skaters.sum(skater => Int(skater.coins))
}

// The heat on the ice is over, and there's another to come, with at least two to skate in it.
pub fn is_break(cup: Cup, game: Game) -> Bool {
  is_finished(game)
    and cup.earlier.size + 2 <= cup.length
    and List.filled_by(game.skaters.size, seat => is_out(cup, game, seat)).count(it => not it) >= 2
}

// The earlier heats' scores stay as they were, and this game's are added once.
pub fn adds_heat(before: [List<Score>], game: Game, after: [List<Score>]) -> Bool {
  after.size == before.size + 1
    and after[..before.size] == before
    and is_scored(game, after[before.size])
}

pub fn is_scored(game: Game, scores: [Score]) -> Bool {
  if scores.size != game.skaters.size { return false }
  for seat, own in game.skaters {
    if scores[seat] != Score { points: points_earned(game, own), flags: own.flags.size } {
      return false
    }
  }

  true
}

// A skater who is still in scores a point for every rival placed below them, snowmen included.
pub fn points_earned(game: Game, own: Skater) -> Int {
  if own.has_left { 0 } else { game.skaters.count(rival => is_below(rival, own)) }
}

fn is_below(rival: Skater, own: Skater) -> Bool {
  rival.has_left or (rival.flags.size, rival.coins) < (own.flags.size, own.coins)
}
