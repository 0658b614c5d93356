// When a skater may tip, and what that does.
part of referee

pub spec fn may_tip(game: Game, sender: Int, rival: Int, amount: Int) -> Bool {
  giver = game.skaters.get(sender) else return false
  taker = game.skaters.get(rival) else return false
  sender != rival and not (giver.has_left or taker.has_left) and 1 <= amount <= giver.coins
}

// `amount` goes from one skater who is still in to another, and nothing else about anyone changes.
pub fn is_tip(before: Game, after: Game, sender: Int, rival: Int, amount: Int) -> Bool {
  amount >= 1
    and sender != rival
    and before.skaters.get(sender)?.has_left == false
    and before.skaters.get(rival)?.has_left == false
    and after.turn == before.turn
    and each_skater(before, after, (seat, was, now) => {
      now == Skater { ..was, coins: now.coins }
        and if seat == sender {
          was.coins - now.coins == amount
        } else {
          now.coins - was.coins == (if seat == rival { amount } else { 0 })
        }
    })
}

pub fn is_tip_from(before: Game, after: Game, sender: Int) -> Bool {
  was = before.skaters.get(sender) else return false
  now = after.skaters.get(sender) else return false
  any_seat(before, rival => is_tip(before, after, sender, rival, was.coins - now.coins))
}

fn any_seat(game: Game, holds: fn(Int) -> Bool) -> Bool {
  for seat in 0..game.skaters.size {
    if holds(seat) { return true }
  }

  false
}
