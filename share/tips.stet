// Giving a rival coins, with nothing in return.
part of game

// This doesn't ask whether the game is over, since a cup's skaters can also tip between its heats.
pub fn Game.tip(edit self, sender: Seat, rival: Seat, amount: Price) {
  claim referee.offers_stay_good(old self, self)

  if rival == sender or @skaters.get(rival)?.has_left != false { fail Refusal.nobody_to_tip }
  if amount > @skaters[sender].coins { fail Refusal.tip_is_too_large }

  coins_left = @skaters[sender].coins - amount
  @skaters[sender].coins = coins_left
  @skaters[rival].coins += amount
  @offers.retain(offer => offer.payer != sender or offer.price <= coins_left)
}
