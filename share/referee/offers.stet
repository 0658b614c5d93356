// The life of an offer, from when it's made until it's answered or lapses.
part of referee

// Each open offer could be carried out now: its payer can afford it, and it would buy a turn that
// a rival still has before the thaw, and hasn't sold.
pub fn offers_are_good(game: Game) -> Bool { game.offers.all(offer => is_good(game, offer)) }

pub fn offers_stay_good(before: Game, after: Game) -> Bool {
  offers_are_good(after) or not offers_are_good(before)
}

fn is_good(game: Game, offer: Offer) -> Bool {
  payer = game.skaters.get(offer.payer) else return false
  paid = game.skaters.get(offer.paid) else return false
  round_bought = game.turn.round + (if offer.paid < game.turn.seat { 1 } else { 0 })
  offer.payer != offer.paid
    and offer.price <= payer.coins
    and not (payer.has_left or paid.has_left or paid.is_frozen)
    and round_bought <= 30
}
