// The life of an offer, from when it's made until it's answered or lapses.
part of referee

// Each open offer could be carried out now: its payer can afford it, and it would buy a turn that
// a rival still has before the thaw, and hasn't sold.
pub fn offers_are_good(game: Game) -> Bool { game.offers.all(offer => is_good(game, offer)) }

pub fn offers_stay_good(before: Game, after: Game) -> Bool {
  offers_are_good(after) or not offers_are_good(before)
}

fn is_good(game: Game, offer: Offer) -> Bool {
  payer = game.skaters.get(offer.payer) else return false
  paid = game.skaters.get(offer.paid) else return false
  has_had_turn = skates_before(game, offer.paid, game.turn.seat)
  round_bought = game.turn.round + (if has_had_turn { 1 } else { 0 })
  offer.payer != offer.paid
    and offer.price <= payer.coins
    and not (payer.has_left or paid.has_left or paid.is_frozen)
    and round_bought <= 30
}

// A new offer is made in its payer's turn, or is the rival's one answer to such an offer.
pub fn offers_are_made_in_turn(before: Game, after: Game) -> Bool {
  after.offers.all(offer => {
    before.offers.has(offer) or is_opening(before, after, offer) or is_answer(before, after, offer)
  })
}

fn is_opening(before: Game, after: Game, offer: Offer) -> Bool {
  not offer.is_counter
    and before.turn == Turn { round: offer.round, seat: offer.payer }
    and after.turn == before.turn
    and not before.skaters[before.turn.seat].is_frozen
}

// A counter-offer asks for more than the offer that it replaces.
fn is_answer(before: Game, after: Game, offer: Offer) -> Bool {
  before.offers.any(first => {
    not first.is_counter
      and offer.price > first.price
      and offer == Offer { ..first, price: offer.price, is_counter: true }
      and after.offers.count(it => it == first) < before.offers.count(it => it == first)
  })
}

// When something happens on the ice, the offers that go are just those that NOTES.md says lapse.
pub fn offers_last_until_they_lapse(before: Game, after: Game) -> Bool {
  (after.skaters == before.skaters and after.turn == before.turn)
    or before.offers.all(offer => after.offers.has(offer) != has_lapsed(before, after, offer))
}

// Whether this could happen without either side's withdrawing, declining or countering `offer`.
pub fn leaves_offer_alone(before: Game, after: Game, offer: Offer) -> Bool {
  after.offers.has(offer) or has_lapsed(before, after, offer)
}

fn has_lapsed(before: Game, after: Game, offer: Offer) -> Bool {
  has_turn_passed = before.turn.seat == offer.paid and after.turn != before.turn
  has_turn_passed
    or befell(before, after, offer.payer, (was, now) => {
      has_gone(was, now) or now.coins < min(was.coins, offer.price)
    })
    or befell(before, after, offer.paid, (was, now) => {
      has_gone(was, now) or (now.is_frozen and not was.is_frozen)
    })
}

fn has_gone(was: Skater, now: Skater) -> Bool {
  now.square != was.square or now.has_left != was.has_left
}

fn befell(before: Game, after: Game, seat: Int, event: fn(Skater, Skater) -> Bool) -> Bool {
  before.skaters.get(seat) is some(was) and after.skaters.get(seat) is some(now) and event(was, now)
}
