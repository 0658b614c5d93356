// Paying a rival to stand still.
part of game

pub fn Offer.involves(self, seat: Seat) -> Bool { @payer == seat or @paid == seat }

// The side that has yet to agree.
pub fn Offer.awaits(self) -> Seat {
  if @is_counter { @payer } else { @paid }
}

// Returns why `payer` can't make `rival` an offer now. The page asks this too.
pub fn Game.offer_refusal(self, payer: Seat, rival: Seat) -> Refusal? {
  if payer != @turn.seat { return :not_your_turn }
  if @skaters[payer].is_frozen { return :you_are_frozen }

  skater = @skaters.get(rival) else return :not_a_rival
  if rival == payer or skater.has_left { return :not_a_rival }
  if skater.is_frozen { return :rival_is_frozen }
  if @turn.round == last_round and @has_had_turn(rival) { return :no_turn_left }
  if @offers.any(offer => offer.payer == payer and offer.paid == rival) {
    return :already_bargaining
  }

  none
}

fn Game.make_offer(edit self, payer: Seat, rival: Seat, price: Price) {
  proved require @turn.round <= last_round and @skaters.get(payer)?.has_left == false
  claim referee.offers_stay_good(old self, self)

  if @offer_refusal(payer, rival) is some(reason) { fail reason }
  if price > @skaters[payer].coins { fail Refusal.too_few_coins }
  @offers.push(Offer { payer, paid: rival, price, round: @turn.round })
}

fn Game.counter(edit self, seat: Seat, offer: Offer, price: Price) {
  claim referee.offers_stay_good(old self, self)

  position = @offers.find(offer) else fail Refusal.offer_is_gone
  if seat != offer.paid or offer.is_counter { fail Refusal.not_yours_to_answer }
  if price <= offer.price { fail Refusal.price_is_not_higher }
  if price > @skaters[offer.payer].coins { fail Refusal.too_few_coins }
  @offers[position] = Offer { ..offer, price, is_counter: true }
}

fn Game.accept(edit self, seat: Seat, offer: Offer) {
  claim referee.offers_stay_good(old self, self)

  Offer { payer, paid, price, .. } = offer
  if not @offers.has(offer) { fail Refusal.offer_is_gone }
  if seat != offer.awaits() { fail Refusal.not_yours_to_answer }
  if payer == paid or @skaters[paid].is_frozen { panic("an open offer is to a rival who can move") }

  coins_left = @skaters[payer].coins - price
  @skaters[payer].coins = coins_left
  @skaters[paid].coins += price
  @skaters[paid].is_frozen = true

  // Nobody is paid twice for one turn, and nobody is held to an offer that they can't now afford.
  @offers.retain(
    other => other.paid != paid and (other.payer != payer or other.price <= coins_left)
  )
}

// Either side can do this, by declining or by withdrawing.
fn Game.call_off(edit self, seat: Seat, offer: Offer) {
  claim referee.offers_stay_good(old self, self)

  if not @offers.has(offer) { fail Refusal.too_late_to_call_off }
  if not offer.involves(seat) { fail Refusal.not_yours_to_answer }
  @offers.retain(other => other != offer)
}
