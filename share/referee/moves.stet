// Which moves a skater is entitled to, and what each has to do. The other rules would be content if
// every move were refused, or did nothing.
part of referee

pub spec fn is_allowed(game: Game, seat: Int, move: Move) -> Bool {
  own = game.skaters.get(seat) else return false
  if is_finished(game) or own.has_left { return false }

  is_free_to_act = seat == game.turn.seat and not own.is_frozen
  match move {
    :slide(way) => is_free_to_act and not slides_to(game, own.square, way, own.square)
    :stand => seat == game.turn.seat
    :leave => true
    :offer(rival, price) => is_free_to_act
      and is_good(game, opening_offer(game, rival, price))
      and game.offers.all(open => open.payer != seat or open.paid != rival)
    :counter(offer, price) => game.offers.has(offer)
      and seat == offer.paid
      and not offer.is_counter
      and game.skaters.get(offer.payer) is some(payer)
      and offer.price < price <= payer.coins
    :accept(offer) => game.offers.has(offer)
      and seat == if offer.is_counter { offer.payer } else { offer.paid }
    :call_off(offer) => game.offers.has(offer) and (seat == offer.payer or seat == offer.paid)
    :tip(rival, amount) => may_tip(game, seat, rival, amount)
  }
}

pub spec fn is_made(before: Game, after: Game, seat: Int, move: Move) -> Bool {
  was = before.skaters.get(seat) else return false
  now = after.skaters.get(seat) else return false
  is_only_talk = after.skaters == before.skaters and after.turn == before.turn
  now.has_left == (move is :leave) and match move {
    :slide(way) => slides_to(before, was.square, way, now.square)
    :stand => now.square == was.square and after.turn != before.turn
    :leave => now.square == was.square
    :offer(rival, price) =>
      is_only_talk and after.offers == before.offers + [opening_offer(before, rival, price)]
    :counter(offer, price) => is_only_talk
      and after.offers.has(Offer { ..offer, price, is_counter: true })
      and before.offers.all(other => other == offer or after.offers.has(other))
    :accept(offer) => is_carried_out(before, after, offer) and after.turn == before.turn
    :call_off(offer) =>
      is_only_talk and after.offers == before.offers.filter(other => other != offer)
    :tip(rival, amount) => is_tip(before, after, seat, rival, amount)
  }
}

spec fn slides_to(game: Game, start: Square, way: Direction, end: Square) -> Bool {
  is_last_free_square(game.course.pond, game.skaters.map(skater => skater.square), start, way, end)
}

spec fn opening_offer(game: Game, paid: Seat, price: Price) -> Offer {
  Offer { payer: game.turn.seat, paid, price, round: game.turn.round, is_counter: false }
}
