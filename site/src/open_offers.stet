// The offers that are on the table, which everyone in the race can see.
import ../../share/game { Game, Offer }
import ../../share/lookahead
import ../../src/races { RaceView }
import ./moves { MoveButton }
import ./price_picker { PricePicker }
import ./wording

pub view OpenOffers(race: RaceView) {
  <div class="open-offers" aria-live="polite">
    // New terms get a new card, so that a key press meant for the old ones can't accept them.
    for offer in race.game.offers key "{offer.payer} {offer.paid} {offer.price}" {
      <OfferCard race={race} offer={offer}/>
    }
  </div>
}

view OfferCard(race: RaceView, offer: Offer) {
  live is_mine_to_answer = offer.awaits() == race.my_seat

  <section class="card panel offer" class.urgent={@is_mine_to_answer}>
    <p class="terms">{terms(race, offer)}</p>
    if offer.paid == race.my_seat {
      <small>{stakes(race.game, race.racers[offer.payer].name, offer)}</small>
    }
    if offer.payer == race.my_seat {
      <small>"It lapses if you slide before it's accepted."</small>
    }
    if @is_mine_to_answer {
      <div class="turn-buttons">
        <MoveButton race={race} move={:accept(offer)} class="deal">
          "{if offer.is_counter { "Pay" } else { "Take" }} {wording.coins(offer.price)}"
        </MoveButton>
        <MoveButton race={race} move={:call_off(offer)}>"Decline"</MoveButton>
      </div>
      if not offer.is_counter { <CounterOffer race={race} offer={offer}/> }
    } else if offer.involves(race.my_seat) {
      <MoveButton race={race} move={:call_off(offer)}>"Withdraw"</MoveButton>
    }
  </section>
}

view CounterOffer(race: RaceView, offer: Offer) {
  var wanted_price = offer.price + 1
  live purse = race.game.skaters[offer.payer].coins
  live price = min(@wanted_price, @purse)

  if @price > offer.price {
    <div class="turn-buttons">
      <MoveButton race={race} move={:counter(offer, @price)} class="small">
        "Ask for {@price} instead"
      </MoveButton>
      <PricePicker
        label="your price"
        price={@price}
        least={offer.price + 1}
        most={@purse}
        on.change={@wanted_price = value}
      />
    </div>
  }
}

fn terms(race: RaceView, offer: Offer) -> Text {
  price = wording.coins(offer.price)
  (payer, paid) = (race.racers[offer.payer].name, race.racers[offer.paid].name)
  match (offer.is_counter, race.my_seat == offer.payer, race.my_seat == offer.paid) {
    (false, true, _) => "You've offered {paid} {price} to stand still."
    (false, _, true) => "{payer} offers you {price} to stand still for a turn."
    (false, _, _) => "{payer} offers {paid} {price} to stand still."
    (true, true, _) => "{paid} will stand still if you pay {price}."
    (true, _, true) => "You've asked {payer} for {price} to stand still."
    (true, _, _) => "{paid} asks {payer} for {price} to stand still."
  }
}

// Tells the rival what the payer stands to gain.
fn stakes(game: Game, payer: Str, offer: Offer) -> Text {
  route = lookahead.best_braked_by(game, offer.payer, offer.paid)
    else return "{payer} has no quick route to a flag with you as the brake."

  prize = if lookahead.has_won_by(game, offer.payer, route.slides) { ", and win" } else { "" }
  slides = route.slides.size.with_noun("slide", "slides")
  "With you as a brake, {payer} could reach the flag on {route.flag.name()} in {slides}{prize}."
}
