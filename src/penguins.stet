// Penguins are skaters that the server plays. A pond with only two on it has few brakes, so they
// make up the numbers. They go through the same rules as anyone else.
import random
import ../share/course { Seat }
import ../share/game { Game, Move, Offer }
import ../share/lookahead { Route }
import ./events { in_latest_heat, may_lack_part_of_turn }
import ./race { Player, Race, buys_a_win }

const names: List<Text> = ["Waddles", "Pebble", "Flipper", "Sardine", "Tuxedo", "Krill"]

// Long enough for people to follow what's happening.
const thinking_time = 1.5s

pub fn newcomer(race: Race) -> Player {
  names.map(name => Player.penguin(name)).first_where(penguin => not race.players.has(penguin))
    else panic("there are more names than a race has room for")
}

pub data Cue { seat: Seat, at: Moment }

// Returns which penguin has something to do, and when.
pub fn next_cue(race: Race, game: Game) -> Cue? {
  for offer in game.offers {
    if race.is_penguin(offer.awaits()) {
      return Cue { seat: offer.awaits(), at: race.last_move_at + thinking_time }
    }
  }

  seat = game.turn.seat
  if not race.is_penguin(seat) or game.skaters[seat].is_frozen { return none }

  // Sliding would end its offer, so it gives a person a while to answer.
  delay = if race.is_penguin_waiting(game) { race.pace.turn_time / 4 } else { thinking_time }
  Cue { seat, at: race.last_move_at + delay }
}

pub fn choose_move(race: Race, game: Game, seat: Seat) -> Move {
  if game.offers.first_where(it => it.awaits() == seat) is some(offer) {
    if offer.is_counter and race.penguin_refuses(game, offer) { return :call_off(offer) }
    return answer(game, offer)
  }

  route =
    lookahead.to_flags(game, seat).first() else return wander(game, seat, race.last_move_at.ms())

  // A run of tips mustn't make it forget its offer, and spend its turn on making another.
  has_bargained = may_lack_part_of_turn(race.events) or in_latest_heat(race.events).any(event => {
    event.round == game.turn.round and event.deed is :proposed(offer) and offer.payer == seat
  })

  if not has_bargained and bid_for(game, seat, route) is some(bid) { return bid }
  :slide(route.slides[0].direction)
}

// A brake is worth more to someone who is nearer to winning.
fn going_rate(game: Game, payer: Seat) -> Int { 2 + 2 * game.skaters[payer].flags.size }

fn bid_for(game: Game, seat: Seat, route: Route) -> Move? {
  rival = try route.slides[1..].filter_map(slide => slide.brake).first()
  price = min(going_rate(game, seat), game.skaters[seat].coins)
  if price > 0 and game.offer_refusal(seat, rival) is none { :offer(rival, price) } else { none }
}

fn answer(game: Game, offer: Offer) -> Move {
  if offer.is_counter {
    is_fair = offer.price <= going_rate(game, offer.payer) + 2
    return if is_fair { :accept(offer) } else { :call_off(offer) }
  }

  match asking_price(game, offer) {
    some(price) if price <= offer.price => :accept(offer)
    some(price) if price <= game.skaters[offer.payer].coins => :counter(offer, price)
    else => :call_off(offer)
  }
}

// No price makes a penguin give up a flag that's one slide away, or help someone to win in two.
fn asking_price(game: Game, offer: Offer) -> Int? {
  if buys_a_win(game, offer) { return none }

  match lookahead.to_flags(game, offer.paid).first()?.slides.size {
    some(1) => none
    some(2) => going_rate(game, offer.payer) + 2
    else => going_rate(game, offer.payer)
  }
}

fn wander(game: Game, seat: Seat, seed: Int) -> Move {
  var rng = random.new(seed)
  slide = rng.choice(lookahead.open_slides(game, seat)) else return :stand
  :slide(slide.direction)
}
