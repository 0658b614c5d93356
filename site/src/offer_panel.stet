// Where a player sees which rivals would make useful brakes, and offers them coins.
import icons { Icon }
import ../../share/lookahead { Hint, Route, worth_paying_for }
import ../../src/races { RaceView, Racer }
import ./moves { MoveButton }
import ./pieces { Portrait }
import ./price_picker { PricePicker }
import ./progress
import ./skater_name { SkaterName }
import ./steering { steering }
import ./wording

pub view OfferPanel(race: RaceView, aim: steering) {
  var wanted_price = 2
  live purse = race.game.skaters[race.my_seat].coins
  live price = min(@wanted_price, @purse)
  live may_offer = race.game.may_slide(race.my_seat) and @purse > 0
  live rivals = progress.in_skating_order(race)
    .filter(it => it.seat != race.my_seat and not progress.has_left(race, it.seat))

  <section class="card panel">
    <div class="row">
      <h2>"Pay for a brake"</h2>
      if @may_offer {
        <PricePicker
          label="your offer"
          price={@price}
          least={1}
          most={@purse}
          on.change={@wanted_price = value}
        />
      }
    </div>
    <ul class="rivals">
      for rival in @rivals {
        <RivalRow
          race={race}
          aim={aim}
          rival={rival}
          price={if @may_offer { @price } else { none }}
        />
      }
    </ul>
    if @purse == 0 {
      <small class="muted">"You're out of coins. Stand still for someone to earn more."</small>
    } else if not @may_offer {
      <small class="muted">"You can make offers on your turn, before you slide."</small>
    }
  </section>
}

view RivalRow(race: RaceView, aim: steering, rival: Racer, price: Int?) {
  live useful = worth_paying_for(aim.routes, rival.seat)
  live is_frozen = race.game.skaters[rival.seat].is_frozen

  <li>
    <Portrait racer={rival} is_frozen={@is_frozen}/>
    <div class="who">
      <SkaterName name={rival.name}/>
      <div class="route-choices">
        if @useful.is_empty() { <small class="muted">"No route needs them"</small> }
        for route in @useful key route.flag.name() {
          <RouteButton route={route} rival={rival} aim={aim}/>
        }
      </div>
    </div>
    if @is_frozen {
      <span class="badge primary">"Frozen"</span>
    } else if price is some(coins) and race.game.offer_refusal(race.my_seat, rival.seat) is none {
      <MoveButton
        race={race}
        move={:offer(rival.seat, coins)}
        class="small"
        aria-label="Offer {wording.coins(coins)} to {rival.name}"
      >
        "Offer {coins}"
      </MoveButton>
    }
  </li>
}

view RouteButton(route: Route, rival: Racer, aim: steering) {
  live hint = Hint { flag: route.flag, rival: rival.seat }
  live warning = if route.needs_two_deals(rival.seat) { ", needs two deals" } else { "" }

  <button
    class="route-choice"
    aria-pressed={aim.is_pressed(@hint)}
    on.click={aim.toggle_trace(@hint)}
  >
    <Icon name={icons.flag_triangle_right}/>
    "{route.flag.name()} in {route.slides.size} slides{@warning}"
  </button>
}
