// The story of a race so far.
import tab
import widgets/toasts
import ../../share/course { Seat }
import ../../src/events { Deed, Event }
import ../../src/races { RaceView }
import ./wording

pub view PlayByPlay(race: RaceView, events: List<Event>) {
  <section class="card panel story">
    <h2>"Play-by-play"</h2>
    if events.is_empty() {
      <p class="muted">"The ice is smooth. Nobody has moved yet."</p>
    }
    <ol tabindex="0" aria-label="Moves, latest first">
      for event in events.reversed() {
        <li
          class="color-{race.racers[event.seat].color}"
          class.notable={event.deed is :agreed(_) | :slid(_, _, true) | :began_heat(_)}
        >
          <span>{sentence(race, event)}</span>
          <small class="muted">
            {
              if event.deed is :left_in_break | :tipped_in_break(_, _) {
                "Break"
              } else {
                "Round {event.round}"
              }
            }
          </small>
        </li>
      }
    </ol>
  </section>
}

// As many as the page shows at once.
const most_waiting = 3

// An offer's card vanishes when it's answered, so whoever was waiting is told how. So is whoever
// gets a tip.
pub view Announcer(race: RaceView, events: List<Event>) {
  var last_seen = events.last()?.number else 0
  var waiting: List<Text> = []

  // The words are kept, since the event may have made way by the time that the tab is shown.
  task announce {
    restart on events, tab.visible

    for event in events.filter(it => it.number > @last_seen and it.seat != race.my_seat) {
      if is_news_for(race.my_seat, event.deed) { @waiting.push(sentence(race, event)) }
      if @waiting.size > most_waiting { @waiting.remove(0) }
    }

    @last_seen = events.last()?.number else 0
    if tab.visible {
      for notice in replace(edit @waiting, []) { toasts.show(notice) }
    }
  }
}

fn is_news_for(seat: Seat, deed: Deed) -> Bool {
  match deed {
    :agreed(offer) | :called_off(offer) => offer.involves(seat)
    :tipped(rival, _) | :tipped_in_break(rival, _) => rival == seat
    else => false
  }
}

fn sentence(race: RaceView, event: Event) -> Text {
  names = race.racers.map(racer => racer.name)
  who = names[event.seat]
  match event.deed {
    :slid(direction, end, false) => "{who} slid {direction.label} to {end.name()}."
    :slid(direction, end, true) => "{who} slid {direction.label} and took the flag on {end.name()}!"
    :began_heat(heat) => "Heat {heat} began, with {who} to skate first."
    :stood => "{who} stood still."
    :sat_out => "{who} stood still, as agreed."
    :ran_out_of_time => "{who} ran out of time."
    :left | :left_in_break => "{who} went home, and left a snowman."
    :proposed(offer) if offer.is_counter =>
      "{who} asked {names[offer.payer]} for {wording.coins(offer.price)}."
    :proposed(offer) => "{who} offered {names[offer.paid]} {wording.coins(offer.price)}."
    :agreed(offer) => "Deal! {names[offer.payer]} paid {names[offer.paid]} {wording.coins(offer.price)} to stand still."
    :called_off(offer) => {
      verb = if event.seat == offer.awaits() { "declined" } else { "withdrew" }
      "{who} {verb} a deal for {wording.coins(offer.price)}."
    }
    :tipped(rival, amount) | :tipped_in_break(rival, amount) =>
      "{who} tipped {names[rival]} {wording.coins(amount)}."
  }
}
