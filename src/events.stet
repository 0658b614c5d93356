// What has happened in a race, for its play-by-play.
import ../share/course { Seat }
import ../share/game { Game, Move, Offer, Price, Round }
import ../share/pond { Direction, Square }

pub type Deed =
  | slid(direction: Direction, end: Square, took_flag: Bool)
  | stood
  | sat_out
  | ran_out_of_time
  | left
  | proposed(Offer)
  | agreed(Offer)
  | called_off(Offer)
  | began_heat(Int)  // Its event has the seat of whoever skates first.
  | left_in_break
  | tipped(rival: Seat, amount: Price)
  | tipped_in_break(rival: Seat, amount: Price)

pub data Event { key number: Int, round: Round, seat: Seat, deed: Deed }

pub fn deed_of(move: Move, seat: Seat, before: Game, is_overdue: Bool) -> Deed {
  match move {
    :slide(direction) => {
      end = before.landing(seat, direction)
      :slid(direction, end, before.has_flag_for(seat, end))
    }
    :stand if before.skaters[seat].is_frozen => :sat_out
    :stand => if is_overdue { :ran_out_of_time } else { :stood }
    :leave => :left
    :offer(rival, price) =>
      :proposed(Offer { payer: seat, paid: rival, price, round: before.turn.round })
    :counter(offer, price) => :proposed(Offer { ..offer, price, is_counter: true })
    :accept(offer) => :agreed(offer)
    :call_off(offer) => :called_off(offer)
    :tip(rival, amount) => :tipped(rival, amount)
  }
}

// Each heat counts its rounds from 1, so a round only names an event among these.
pub fn in_latest_heat(events: [Event]) -> [Event] {
  events[(events.find_last_where(event => event.deed is :began_heat(_)) else 0)..]
}

// Offers can be made and withdrawn without end, so a race keeps only its latest events.
const events_kept = 60

// Whether so much has happened in this turn that its first events may have made way.
pub fn may_lack_part_of_turn(events: [Event]) -> Bool {
  events.size == events_kept and not events.any(event => {
    event.deed is :slid(_, _, _) | :stood | :sat_out | :ran_out_of_time | :began_heat(_)
  })
}

pub fn record(edit events: List<Event>, round: Round, seat: Seat, deed: Deed) {
  number = (events.last()?.number else 0) + 1
  events.push(Event { number, round, seat, deed })
  if events.size > events_kept { events.remove(0) }
}

test "the oldest events make way for new ones" {
  var events = List<Event>()
  for _ in 0..62 { record(edit events, 1, 0, :stood) }
  expect events.size == 60 and events[0].number == 3 and events[59].number == 62
}
