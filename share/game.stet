// A race on the ice. It knows skaters only by their seats and has no secrets, so the page gets all
// of it. Every change goes through `Game.play`, which is proved to satisfy referee.stet.
part deals
part tips
part turns

import ./course { Course, Seat, flags_to_win, max_skaters, start_square }
import ./pond { Direction, Square }
import ./referee
import ./refusal { Refusal }

// The ice thaws after this round, so that every race ends.
pub const last_round = 30

pub const starting_coins = 10
const most_coins = starting_coins * max_skaters

pub type Coins = Int where 0 <= it <= most_coins
pub type Price = Int where 1 <= it <= most_coins, "Choose from 1 to 60 coins."

pub data Skater {
  square: Square,
  coins: Coins = starting_coins,
  flags: List<Square> = [],  // The ones that they've collected.
  is_frozen: Bool = false,   // They've been paid to stand still through their next turn.
  has_left: Bool = false,    // Someone who leaves stays on the ice, as a snowman.
}

pub type Round = Int where 1 <= it <= last_round + 1

// Nobody moves during a turn, so a page that names the right one has everyone's right square.
pub data Turn { round: Round = 1, seat: Seat = 0 }

// Terms on which `payer` would pay `paid` to stand still. A counter-offer is a price that `paid`
// has named. The round tells an offer from an earlier one on the same terms, which has lapsed.
pub data Offer { payer: Seat, paid: Seat, price: Price, round: Round, is_counter: Bool = false }

pub data Game {
  course: Course,
  skaters: List<Skater>,
  offers: List<Offer> = [],
  turn: Turn = Turn {},
  first: Seat = 0,  // Each round begins here, and goes round the seats.
} where turn.seat < skaters.size <= max_skaters and first < skaters.size

// An answer repeats the whole offer, so nobody agrees to terms that they haven't seen.
pub type Move =
  | slide(Direction)
  | stand
  | leave
  | offer(rival: Seat, price: Price)
  | counter(offer: Offer, price: Price)
  | accept(Offer)
  | call_off(Offer)
  | tip(rival: Seat, amount: Price)

pub fn Game.new(course: Course, skater_count: Int) -> Game {
  require 1 <= skater_count <= max_skaters
  claim referee.are_apart_on_ice(result)

  skaters = List.filled_by(skater_count, seat => Skater { square: start_square(course.pond, seat) })
  Game { course, skaters }
}

// Whoever was first goes last, and everyone keeps their coins. `leavers` have gone since this
// ended.
pub fn Game.next_heat(self, leavers: [Seat]) -> Game {
  claim referee.is_next_heat(self, result)
  claim referee.coins_are_kept(self, result) and referee.are_apart_on_ice(result)
  claim every seat, skater in result.skaters {
    skater.has_left == (@skaters[seat].has_left or leavers.has(seat))
  }

  first = if @first + 1 < @skaters.size { @first + 1 } else { 0 }
  var next = Game {
    course: copy @course,
    skaters: copy @skaters,
    turn: Turn { seat: first },
    first,
  }

  next.skaters = List.filled_by(@skaters.size, seat => Skater {
    square: start_square(@course.pond, next.position(seat)),
    coins: @skaters[seat].coins,
    has_left: @skaters[seat].has_left or leavers.has(seat),
  })

  if next.skaters[first].has_left { next.turn.seat = next.next_seat() }
  next
}

// How many skaters, snowmen included, come before this one in each round.
pub fn Game.position(self, seat: Seat) -> Int {
  if seat >= @first { seat - @first } else { seat - @first + @skaters.size }
}

// Whether a skater's turn in this round is already over.
fn Game.has_had_turn(self, seat: Seat) -> Bool { @position(seat) < @position(@turn.seat) }

pub fn Game.play(edit self, seat: Seat, move: Move) {
  require seat < @skaters.size
  claim if fails { identical(self, old self) }
  claim referee.is_same_race(old self, self)
  claim referee.skaters_stay_apart(old self, self)
  claim referee.turns_go_round(old self, self)
  claim @turn == old @turn or seat == old @turn.seat
  claim referee.slides_are_fair(old self, self)
  claim referee.flags_are_earned(old self, self)
  claim referee.deals_are_whole(old self, self)
  claim referee.is_tipless(old self, self) != (move is :tip(_, _) and succeeds)
  claim referee.has_dealt(old self, self)
    == (succeeds and move is :accept(offer) and offer.involves(old @turn.seat))
  claim referee.frozen_skaters_stay(old self, self)
  claim referee.offers_lapse(old self, self)
  claim referee.coins_are_kept(old self, self)
  claim referee.result_stands(old self, self)
  claim every other in 0..@skaters.size {
    other == seat or referee.leaves_alone(old self, self, other)
  }

  // Nobody is made poorer by someone else, except one who takes the very offer that they made.
  claim every other, was in old @skaters {
    other == seat
      or @skaters[other].coins >= was.coins
      or (move is :accept(offer)
        and (old @offers).has(offer)
        and offer.payer == other
        and not offer.is_counter)
  }

  claim referee.offers_stay_good(old self, self)
  claim referee.offers_are_made_in_turn(old self, self)
  claim referee.offers_last_until_they_lapse(old self, self)
  claim every offer in old @offers {
    seat == offer.payer or seat == offer.paid or referee.leaves_offer_alone(old self, self, offer)
  }

  claim referee.leavers_stay_out(old self, self)
  claim if not (old @skaters)[old @turn.seat].has_left { not @skaters[@turn.seat].has_left }

  // A move is made just when it's allowed, and does what was asked.
  claim succeeds == referee.is_allowed(old self, seat, move)
  claim if succeeds { referee.is_made(old self, self, seat, move) }
  claim if move is :slide(direction) and (old self).may_slide(seat) {
    @skaters[seat].square == (old self).landing(seat, direction)
  }

  // A turn uses up one of its own skater's slides, unless they're frozen, and nobody else's.
  claim if move is :slide(_) | :stand and succeeds {
    every other in 0..@skaters.size {
      (old self).slides_left(other) - @slides_left(other)
        == if (old self).may_slide(other) { 1 } else { 0 }
    }
  }

  if @is_over() { fail Refusal.race_is_over }
  if @skaters[seat].has_left { fail Refusal.you_have_left }

  match move {
    :slide(direction) => @slide(seat, direction)
    :stand => @stand(seat)
    :leave => @leave(seat)
    :offer(rival, price) => @make_offer(seat, rival, price)
    :counter(offer, price) => @counter(seat, offer, price)
    :accept(offer) => @accept(seat, offer)
    :call_off(offer) => @call_off(seat, offer)
    :tip(rival, amount) => @tip(seat, rival, amount)
  }
}

// The claims above excuse a call that panics or never ends, so this one rules that out for any game
// that the server can hold. Nothing has to call it.
pub fn play_always_answers(edit game: Game, seat: Seat, move: Move) {
  require seat < game.skaters.size and referee.is_playable(game)
  claim never panics
  claim terminates

  game.play(seat, move)
}

pub fn Game.may_slide(self, seat: Seat) -> Bool {
  seat == @turn.seat and not (@is_over() or @skaters[seat].is_frozen or @skaters[seat].has_left)
}

// How many more times a skater can slide before the thaw.
pub fn Game.slides_left(self, seat: Seat) -> Int {
  claim if @ending() == :thaw { result == 0 }

  if @turn.round > last_round or @skaters[seat].has_left { return 0 }
  turns = last_round - @turn.round + (if @has_had_turn(seat) { 0 } else { 1 })
  if @skaters[seat].is_frozen and turns > 0 { turns - 1 } else { turns }
}

pub fn Game.landing(self, seat: Seat, direction: Direction) -> Square {
  @course.pond.slide(@skaters[seat].square, direction, @skaters.map(skater => skater.square))
}

pub fn Game.has_flag_for(self, seat: Seat, square: Square) -> Bool {
  @course.flags.has(square) and not @skaters[seat].flags.has(square)
}

pub type Ending = three_flags | thaw | walkover

pub fn Game.ending(self) -> Ending? {
  claim (result == :three_flags) == any skater in @skaters { skater.flags.size >= 3 }
  claim if result == :thaw { @turn.round == 31 }
  claim if result == :walkover { @skaters.count(skater => not skater.has_left) <= 1 }

  if @skaters.any(skater => skater.flags.size >= flags_to_win) { return :three_flags }
  if @skaters.count(skater => not skater.has_left) < 2 { return :walkover }
  if @turn.round > last_round { return :thaw }
  none
}

pub fn Game.is_over(self) -> Bool {
  claim result == referee.is_finished(self)

  @ending() is not none
}
