// The rules of the race, as tests of a game before and after one move. They're written apart from
// the code that makes the moves, so that one slip can't change both.
part referee/cups
part referee/moves
part referee/offers
part referee/start
part referee/tips

import ./course { Course, Seat }
import ./cup { Cup, Score }
import ./game { Coins, Game, Move, Offer, Price, Skater, Turn }
import ./pond { Coordinate, Direction, Pond, Square, is_last_free_square }

pub fn are_apart_on_ice(game: Game) -> Bool {
  for seat, skater in game.skaters {
    if not game.course.pond.is_ice(skater.square) { return false }
    for earlier in 0..seat {
      if game.skaters[earlier].square == skater.square { return false }
    }
  }

  true
}

pub fn skaters_stay_apart(before: Game, after: Game) -> Bool {
  are_apart_on_ice(after) or not are_apart_on_ice(before)
}

// All that a move takes for granted about the game that it's made in.
pub fn is_playable(game: Game) -> Bool {
  offers_are_good(game)
    and game.skaters.sum(skater => Int(skater.coins)) == 10 * game.skaters.size
    and not game.skaters[game.turn.seat].has_left
}

pub fn stays_playable(before: Game, after: Game) -> Bool {
  is_playable(after) or not is_playable(before)
}

pub fn is_same_race(before: Game, after: Game) -> Bool {
  after.course == before.course
    and after.skaters.size == before.skaters.size
    and after.first == before.first
}

// A round goes from the first seat upward, and then through the seats below that.
fn skates_before(game: Game, seat: Int, other: Int) -> Bool {
  if (seat < game.first) == (other < game.first) { seat < other } else { other < game.first }
}

// The turn passes to the next skater who is still racing, and skips nobody else.
pub fn turns_go_round(before: Game, after: Game) -> Bool {
  (from, to) = (before.turn, after.turn)
  if to == from { return true }

  wraps = to.seat <= from.seat
  to.round == from.round + (if skates_before(before, from.seat, to.seat) { 0 } else { 1 })
    and each_skater(before, after, (seat, _, now) => {
      is_skipped = if wraps {
        seat > from.seat or seat < to.seat
      } else {
        from.seat < seat < to.seat
      }

      if seat == to.seat { not now.has_left } else { now.has_left or not is_skipped }
    })
}

// A skater moves only on their own turn, which that ends, and only to the last free square.
pub fn slides_are_fair(before: Game, after: Game) -> Bool {
  pond = before.course.pond
  taken = before.skaters.map(skater => skater.square)
  each_skater(before, after, (seat, was, now) => {
    now.square == was.square
      or (seat == before.turn.seat
        and after.turn != before.turn
        and Direction.all.any(way => is_last_free_square(pond, taken, was.square, way, now.square)))
  })
}

// A skater gains a flag just when they stop on one that they don't have, and never loses one.
pub fn flags_are_earned(before: Game, after: Game) -> Bool {
  each_skater(before, after, (_, was, now) => {
    is_on_new_flag = before.course.flags.has(now.square) and not was.flags.has(now.square)
    if now.square != was.square and is_on_new_flag {
      now.flags == was.flags + [now.square]
    } else {
      now.flags == was.flags
    }
  })
}

// A tip is the only way in which coins move without a freeze.
pub fn deals_are_whole(before: Game, after: Game) -> Bool {
  is_tipless(before, after) or any_seat(before, sender => is_tip_from(before, after, sender))
}

// Either no coins move and nobody is frozen, or an open offer is carried out in full.
pub fn is_tipless(before: Game, after: Game) -> Bool {
  each_skater(before, after, (_, was, now) => is_outside_deal(was, now))
    or before.offers.any(offer => is_carried_out(before, after, offer))
}

pub fn is_carried_out(before: Game, after: Game, offer: Offer) -> Bool {
  offer.payer != offer.paid
    and max(offer.payer, offer.paid) < before.skaters.size
    and not after.offers.has(offer)
    and each_skater(before, after, (seat, was, now) => {
      if seat == offer.paid {
        now.coins == was.coins + offer.price and now.is_frozen and not was.is_frozen
      } else if seat == offer.payer {
        now.coins == was.coins - offer.price and now.is_frozen == was.is_frozen
      } else {
        is_outside_deal(was, now)
      }
    })
}

// Whether the skater whose turn it was has made a deal. A tip changes a purse, but freezes nobody.
pub fn has_dealt(before: Game, after: Game) -> Bool {
  befell(before, after, before.turn.seat, (was, now) => now.coins != was.coins)
    and not each_skater(before, after, (_, was, now) => was.is_frozen or not now.is_frozen)
}

fn is_outside_deal(was: Skater, now: Skater) -> Bool {
  now.coins == was.coins and (was.is_frozen or not now.is_frozen)
}

// A frozen skater keeps their square, and thaws just when their own turn ends.
pub fn frozen_skaters_stay(before: Game, after: Game) -> Bool {
  each_skater(before, after, (seat, was, now) => {
    has_sat_out = before.turn.seat == seat and after.turn != before.turn
    not was.is_frozen or (now.square == was.square and now.is_frozen != has_sat_out)
  })
}

// A snowman never comes back to life, or moves.
pub fn leavers_stay_out(before: Game, after: Game) -> Bool {
  each_skater(before, after, (_, was, now) => {
    not was.has_left or (now.has_left and now.square == was.square)
  })
}

pub fn offers_lapse(before: Game, after: Game) -> Bool {
  each_skater(before, after, (seat, was, now) => {
    now.square == was.square
      or after.offers.all(offer => offer.payer != seat and offer.paid != seat)
  })
}

pub fn coins_are_kept(before: Game, after: Game) -> Bool {
  after.skaters.sum(skater => Int(skater.coins)) == before.skaters.sum(skater => Int(skater.coins))
}

// Whether this could happen without `seat` doing anything. They don't move, leave, tip or name a
// price, and any deal of theirs is on terms that they had named.
pub fn leaves_alone(before: Game, after: Game, seat: Int) -> Bool {
  was = before.skaters.get(seat) else return false
  now = after.skaters.get(seat) else return false
  now.square == was.square
    and now.has_left == was.has_left
    and after.offers.all(offer => not is_named_by(offer, seat) or before.offers.has(offer))
    and (is_outside_deal(was, now)
      or any_seat(before, sender => sender != seat and is_tip_from(before, after, sender))
      or before.offers.any(
        offer => is_named_by(offer, seat) and is_carried_out(before, after, offer)
      ))
}

fn is_named_by(offer: Offer, seat: Int) -> Bool {
  seat == if offer.is_counter { offer.paid } else { offer.payer }
}

pub fn is_finished(game: Game) -> Bool {
  game.skaters.any(skater => skater.flags.size >= 3)
    or game.turn.round > 30
    or game.skaters.count(skater => not skater.has_left) <= 1
}

pub fn result_stands(before: Game, after: Game) -> Bool {
  after == before or not is_finished(before)
}

fn each_skater(before: Game, after: Game, holds: fn(Int, Skater, Skater) -> Bool) -> Bool {
  if after.skaters.size != before.skaters.size { return false }
  for seat in 0..before.skaters.size {
    if not holds(seat, before.skaters[seat], after.skaters[seat]) { return false }
  }

  true
}
