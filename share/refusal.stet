// Why a move isn't allowed, in the words that the player is shown.
pub table Refusal      | message: Str {
  race_is_over         | "This race is over."
  you_have_left        | "You've left this race."
  not_your_turn        | "It isn't your turn."
  way_is_blocked       | "There's no room to slide that way."
  you_are_frozen       | "You've been paid to stand still this turn."
  not_a_rival          | "You can only pay a rival who is still racing."
  rival_is_frozen      | "They're already frozen, so there's no need to pay them."
  no_turn_left         | "They have no turn left, so there's no need to pay them."
  already_bargaining   | "You already have an offer open with them."
  too_few_coins        | "There aren't that many coins in the payer's pocket."
  offer_is_gone        | "That offer is no longer open."
  too_late_to_call_off | "That offer has already been answered, or has lapsed."
  not_yours_to_answer  | "That offer isn't yours to answer."
  price_is_not_higher  | "Ask for more than they offered, or accept their offer."
  nobody_to_tip        | "You can only tip a rival who is still in."
  tip_is_too_large     | "You don't have that many coins."
}
