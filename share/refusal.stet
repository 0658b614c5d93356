// Why a move isn't allowed, in the words that the player is shown.
pub table Refusal | message: Str {
  race_is_over | "This race is over."
  you_have_left | "You've left this race."
  not_your_turn | "It isn't your turn."
  way_is_blocked | "There's no room to slide that way."
}
