import ../../share/course { Seat }
import ../../share/game { Turn }
import ../../share/lookahead { scramble, slides_to_win }

type LateRound = Int where 25 <= it <= 30

test "wherever the skaters stand, a rival is warned just when they could be the brake for a win" (
  seed: Int,
  round: LateRound,
  turn: Seat,
) {
  set_time_limit(2m)
  game = Game { ..scramble(seed), turn: Turn { round, seat: turn } }
  for paid in 1..6 {
    warning = stakes(game, "Bo", Offer { payer: 0, paid, price: 1, round: 1 })
    expect match slides_to_win(game, paid) {
      some(count) => warning.ends_with(" in {count.with_noun("slide", "slides")}, and win.")
      none => not warning.contains("win")
    }
  }
}
