// The limit on how many races one account can start, since the server plays and keeps them all.
import calls

const max_starts = 100
const counts_for = 24h

// A cup has one of these for each of its heats, all from when it started.
pub data Start { race_id: Text, at: Moment, heat: Int = 1 }

// Returns those of an account's starts that still count, and the new one for each of its heats.
pub fn with_another(earlier: [Start], start: Start, heats: Int = 1) -> List<Start> {
  require heats >= 1
  claim succeeds == (earlier.count(it => start.at < it.at + 24h) + heats <= 100)
  claim if succeeds {
    every heat in 1..=heats { result.has(Start { ..start, heat }) }
  }

  counted = earlier.filter(it => start.at < it.at + counts_for)
  if counted.size + heats > max_starts {
    if heats > 1 {
      fail calls.invalid("That cup would take you past {max_starts} races in 24 hours.")
    }

    fail calls.invalid("You've started {max_starts} races in the last 24 hours. Try again later.")
  }

  counted + List.filled_by(heats, i => Start { ..start, heat: i + 1 })
}
