// The limit on how many races one account can start, since the server plays and keeps them all.
import calls

const max_starts = 100
const counts_for = 24h

pub data Start { race_id: Text, at: Moment }

// Returns those of an account's starts that still count, and the new one.
pub fn with_another(earlier: [Start], take start: Start) -> List<Start> {
  claim succeeds == (earlier.count(it => start.at < it.at + 24h) < 100)

  counted = earlier.filter(it => start.at < it.at + counts_for)
  if counted.size >= max_starts {
    fail calls.invalid("You've started {max_starts} races in the last 24 hours. Try again later.")
  }

  counted + [start]
}
