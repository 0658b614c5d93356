// How a race or a cup ended.
import icons { Icon }
import router
import ../../share/game { Ending }
import ../../src/lobby
import ../../src/races { RaceView }
import ./pieces { Portrait }
import ./progress
import ./wording

table reason(ending: Ending) -> Str {
  :three_flags => "First to stop on three flags."
  :thaw        => "The ice has thawed. The most flags wins, and then the most coins."
  :walkover    => "Everyone else has gone home."
}

fn reason_for(race: RaceView, ending: Ending) -> Str {
  cup = race.cup else return reason(ending)
  if cup.still_in(race.game) < 2 { return reason(:walkover) }
  "The most points wins the cup, and then the most coins."
}

pub view ResultPanel(race: RaceView, ending: Ending) {
  <section class="card panel result">
    <div class="podium">
      for winner in progress.winners(race) { <Portrait racer={winner}/> }
    </div>
    <h2 role="status"><Icon name={icons.trophy}/> {wording.status(race)}</h2>
    <p class="muted">{reason_for(race, ending)}</p>
    <button
      class="primary"
      on.click={
        id = await Server.lobby.rematch(race.id)
        router.push("/races/{id}")
      }
    >
      if race.has_rematch { "Join the rematch" } else { "Host a rematch" }
    </button>
    <a href="/">"Back to your races"</a>
  </section>
}
