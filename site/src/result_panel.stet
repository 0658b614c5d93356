// How a race ended.
import icons { Icon }
import router
import ../../share/game { Ending }
import ../../src/lobby
import ../../src/races { RaceView }
import ./pieces { Portrait }
import ./wording

table reason(ending: Ending) -> Str {
  :three_flags => "First to stop on three flags."
  :thaw        => "The ice has thawed. The most flags wins, and then the most coins."
  :walkover    => "Everyone else has gone home."
}

pub view ResultPanel(race: RaceView, ending: Ending) {
  <section class="card panel result">
    <div class="podium">
      for winner in wording.winners(race) { <Portrait racer={winner}/> }
    </div>
    <h2 role="status"><Icon name={icons.trophy}/> {wording.status(race)}</h2>
    <p class="muted">{reason(ending)}</p>
    <button
      class="primary"
      on.click={
        id = await Server.lobby.rematch(race.id)
        router.push("/races/{id}")
      }
    >
      if race.has_rematch { "Join the rematch" } else { "Host a rematch" }
    </button>
    <a href="/">"Back to your races"</a>
  </section>
}
