// The break between a cup's heats: who won the last, and who is ready for the next.
import ../../src/races { RaceView }
import ../../src/racing
import ./countdown { Countdown }
import ./pieces { Portrait }
import ./progress
import ./skater_name { SkaterName }
import ./wording

pub view BreakPanel(race: RaceView) {
  live winners = progress.heat_winners(race)
  live still_in = race.racers.filter(racer => not progress.has_left(race, racer.seat))

  <section class="card panel result">
    <div class="podium">
      for winner in @winners { <Portrait racer={winner}/> }
    </div>
    <h2 role="status">{wording.outcome(race, @winners, "heat {race.heat}")}</h2>
  </section>
  <section class="card panel turn" class.mine={progress.awaits_my_ready(race)}>
    <div class="row">
      <h2 aria-live="polite">{wording.status(race)}</h2>
      <Countdown ends={race.turn_ends}/>
    </div>
    <ul class="readiness">
      for racer in @still_in {
        <li>
          <Portrait racer={racer}/>
          <div class="who"><SkaterName name={racer.name}/></div>
          if progress.is_ready(race, racer) {
            <span class="badge success">"Is ready"</span>
          } else {
            <span class="badge">"Not yet"</span>
          }
        </li>
      }
    </ul>
    if progress.has_left(race, race.my_seat) {
      <p class="muted">"You've left this cup, but you can watch it."</p>
    } else if progress.awaits_my_ready(race) {
      <button class="primary" on.click={await Server.racing.ready(race.id, race.heat)}>
        "Ready"
      </button>
    }
    <small class="muted">"The next heat begins once everyone is ready, or the time is up."</small>
  </section>
}
