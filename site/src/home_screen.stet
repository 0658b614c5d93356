// The first screen has the races that someone is in, and the ways to get into another.
import router
import ../../src/lobby
import ../../src/races { RaceView }
import ./ice { Ice }
import ./layout { Field, Shell }
import ./past_races { PastRaces }
import ./pieces { Flags, Skaters }
import ./progress
import ./wording

view HomeScreen() at "/" in Shell {
  live open_races = await Server.races.open()
  live finished = await Server.races.finished()

  <main class="flow">
    <h1>"Your races"</h1>
    if @open_races.is_empty() {
      <p class="empty">"The ice is empty. Host a race, or join one with a friend's code."</p>
    } else {
      <ul class="race-cards">
        for race in @open_races key race.id { <RaceCard race={race}/> }
      </ul>
    }
    <div class="columns">
      <HostForm/>
      <CodeForm/>
    </div>
    if not @finished.is_empty() { <PastRaces finished={@finished}/> }
  </main>
}

view RaceCard(race: RaceView) {
  live needs_me = race.has_started
    and (race.game.may_slide(race.my_seat)
      or progress.has_offer_to_answer(race)
      or progress.awaits_my_ready(race))

  <li>
    <a class="card race-card" href="/races/{race.id}">
      <Ice pond={race.game.course.pond} aria-hidden="true">
        <Flags game={race.game} racers={race.racers} viewer={race.my_seat}/>
        <Skaters game={race.game} racers={race.racers}/>
      </Ice>
      <h2>{race.title}</h2>
      if race.cup is some(cup) {
        <strong>
          {if race.has_started { wording.heat(cup) } else { wording.cup_length(cup) }}
        </strong>
      }
      <small class="muted">
        {wording.list(progress.in_skating_order(race).map(racer => racer.name))}
      </small>
      <span class="badge" class.primary={@needs_me}>{wording.status(race)}</span>
    </a>
  </li>
}

view HostForm() {
  <form
    class="card"
    on.submit={
      id = await Server.lobby.host(form)
      router.push("/races/{id}")
    }
  >
    <hgroup>
      <h2>"Host a race"</h2><p>"You set the flags, and invite up to five friends."</p>
    </hgroup>
    <Field label="Race name" name="title" placeholder="The Friday Freeze" required/>
    <button class="primary">"Set the flags"</button>
  </form>
}

view CodeForm() {
  <form
    class="card"
    on.submit={
      id = await Server.lobby.join(form)
      router.push("/races/{id}")
    }
  >
    <hgroup><h2>"Join a race"</h2><p>"Your host has a code for you."</p></hgroup>
    <Field
      label="Race code"
      name="code"
      placeholder="ABCD-2345"
      required
      autocomplete="off"
      autocapitalize="characters"
    />
    <button>"Join the race"</button>
  </form>
}
