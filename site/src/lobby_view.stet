// A race before it starts, while friends gather and the host sets the flags.
import browser
import icons { Icon }
import router
import widgets/dialog
import widgets/toasts
import ../../share/course { max_skaters }
import ../../share/cup { max_heats }
import ../../share/pace { Pace }
import ../../src/lobby
import ../../src/races { RaceView, Racer }
import ./course_editor { CourseEditor }
import ./pieces { Portrait }
import ./wording

pub view Lobby(race: RaceView) {
  live is_host = race.racers[race.my_seat].is_host

  <header>
    <hgroup>
      <h1>{race.title}</h1>
      <p>
        if @is_host {
          "Click the ice to plant or pull up a flag. Start when everyone's here."
        } else {
          "Your host is setting the flags, and will start the race."
        }
      </p>
    </hgroup>
  </header>
  <CourseEditor race={race} is_host={@is_host}/>
}

pub view LobbyPanels(race: RaceView) {
  live is_host = race.racers[race.my_seat].is_host

  <Invitation code={race.code}/>
  <Lineup race={race} is_host={@is_host}/>
  if @is_host { <HostControls race={race}/> } else { <GuestControls race={race}/> }
}

view Invitation(code: Text) {
  action copy_link() {
    skip if running

    if await Clipboard.write("{window.location.origin}/join/{code}") {
      toasts.show("The link is copied. Send it to your friends.", kind: :success)
    } else {
      toasts.show("The link couldn't be copied, so tell them the code instead.", kind: :error)
    }
  }

  <section class="card invitation">
    <div>
      <h2>"Race code"</h2>
      <p class="race-code">"{code[..4]}-{code[4..]}"</p>
    </div>
    <button on.click={copy_link()}><Icon name={icons.link}/>"Copy link"</button>
  </section>
}

view Lineup(race: RaceView, is_host: Bool) {
  fn remove(take racer: Racer) {
    if racer.player is :penguin(_)
        or await dialog.confirm(
          "Remove {racer.name}?",
          detail: "They won't be able to join this race again.",
          accept: "Remove for good",
          is_destructive: true,
        ) {
      await Server.lobby.remove_player(race.id, racer.player)
    }
  }

  <section class="card panel">
    <h2>"Skating order " <small class="muted">"{race.racers.size} of {max_skaters}"</small></h2>
    <ol class="lineup" tabindex="-1">
      // A question goes when its row does, and the seats may move while the host decides.
      for racer in race.racers key racer.player {
        <li>
          <Portrait racer={racer}/>
          <strong>{racer.name}</strong>
          if racer.is_host {
            <span class="badge">"Host"</span>
          } else if is_host {
            <button
              class="ghost icon small"
              aria-label="Remove {racer.name}"
              on.click={await remove(racer)}
            >
              <Icon name={icons.x}/>
            </button>
          }
        </li>
      }
    </ol>
    if is_host and race.racers.size < max_skaters {
      <button on.click={await Server.lobby.add_penguin(race.id)}>
        <Icon name={icons.plus}/>"Add a penguin"
      </button>
      <small class="muted">
        "Penguins skate and haggle by themselves. Four or more skaters make the best race."
      </small>
    }
  </section>
}

view HostControls(race: RaceView) {
  action call_off() {
    skip if running

    if await dialog.confirm("Call off {race.title}?", accept: "Call it off", is_destructive: true) {
      await Server.lobby.cancel(race.id)
      router.push("/")
    }
  }

  <section class="card panel">
    <h2>"One race, or a cup of heats"</h2>
    <div class="segmented" role="group" aria-label="Number of heats">
      <button aria-pressed={race.cup is none} on.click={await Server.lobby.set_cup(race.id, none)}>
        "Single race"
      </button>
      for length in 2..=max_heats {
        <button
          aria-label="{length} heats"
          aria-pressed={race.cup?.length == length}
          on.click={await Server.lobby.set_cup(race.id, length)}
        >
          "{length}"
        </button>
      }
    </div>
    <h2>"Time for each turn"</h2>
    <div class="segmented" role="group" aria-label="Time for each turn">
      for pace in Pace.all {
        <button
          aria-pressed={pace == race.pace}
          on.click={await Server.lobby.set_pace(race.id, pace)}
        >
          {pace.label}
        </button>
      }
    </div>
    <button class="primary" on.click={await Server.lobby.start(race.id)}>
      "Start the {wording.kind(race)}"
    </button>
    <button class="ghost" on.click={call_off()}>"Call off the {wording.kind(race)}"</button>
  </section>
}

view GuestControls(race: RaceView) {
  <section class="card panel">
    <h2>"One race, or a cup of heats"</h2>
    <p>
      {if race.cup is some(cup) { wording.cup_length(cup) } else { "Single race" }}
    </p>
    <h2>"Time for each turn"</h2>
    <p>{race.pace.label}</p>
    <button
      on.click={
        await Server.lobby.leave(race.id)
        router.push("/")
      }
    >
      "Leave the {wording.kind(race)}"
    </button>
  </section>
}
