// One race, from its lobby to its result.
import tab
import widgets/shortcuts
import ../../src/events { Event }
import ../../src/races { RaceView }
import ./chat_panel { ChatPanel }
import ./layout { Shell }
import ./lobby_view { Lobby, LobbyPanels }
import ./play_by_play { Announcer, PlayByPlay }
import ./progress
import ./rink_view { Rink }
import ./scoreboard { Scoreboard }
import ./steering { key_commands, steering }
import ./wording

view RaceScreen(id: Text) at "/races/{id}" in Shell {
  live race = await Server.races.one(id)
  live events = await Server.races.recent_events(id)

  // A hidden tab doesn't follow changes, but that's when people rely on its title.
  task keep_title_fresh {
    run while not tab.visible and not progress.is_over(@race)

    loop {
      await sleep(5s)
      Server.refresh()
    }
  }

  <title>"{wording.status(@race)} · {@race.title}"</title>

  // This is here from the lobby on, since a hidden tab may hear of the start and a tip together.
  <Announcer race={@race} events={@events}/>
  <Arena race={@race} events={@events}/>
}

view Arena(race: RaceView, events: List<Event>) {
  live aim = steering(race)
  live shows_standings = race.has_started and race.cup is not none and race.game.is_over()
  var keys = shortcuts.Listener()

  // On a phone, the lobby or the break before a heat may have been scrolled far past the pond. So
  // may a heat, whose end brings the cup's table to the top.
  task show_pond {
    run while race.has_started
    restart on (race.heat, @shows_standings)

    Window.scroll_into_view("race-title")
  }

  <main
    class="arena {if race.has_started { "rink" } else { "lobby" }}"
    class.standings={@shows_standings}
    on.keydown={
      // A key that's held down would count as a second choice, and make the slide.
      if event.repeat or not race.has_started { return }
      if @keys.press(event, key_commands) is some(direction) { @aim.choose(direction) }
    }
  >
    if race.has_started { <Rink race={race} aim={@aim}/> } else { <Lobby race={race}/> }
    <div class="stack company">
      if race.has_started { <Scoreboard race={race}/> } else { <LobbyPanels race={race}/> }

      // Keep this outside any `if`. A box that's drawn anew loses the focus, and then keys steer.
      <ChatPanel race_id={race.id}/>
    </div>
    if race.has_started { <PlayByPlay race={race} events={events}/> }
  </main>
}
