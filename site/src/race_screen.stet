// One race, from its lobby to its result.
import tab
import ../../src/races
import ./layout { Shell }
import ./lobby_view { Lobby }
import ./progress
import ./rink_view { Rink }
import ./wording

view RaceScreen(id: Text) at "/races/{id}" in Shell {
  live race = await Server.races.one(id)
  live events = await Server.races.recent_events(id)

  // A hidden tab doesn't follow changes, but that's when people rely on its title.
  task keep_title_fresh {
    run while not tab.visible and not progress.is_over(@race)

    loop {
      await sleep(5s)
      Server.refresh()
    }
  }

  <title>"{wording.status(@race)} · {@race.title}"</title>
  if @race.has_started { <Rink race={@race} events={@events}/> } else { <Lobby race={@race}/> }
}
