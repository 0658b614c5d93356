// One race, from its lobby to its result.
import ../../src/races
import ./layout { Shell }
import ./lobby_view { Lobby }
import ./rink_view { Rink }
import ./wording

view RaceScreen(id: Text) at "/races/{id}" in Shell {
  live race = await Server.races.one(id)
  live events = await Server.races.recent_events(id)

  <title>"{wording.status(@race)} · {@race.title}"</title>
  if @race.has_started { <Rink race={@race} events={@events}/> } else { <Lobby race={@race}/> }
}
