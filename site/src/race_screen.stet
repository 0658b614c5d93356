// One race, from its lobby to its result.
import ../../src/races
import ./layout { Shell }
import ./lobby_view { Lobby }
import ./wording

view RaceScreen(id: Text) at "/races/{id}" in Shell {
  live race = await Server.races.one(id)

  <title>"{wording.status(@race)} · {@race.title}"</title>
  <Lobby race={@race}/>
}
