// The table of someone's finished races.
import fields
import extra/data_table
import ../../src/races { RaceView }
import ./progress
import ./wording

data PastRace { id: Text, title: Text, winner: Text, place: Text, flags: Int, coins: Int }

PastRace is fields.Fields

fn PastRace.new(race: RaceView) -> PastRace {
  me = race.game.skaters[race.my_seat]
  PastRace {
    id: race.id,
    title: race.title,
    winner: wording.list(wording.winners(race).map(racer => racer.name)),
    place: "{wording.place(progress.place(race, race.my_seat))} of {race.racers.size}",
    flags: if race.cup is some(cup) {
      cup.total(race.game, race.my_seat).flags
    } else {
      me.flags.size
    },
    coins: progress.coins(race, race.my_seat),
  }
}

pub view PastRaces(finished: List<RaceView>) {
  live columns = [
    data_table.column("title", "Race"),
    data_table.column("winner", "Winner"),
    data_table.column("place", "Your place"),
    data_table.column("flags", "Your flags", numeric: true),
    data_table.column("coins", "Your coins", numeric: true),
  ]
  live rows = finished.map(race => PastRace(race))
  live results = data_table.table(@rows, race => race.id, @columns)

  <section>
    <h2>"Latest results"</h2>
    <data_table.Table table={@results} label="Latest results">
      view cell(race, field) {
        match field {
          "title" => <a class="row-link" href="/races/{race.id}">{race.title}</a>
          "winner" => <span class="winner">{race.winner}</span>
          else => "{@results.cell_text(race, field)}"
        }
      }
    </data_table.Table>
  </section>
}
