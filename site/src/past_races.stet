// The table of someone's finished races.
import fields
import extra/data_table
import ../../share/contest
import ../../src/races { RaceView }
import ./progress
import ./wording

data PastRace { id: Text, title: Text, winner: Text, place: Text, flags: Int, coins: Int }

PastRace is fields.Fields

fn PastRace.new(race: RaceView) -> PastRace {
  PastRace {
    id: race.id,
    title: race.title,
    winner: wording.list(progress.winners(race).map(racer => racer.name)),
    place: "{wording.place(progress.place(race, race.my_seat))} of {race.racers.size}",
    flags: contest.flag_count(race.game, race.cup, race.my_seat),
    coins: progress.coins(race, race.my_seat),
  }
}

pub view PastRaces(finished: List<RaceView>) {
  live columns = [
    data_table.column("title", "Race"),
    data_table.column("winner", "Winner"),
    data_table.column("place", "Your place"),
    data_table.column("flags", "Your flags", numeric: true),
    data_table.column("coins", "Your coins", numeric: true),
  ]
  live rows = finished.map(race => PastRace(race))
  live results = data_table.table(@rows, race => race.id, @columns)

  <section>
    <h2>"Latest results"</h2>
    <data_table.Table table={@results} label="Latest results">
      view cell(race, field) {
        match field {
          "title" => <a class="row-link" href="/races/{race.id}">{race.title}</a>
          "winner" => <span class="winner">{race.winner}</span>
          else => "{@results.cell_text(race, field)}"
        }
      }
    </data_table.Table>
  </section>
}
