// A cup's places, with each heat's points, the totals and the purses.
import fields
import extra/data_table
import ../../share/cup { Cup }
import ../../src/races { RaceView }
import ./pieces { Portrait }
import ./skater_name { SkaterName }
import ./wording

// `points` has only the heats that have finished.
data Standing { seat: Int, place: Int, name: Text, points: List<Int>, total: Int, coins: Int }

Standing is fields.Fields

fn standings(race: RaceView, cup: Cup) -> List<Standing> {
  (places, results) = (cup.places(race.game), cup.results(race.game))
  race.racers
    .map(racer => Standing {
      seat: racer.seat,
      place: places[racer.seat],
      name: racer.name,
      points: results.map(heat => heat[racer.seat].points),
      total: cup.total(race.game, racer.seat).points,
      coins: cup.coins(race.game, racer.seat),
    })
    .sorted_by(standing => standing.place)
}

// A heat's column has its number for a field.
fn columns_for(cup: Cup) -> List<data_table.Column> {
  heats = List.filled_by(cup.length, i => {
    data_table.column("{i + 1}", "Heat {i + 1}", numeric: true, has_data: false)
  })

  [
    data_table.column("place", "Place", sortable: false),
    data_table.column("name", "Skater", sortable: false),
  ]
    + heats
    + [
      data_table.column("total", "Total", sortable: false),
      data_table.column("coins", "Coins", sortable: false),
    ]
}

// A single race's screen doesn't wait for the table's code.
pub lazy view CupTable(race: RaceView, cup: Cup) {
  live rows = standings(race, cup)
  live columns = columns_for(cup)
  live places = data_table.table(@rows, standing => "{standing.seat}", @columns)

  <section class="card panel cup">
    <h2>"The cup"</h2>
    <data_table.Table table={@places} label="The cup" cards={false}>
      view cell(standing, field) {
        if field == "place" {
          {wording.place(standing.place)}
        } else if field == "name" {
          has_left = cup.has_left(race.game, standing.seat)
          <span class="entrant">
            <Portrait racer={race.racers[standing.seat]} has_left={has_left}/>
            <SkaterName name={standing.name}/>
            if has_left { <span class="badge">"Left"</span> }
          </span>
        } else if field.to_int() is some(heat) {
          if standing.points.get(heat - 1) is some(points) { "{points}" } else { "–" }
        } else {
          {@places.cell_text(standing, field)}
        }
      }
    </data_table.Table>
  </section>
}
