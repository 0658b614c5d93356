// Everyone's flags and coins, in the order that they skate, or at the end that they've come in.
import icons { Icon }
import ../../share/course { flags_to_win }
import ../../share/standings { place_of }
import ../../src/races { RaceView, Racer }
import ./pieces { Portrait }
import ./progress
import ./skater_name { SkaterName }
import ./tip_button { TipButton }
import ./wording

pub view Scoreboard(race: RaceView) {
  live in_order = race.racers.sorted_by(racer => if race.game.is_over() {
    place_of(race.game, racer.seat)
  } else {
    race.game.position(racer.seat)
  })

  <section class="card panel scoreboard">
    <h2>
      if race.cup is none { "Skaters" } else { "Skaters in this heat" }
    </h2>
    <ol>
      for racer in @in_order { <Score race={race} racer={racer}/> }
    </ol>
  </section>
}

view Score(race: RaceView, racer: Racer) {
  live skater = race.game.skaters[racer.seat]

  <li
    class="color-{racer.color}"
    class.active={race.game.turn.seat == racer.seat and not race.game.is_over()}
  >
    if race.game.is_over() {
      <small class="place">{wording.place(place_of(race.game, racer.seat))}</small>
    }
    <Portrait
      racer={racer}
      has_left={progress.is_snowman(race, racer.seat)}
      is_frozen={@skater.is_frozen}
    />
    <div class="who">
      <SkaterName name={racer.name} is_viewer={racer.seat == race.my_seat}/>
      <div class="row">
        <span
          class="tally"
          role="img"
          aria-label="{racer.name} has {@skater.flags.size} of {flags_to_win} flags"
        >
          for count in 0..flags_to_win {
            <span class.won={count < @skater.flags.size}>
              <Icon name={icons.flag_triangle_right}/>
            </span>
          }
        </span>
        if progress.may_tip(race, racer.seat) { <TipButton race={race} rival={racer}/> }
      </div>
    </div>
    <span class="purse">
      <span class="coin" role="img" aria-label="Coins"></span>"{progress.coins(race, racer.seat)}"
    </span>
  </li>
}
