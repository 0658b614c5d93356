// Everyone's flags and coins, in the order that they skate.
import icons { Icon }
import ../../share/course { flags_to_win }
import ../../src/races { RaceView, Racer }
import ./pieces { Portrait }

pub view Scoreboard(race: RaceView) {
  <section class="card panel scoreboard">
    <h2>"Skaters"</h2>
    <ol>
      for racer in race.racers { <Score race={race} racer={racer}/> }
    </ol>
  </section>
}

view Score(race: RaceView, racer: Racer) {
  live skater = race.game.skaters[racer.seat]

  <li
    class="color-{racer.color}"
    class.active={race.game.turn.seat == racer.seat and not race.game.is_over()}
  >
    <Portrait racer={racer} has_left={@skater.has_left} is_frozen={@skater.is_frozen}/>
    <div class="who">
      <strong>
        {racer.name} if racer.seat == race.my_seat { <small class="muted">" (you)"</small> }
      </strong>
      <span
        class="tally"
        role="img"
        aria-label="{racer.name} has {@skater.flags.size} of {flags_to_win} flags"
      >
        for count in 0..flags_to_win {
          <span class.won={count < @skater.flags.size}>
            <Icon name={icons.flag_triangle_right}/>
          </span>
        }
      </span>
    </div>
    <span class="purse">
      <span class="coin" role="img" aria-label="Coins"></span>"{@skater.coins}"
    </span>
  </li>
}
