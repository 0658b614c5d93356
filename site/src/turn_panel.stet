// Whose turn it is, and the controls for taking one.
import icons { Icon }
import ../../share/lookahead { Slide }
import ../../share/pond { Direction }
import ../../src/races { RaceView }
import ./countdown { Countdown }
import ./moves { MoveButton }
import ./pieces { Portrait }
import ./progress
import ./steering { key_for, steering }
import ./wording

pub view TurnPanel(race: RaceView, aim: steering) {
  live is_my_turn = race.game.may_slide(race.my_seat)

  <section class="card panel turn" class.mine={@is_my_turn}>
    <div class="row">
      <h2 aria-live="polite">{wording.turn(race)}</h2>
      if not race.game.skaters[race.game.turn.seat].is_frozen { <Countdown ends={race.turn_ends}/> }
    </div>
    if progress.has_left(race, race.my_seat) {
      <p class="muted">"You've left this {wording.kind(race)}, but you can watch it."</p>
    } else {
      <div class="aiming">
        <Arrows race={race} aim={aim}/>
        <p class="forecast" role="status">{forecast(race, aim.previewed)}</p>
      </div>
      <div class="turn-buttons">
        <button
          class="primary"
          disabled={not @is_my_turn or aim.chosen is none}
          on.click={if aim.chosen is some(slide) { aim.choose(slide.direction) }}
        >
          if aim.chosen is some(slide) { "Slide to {slide.end.name()}" } else { "Slide" }
        </button>
        <MoveButton race={race} move={:stand} disabled={not @is_my_turn}>"Stand still"</MoveButton>
      </div>
    }
  </section>
}

fn forecast(race: RaceView, previewed: Slide?) -> Text {
  slide = previewed else {
    if race.game.skaters[race.my_seat].is_frozen {
      return "You took the coins, so you're frozen through your next turn."
    }

    return "Choose an arrow, or a ring on the ice, to see where you'd stop."
  }

  brake = if slide.brake is some(seat) { race.racers[seat].name } else { "The bank" }
  prize = if race.game.has_flag_for(race.my_seat, slide.end) {
    ", and you collect its flag!"
  } else {
    "."
  }

  "{brake} stops you on {slide.end.name()}{prize}"
}

view Arrows(race: RaceView, aim: steering) {
  <div class="arrows" role="group" aria-label="Directions">
    for direction in Direction.all {
      slide = aim.slides.first_where(it => it.direction == direction)
      <button
        class="icon {direction.name}"
        class.scores={slide is some(open) and race.game.has_flag_for(race.my_seat, open.end)}
        aria-label="Aim {direction.label}"
        aria-keyshortcuts={key_for(direction)}
        aria-pressed={aim.chosen?.direction == direction}
        disabled={slide is none}
        on.click={aim.choose(direction)}
        on.pointerenter={aim.hover(slide?.direction)}
        on.pointerleave={aim.hover(none)}
      >
        <Icon name={icons.arrow_up}/>
      </button>
    }
    <Portrait
      racer={race.racers[race.my_seat]}
      is_frozen={race.game.skaters[race.my_seat].is_frozen}
    />
  </div>
}
