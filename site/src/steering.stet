// Aiming a slide, which the pond, the arrows and the keyboard all share.
import widgets/shortcuts { Command }
import ../../share/lookahead { Hint, open_slides, to_flags, to_trace }
import ../../share/pond { Direction, Square }
import ../../src/races { RaceView }
import ./moves { send_move }

pub helper steering(race: RaceView) {
  var chosen_direction: Direction? = none
  var hovered_direction: Direction? = none
  var pressed_hint: Hint? = none
  var squares_when_pressed: List<Square> = []

  pub live slides = open_slides(race.game, race.my_seat)
  pub live chosen = @slides.first_where(slide => slide.direction == @chosen_direction)

  pub live previewed = if @hovered_direction is none {
    @chosen
  } else {
    @slides.first_where(slide => slide.direction == @hovered_direction)
  }

  pub live routes = to_flags(race.game, race.my_seat)
  live squares = race.game.skaters.map(skater => skater.square)

  pub live traced = if @pressed_hint is some(hint) {
    to_trace(@routes, hint, @squares != @squares_when_pressed)
  } else {
    none
  }

  // A slide that was aimed in one heat mustn't be a single press away in the next.
  task start_afresh {
    restart on race.heat

    @chosen_direction = none
    @hovered_direction = none
    @pressed_hint = none
  }

  pub fn is_pressed(hint: Hint) -> Bool { @pressed_hint == hint }

  pub fn toggle_trace(hint: Hint) {
    @pressed_hint = if @pressed_hint == hint { none } else { hint }
    @squares_when_pressed = @squares
  }

  pub fn hover(direction: Direction?) { @hovered_direction = direction }

  // A slide can't be taken back, so the first choice only previews it, and a second one makes it.
  pub action choose(direction: Direction) {
    skip if running

    @hovered_direction = none
    if @chosen?.direction == direction and race.game.may_slide(race.my_seat) {
      await send_move(race, :slide(direction))
      @chosen_direction = none
    } else {
      @chosen_direction = direction
    }
  }
}

// These are the keys around S.
pub table key_for(direction: Direction) -> Str {
  :north_west => "q"
  :north      => "w"
  :north_east => "e"
  :west       => "a"
  :east       => "d"
  :south_west => "z"
  :south      => "x"
  :south_east => "c"
}

pub const key_commands: List<Command<Direction>> = Direction.all.map(direction => Command {
  id: direction,
  label: "Aim {direction.label}",
  keys: key_for(direction),
})
