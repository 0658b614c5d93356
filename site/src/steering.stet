// Aiming a slide, which the pond, the arrows and the keyboard all share.
import widgets/shortcuts { Command }
import ../../share/pond { Direction, Square }
import ../../share/routes { open_slides, to_flags }
import ../../src/races { RaceView }
import ../../src/racing

pub helper steering(race: RaceView) {
  var chosen_direction: Direction? = none
  var hovered_direction: Direction? = none
  var traced_flag: Square? = none

  pub live slides = open_slides(race.game, race.my_seat)
  pub live chosen = @slides.first_where(slide => slide.direction == @chosen_direction)

  pub live previewed = if @hovered_direction is none {
    @chosen
  } else {
    @slides.first_where(slide => slide.direction == @hovered_direction)
  }

  pub live routes = to_flags(race.game, race.my_seat)
  pub live traced = @routes.first_where(route => route.flag == @traced_flag)

  pub fn toggle_trace(flag: Square) {
    @traced_flag = if @traced_flag == flag { none } else { flag }
  }

  pub fn hover(direction: Direction?) { @hovered_direction = direction }

  // A slide can't be taken back, so the first choice only previews it, and a second one makes it.
  pub action choose(direction: Direction) {
    skip if running

    @hovered_direction = none
    if @chosen?.direction == direction and race.game.may_slide(race.my_seat) {
      await Server.racing.make_move(race.id, race.game.turn, :slide(direction))
      @chosen_direction = none
    } else {
      @chosen_direction = direction
    }
  }
}

// These are the keys around S.
pub table key_for(direction: Direction) -> Str {
  :north_west => "q"
  :north      => "w"
  :north_east => "e"
  :west       => "a"
  :east       => "d"
  :south_west => "z"
  :south      => "x"
  :south_east => "c"
}

pub const key_commands: List<Command<Direction>> = Direction.all.map(direction => Command {
  id: direction,
  label: "Aim {direction.label}",
  keys: key_for(direction),
})
