// The pond in the lobby, on which the host sets the flags and the guests watch.
import icons { Icon }
import widgets/toasts
import ../../share/course { Course, can_hold_flag, max_flags }
import ../../share/game { Game }
import ../../share/pond { Pond, Square }
import ../../src/lobby
import ../../src/races { RaceView }
import ./ice { Ice, OnSquare }
import ./pieces { Flags, Skaters }

pub view CourseEditor(race: RaceView, is_host: Bool) {
  // A flag shows as soon as it's planted, and the next click builds on that.
  live course = Server.lobby.set_course.pending_for(race.id)?.course else race.game.course
  live game = Game(@course, race.racers.size)

  action toggle(square: Square) {
    if @course.toggled(square) is some(changed) {
      Server.lobby.set_course(race.id, changed)
    } else {
      toasts.show("All {max_flags} flags are out. Pull one up first.")
    }
  }

  action scatter(pond: Pond) {
    Server.lobby.set_course(race.id, Course.scattered(pond, Random.below(1_000_000)))
  }

  <div class="stack course">
    if is_host {
      <CourseTools pond={@course.pond} on.scatter={scatter(value)}/>
    }
    <Ice pond={@course.pond} role="group" aria-label={@course.pond.label}>
      if is_host { <FlagSpots course={@course} on.pick={toggle(value)}/> }
      <Flags game={@game} racers={race.racers} viewer={race.my_seat}/>
      <Skaters game={@game} racers={race.racers}/>
    </Ice>
    <p class="flag-count muted">
      "{@course.flags.size.with_noun("flag", "flags")}, with {@course.flags_on_open_ice()} on open ice, where only another skater can stop you."
    </p>
    if @course.problem() is some(problem) { <p class="alert warning" role="status">{problem}</p> }
  </div>
}

view CourseTools(pond: Pond, on.scatter: Pond) {
  <div class="row">
    <div class="segmented" role="group" aria-label="Pond">
      for choice in Pond.all {
        <button aria-pressed={choice == pond} on.click={if choice != pond { on.scatter(choice) }}>
          {choice.label}
        </button>
      }
    </div>
    <button class="end" on.click={on.scatter(pond)}>
      <Icon name={icons.dices}/>"Scatter"
    </button>
  </div>
}

view FlagSpots(course: Course, on.pick: Square) {
  for square in course.pond.squares() if can_hold_flag(course.pond, square) key square.name() {
    <OnSquare square={square}>
      <rect
        class="flag-spot"
        x="-47"
        y="-47"
        width="94"
        height="94"
        rx="15"
        role="button"
        tabindex="0"
        aria-label={square.name()}
        aria-pressed={course.flags.has(square)}
        on.click={on.pick(square)}
        on.keydown.enter={on.pick(square)}
        on.keydown.space.prevent={on.pick(square)}
      />
    </OnSquare>
  }
}
