// The tracks on the ice that show where a slide would end.
import ../../share/lookahead { Route, Slide }
import ../../src/races { RaceView }
import ./ice { OnSquare, unit }
import ./steering { steering }

// The arrows beside the pond do the same job for a keyboard or a screen reader.
pub view SlidePreviews(race: RaceView, aim: steering) {
  <g
    class="previews color-{race.racers[race.my_seat].color}"
    class.waiting={not race.game.may_slide(race.my_seat)}
    aria-hidden="true"
  >
    for slide in aim.slides {
      <g
        class="preview"
        class.aimed={aim.previewed == slide}
        class.scores={race.game.has_flag_for(race.my_seat, slide.end)}
      >
        <Track slide={slide}/>
        <OnSquare square={slide.end} class="landing">
          <circle r="38"/>
          <rect
            x="-50"
            y="-50"
            width="100"
            height="100"
            fill="transparent"
            role="presentation"
            data-square={slide.end.name()}
            on.click={aim.choose(slide.direction)}
            on.pointerenter={aim.hover(slide.direction)}
            on.pointerleave={aim.hover(none)}
          />
        </OnSquare>
      </g>
    }
  </g>
}

pub view RouteTrace(route: Route) {
  <g class="route" aria-hidden="true">
    for i, slide in route.slides key i { <Track slide={slide}/> }
    for i, slide in route.slides key i {
      <OnSquare square={slide.end}>
        <circle cx="26" cy="18" r="16"/>
        <text x="26" y="26">"{i + 1}"</text>
      </OnSquare>
    }
  </g>
}

view Track(slide: Slide) {
  <line
    class="track"
    x1={slide.start.x * unit}
    y1={slide.start.y * unit}
    x2={slide.end.x * unit}
    y2={slide.end.y * unit}
  />
}
