// The flags and skaters that are drawn on the ice.
import ../../share/course { Seat }
import ../../share/game { Game, Skater }
import ../../share/pond { Square }
import ../../src/races { Racer }
import ./ice { OnSquare }

// The flags that `viewer` has collected are grayed, and each has a dot for everyone who has it.
pub view Flags(game: Game, racers: List<Racer>, viewer: Seat) {
  for square in game.course.flags key square.name() {
    <Flag
      square={square}
      holders={racers.filter(racer => game.skaters[racer.seat].flags.has(square))}
      is_spent={not game.has_flag_for(viewer, square)}
    />
  }
}

view Flag(square: Square, holders: List<Racer>, is_spent: Bool) {
  live names = holders.map(racer => racer.name).join(" and ")
  live held = if holders.is_empty() { "" } else { ", collected by {@names}" }

  <OnSquare
    square={square}
    class="flag"
    class.spent={is_spent}
    role="img"
    aria-label="Flag on {square.name()}{@held}"
  >
    <ellipse class="shadow" cx="-11" cy="22" rx="14" ry="5"/>
    <path class="pennant" d="M-11 -31 Q8 -29 25 -17 Q8 -7 -11 -4 Z"/>
    <path class="pole" d="M-11 21 V-32"/>
    for i, racer in holders {
      <circle
        class="holder color-{racer.color}"
        cx={i * 15 - (holders.size - 1) * 15 / 2}
        cy="37"
        r="7"
      />
    }
  </OnSquare>
}

pub view Skaters(game: Game, racers: List<Racer>, active: Seat? = none) {
  for racer in racers {
    skater = game.skaters[racer.seat]
    <OnSquare
      square={skater.square}
      class="skater color-{racer.color}"
      role="img"
      aria-label={describe(racer, skater)}
    >
      if active == racer.seat { <circle class="spotlight" r="46"/> }
      <Figure racer={racer} has_left={skater.has_left} is_frozen={skater.is_frozen}/>
      // A long tag is squeezed, or its number would be cut off at the pond's edge.
      <text
        class="name-tag"
        y="57"
        textLength={if is_long(racer.tag) { squeezed_tag_width }}
        lengthAdjust="spacingAndGlyphs"
      >
        {racer.tag}
      </text>
    </OnSquare>
  }
}

// A tag is centered on its skater, who can be 100 units from the drawing's edge (see ice.stet). So
// it has 200 units, and a squeezed one leaves 15 of them free on each side.
const squeezed_tag_width = 170

// Where it can, the server shortens a tag to 10 bytes and a number, as in "Bartholome (2)".
const longest_short_tag = 14

// About how many ordinary letters fit in the squeezed width, at the size that pond.css gives a tag.
const letters_that_fit = 16

// Chinese, Japanese and Korean writing starts here, and most emoji come later still.
const first_wide_script: Char = '\u{2e80}'

// The widest letters take about twice the room of the rest, so they're counted twice.
fn is_long(tag: Str) -> Bool {
  wide = tag.chars.list().count(letter => {
    letter is 'M' | 'W' | 'm' | '@' | '%' or letter >= first_wide_script
  })

  tag.char_count() > longest_short_tag or tag.char_count() + wide > letters_that_fit
}

fn describe(racer: Racer, skater: Skater) -> Text {
  state = if skater.has_left { ", a snowman" } else if skater.is_frozen { ", frozen" } else { "" }
  "{racer.name} on {skater.square.name()}{state}"
}

// A skater's picture, to go beside their name.
pub view Portrait(racer: Racer, has_left: Bool = false, is_frozen: Bool = false) {
  <svg class="portrait color-{racer.color}" viewBox="-50 -52 100 100" aria-hidden="true">
    <Figure racer={racer} has_left={has_left} is_frozen={is_frozen}/>
  </svg>
}

view Figure(racer: Racer, has_left: Bool, is_frozen: Bool) {
  <ellipse class="shadow" cy="37" rx="28" ry="6"/>
  if has_left { <Snowman/> } else if racer.player is :penguin(_) { <Penguin/> } else { <Person/> }
  <path class="eyes" d="M-6 -16 v1 M6 -16 v1"/>
  <path class="wool" d="M-17 -23 A17 19 0 0 1 17 -23 Z"/>
  <circle class="fluff" cy="-43" r="6"/>
  if is_frozen and not has_left {
    <rect class="ice-block" x="-40" y="-50" width="80" height="92" rx="12"/>
    <path class="glint" d="M-30 -24 L-16 -40 M-30 -10 L-25 -16 M20 32 L30 21"/>
  }
}

view Person() {
  <path class="blades" d="M-25 34 q1 4 5 4 h15 M25 34 q-1 4 -5 4 h-15"/>
  <path class="boots" d="M-11 22 v9 M11 22 v9"/>
  <path class="arms" d="M-16 4 L-32 14 M16 4 L32 14"/>
  <path class="wool" d="M-22 25 Q-24 -6 0 -6 Q24 -6 22 25 Z"/>
  <circle cy="-18" r="16" fill="#f2c9a0"/>
  <rect class="fluff" x="-16" y="-6" width="32" height="8" rx="4"/>
}

view Penguin() {
  <path d="M-20 36 h13 M20 36 h-13" stroke="#f08a24" stroke-width="7" stroke-linecap="round"/>
  <path
    d="M-18 -2 L-32 16 M18 -2 L32 16"
    stroke="#1d2738"
    stroke-width="10"
    stroke-linecap="round"
  />
  <ellipse cy="1" rx="24" ry="34" fill="#1d2738"/>
  <ellipse cy="13" rx="16" ry="20" fill="#fff"/>
  <ellipse cy="-14" rx="14" ry="9" fill="#fff"/>
  <path d="M-6 -11 H6 L0 -3 Z" fill="#f08a24"/>
}

view Snowman() {
  <circle class="fluff" cy="14" r="24"/>
  <circle class="fluff" cy="-18" r="16"/>
  <path d="M-1 -13 L14 -9 L-1 -7 Z" fill="#f08a24"/>
}
