// The drawing of an empty pond. A square is 100 units wide, and the middle of A1 is at the origin.
import ../../share/pond { Pond, Square, column_name }

pub const unit = 100
const margin = 100

// `children` are the things on the ice.
pub view Ice(pond: Pond, children: view(), ...svg) {
  live right = (pond.width - 1) * unit
  live bottom = (pond.height - 1) * unit

  <svg class="pond" viewBox="{-margin} {-margin} {@right + 2 * margin} {@bottom + 2 * margin}" ...>
    <g aria-hidden="true">
      for square in pond.squares() key square.name() {
        <rect
          class="rim"
          x={square.x * unit - 60}
          y={square.y * unit - 60}
          width="120"
          height="120"
          rx="20"
        />
      }
      for square in pond.squares() key square.name() {
        <rect
          class="tile"
          class.alternate={(square.x + square.y) % 2 == 1}
          x={square.x * unit - 49}
          y={square.y * unit - 49}
          width="98"
          height="98"
          rx="15"
        />
      }
      for x in 0..pond.width {
        <text class="coordinate" x={x * unit} y="-72">{column_name(x)}</text>
      }
      for y in 0..pond.height {
        <text class="coordinate" x="-80" y={y * unit + 7}>"{y + 1}"</text>
      }
      <Grove x={0} y={0} inward={1}/>
      <Grove x={@right} y={0} inward={-1}/>
      <Grove x={0} y={@bottom + 15} inward={1}/>
      <Grove x={@right} y={@bottom + 15} inward={-1}/>
    </g>
    children()
  </svg>
}

view Grove(x: Int, y: Int, inward: Int) {
  <g transform="translate({x} {y}) scale({inward} 1)">
    <g transform="translate(72 -6) scale(0.72)"><Pine/></g>
    <g transform="translate(-4 6) scale(1.1)"><Pine/></g>
  </g>
}

view Pine() {
  <ellipse class="shadow" cy="44" rx="30" ry="7"/>
  <rect x="-5" y="28" width="10" height="16" fill="#7a5a44"/>
  <path class="pine" d="M0 -48 L20 -18 H11 L29 8 H18 L36 32 H-36 L-18 8 H-29 L-11 -18 H-20 Z"/>
  <path class="snowcap" d="M0 -48 L14 -27 L5 -30 L0 -24 L-6 -30 L-14 -27 Z"/>
}

// Draws `children` around the middle of a square.
pub view OnSquare(square: Square, children: view(), ...g) {
  <g style.transform="translate({square.x * unit}px, {square.y * unit}px)" ...>children()</g>
}
