// The ice, and how a skater slides over it. The page previews a slide with the same function that
// the server uses to make it.

// A pond's own squares start at 0. The bank around it takes one more on each side.
pub type Coordinate = Int where -1 <= it <= 11

pub data Square { x: Coordinate, y: Coordinate }

// Columns have letters and rows have numbers, from A1 in the north-west.
pub fn Square.name(self) -> Text { "{column_name(@x)}{@y + 1}" }

pub fn column_name(x: Coordinate) -> Text { "{Char(u8(65 + x))}" }

type Step = Int where -1 <= it <= 1

pub table Direction | dx: Step | dy: Step | label: Str {
  north_west        | -1       | -1       | "north-west"
  north             | 0        | -1       | "north"
  north_east        | 1        | -1       | "north-east"
  west              | -1       | 0        | "west"
  east              | 1        | 0        | "east"
  south_west        | -1       | 1        | "south-west"
  south             | 0        | 1        | "south"
  south_east        | 1        | 1        | "south-east"
}

type Extent = Int where 7 <= it <= 11

pub table Pond | width: Extent | height: Extent | label: Str {
  duck_pond    | 7             | 7              | "Duck pond"
  mill_pond    | 9             | 7              | "Mill pond"
  long_lake    | 11            | 9              | "Long lake"
}

// A pond is a rectangle, rounded by taking three squares off each corner.
pub fn Pond.is_ice_at(self, x: Int, y: Int) -> Bool {
  spec east = @width - 1
  spec south = @height - 1
  spec is_cut_off = ((x == 0 or x == east) and (y <= 1 or y >= south - 1))
    or ((y == 0 or y == south) and (x <= 1 or x >= east - 1))
  claim result == (0 <= x <= east and 0 <= y <= south and not is_cut_off)

  0 <= x < @width and 0 <= y < @height and min(x, @width - 1 - x) + min(y, @height - 1 - y) >= 2
}

pub fn Pond.is_ice(self, square: Square) -> Bool { @is_ice_at(square.x, square.y) }

// Open ice doesn't touch the bank, so only another skater can stop someone there.
pub fn Pond.is_open_ice(self, square: Square) -> Bool {
  Direction.all.all(direction => @is_ice_at(square.x + direction.dx, square.y + direction.dy))
}

pub fn Pond.squares(self) -> List<Square> {
  var squares = List<Square>()
  for y in 0..@height {
    for x in 0..@width {
      if @is_ice_at(x, y) { squares.push(Square { x, y }) }
    }
  }

  squares
}

// Returns where a skater stops, which is `start` itself if they can't move that way at all.
pub fn Pond.slide(self, start: Square, direction: Direction, skaters: [Square]) -> Square {
  claim is_last_free_square(self, skaters, start, direction, result)

  // Nobody ends up on the bank or on top of someone else.
  claim result == start or (@is_ice(result) and not skaters.has(result))

  // Nobody stops on open ice without a skater to stop them.
  claim if @is_open_ice(result) {
    any other in skaters {
      other.x == result.x + direction.dx and other.y == result.y + direction.dy
    }
  }

  var here = start
  loop {
    // Every square so far was free, so the first that isn't comes just after the last that is.
    invariant is_clear_run(self, skaters, start, direction, here)
    decreases 24 - here.x * direction.dx - here.y * direction.dy

    (x, y) = (here.x + direction.dx, here.y + direction.dy)
    if not @is_ice_at(x, y) or skaters.has(Square { x, y }) { return here }
    here = Square { x, y }
  }
}

// This is the brief's rule, written apart from `slide` so that each checks the other.
pub fn is_last_free_square(
  pond: Pond,
  skaters: [Square],
  start: Square,
  direction: Direction,
  end: Square,
) -> Bool {
  is_clear_run(pond, skaters, start, direction, end)
    and not is_free(pond, skaters, end.x + direction.dx, end.y + direction.dy)
}

// The rule leaves no choice of where to stop.
pub proof fn only_one_last_free_square(
  pond: Pond,
  skaters: [Square],
  start: Square,
  direction: Direction,
  end: Square,
  other: Square,
) {
  require is_last_free_square(pond, skaters, start, direction, end)
  require is_last_free_square(pond, skaters, start, direction, other)
  claim end == other

  runs_no_further(pond, skaters, start, direction, end, other)
  runs_no_further(pond, skaters, start, direction, other, end)
}

proof fn runs_no_further(
  pond: Pond,
  skaters: [Square],
  start: Square,
  direction: Direction,
  end: Square,
  other: Square,
) {
  require is_last_free_square(pond, skaters, start, direction, end)
  require is_clear_run(pond, skaters, start, direction, other)
  claim distance(start, other) <= distance(start, end)

  blocked = distance(start, end) + 1
  prove not is_free(
    pond,
    skaters,
    start.x + blocked * direction.dx,
    start.y + blocked * direction.dy,
  )
}

// Whether `end` is in line with `start`, and each square up to it is free.
fn is_clear_run(
  pond: Pond,
  skaters: [Square],
  start: Square,
  direction: Direction,
  end: Square,
) -> Bool {
  length = distance(start, end)
  for step in 1..=length {
    (x, y) = (start.x + step * direction.dx, start.y + step * direction.dy)
    if not is_free(pond, skaters, x, y) { return false }
  }

  end.x == start.x + length * direction.dx and end.y == start.y + length * direction.dy
}

fn distance(start: Square, end: Square) -> Int {
  max((end.x - start.x).abs(), (end.y - start.y).abs())
}

fn is_free(pond: Pond, skaters: [Square], x: Int, y: Int) -> Bool {
  pond.is_ice_at(x, y) and skaters.all(skater => skater.x != x or skater.y != y)
}
