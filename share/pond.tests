// Reads a square's name, such as "C1".
pub fn at(name: Str) -> Square { Square { x: Int(name[0] - 'A'), y: Int(name[1] - '1') } }

pub fn squares(names: Str) -> List<Square> { names.words().list().map(name => at(name)) }

fn stop(start: Str, direction: Direction, skaters: Str = "") -> Text {
  Pond.duck_pond.slide(at(start), direction, squares(skaters)).name()
}

test "a slide ends beside the bank" {
  expect Direction.all.map(direction => stop("D4", direction))
    == ["B2", "D1", "F2", "A4", "G4", "B6", "D7", "F6"]
}

test "a slide ends before the first skater in its way" {
  expect stop("A4", :east, "G4 E4 C3") == "D4"
  expect stop("C1", :south_east, "F4") == "E3"
}

test "a skater who is against an obstacle goes nowhere" {
  expect stop("C1", :north) == "C1"
  expect stop("C1", :west) == "C1"
  expect stop("C1", :east, "D1") == "C1"
}

test "a diagonal slide passes between two skaters" {
  expect stop("C1", :south_east, "D1 C2") == "G5"
}

test "each pond has rounded corners, and open ice in the middle" {
  expect Pond.all.map(pond => pond.squares().size) == [37, 51, 87]
  expect Pond.duck_pond.squares().filter(square => Pond.duck_pond.is_open_ice(square))
    == squares("D2 C3 D3 E3 B4 C4 D4 E4 F4 C5 D5 E5 D6")
}
