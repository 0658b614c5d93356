import ./pond { at, squares }

fn problem_with(flags: Str) -> Text {
  Text(Course { pond: :duck_pond, flags: squares(flags) }.problem() else "")
}

test "a course needs three flags, and most of them have to need a brake" {
  expect problem_with(each("", "D4 D5")) == "Set at least three flags."
  expect problem_with("D4 D5 D1 A4").starts_with("Most flags")
  expect problem_with("D4 D5 D1") == ""
}

test "a flag can't go on the bank, or where someone might start" {
  expect not can_hold_flag(:duck_pond, at(each("A1", "H4", "C1", "E7", "G3", "A5", "E1", "C7")))
  expect can_hold_flag(:duck_pond, at(each("D1", "D4")))
}

test "a scattered course is ready to race on" (pond: Pond, seed: Int) {
  course = Course.scattered(pond, seed)
  expect course.has_room_for_flags() and course.problem() is none
}
