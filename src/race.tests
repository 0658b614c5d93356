import ./cast { duck_pond }

test "a turn is closed from its deadline on, even if the timekeeper is late" {
  (pace, length) = each((Pace.quick, 45s), (Pace.steady, 2m), (Pace.daily, 24h))
  var race = Race { ..Race("Cup", "CODE", "ann", duck_pond("D2 D4 D6")), pace }
  race.add_player(:person("bo"))
  race.start(Moment.epoch())
  expect race.is_turn_open(Turn {}, Moment.epoch() + length - 1ms)
  expect not race.is_turn_open(Turn {}, Moment.epoch() + length)
}
