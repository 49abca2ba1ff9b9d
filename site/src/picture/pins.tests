test "a pin fills up only while a crew is digging out its own car" {
  var town = Town(1)
  while not town.plows.any(plow => plow.dig is some(dig) and dig.seconds > 1.75) { town.run(0.1) }
  (poses, digs) = (Poses(town), town.plows.filter_map(plow => plow.dig))
  filling = all(town, poses).filter(pin => pin.dug > 0)
  expect filling.all(pin => digs.any(dig => poses.cars[dig.car].at == pin.car))
  expect filling.any(pin => 0.5 < pin.dug < 0.53)
}
