import ./condition
import ./helpers {
  bridges, commute, commuter, middle_bridge, north_bridge, snow_everywhere, snow_on, south_bridge,
  surroundings_at, with_cleared,
}
import ./road { Place }

test "a driver sleeps, goes to work by the nearest bridge, and comes home" {
  var driver = commuter()
  expect commute(edit driver, surroundings_at(5.9, Snow()), Snow()).size == 0
  expect commute(edit driver, surroundings_at(6.0, Snow()), Snow()).has(north_bridge)
  expect driver.is_parked_at(:work)
  _ = commute(edit driver, surroundings_at(17.0, Snow()), Snow())
  expect driver.is_parked_at(:home)
}

test "a driver pulls out of the driveway toward work" {
  var driver = commuter(), around = surroundings_at(6.0, Snow())
  driver.step(edit around, Snow())
  expect driver.in_lane() is some(place) and place.heading().x > 0
}

test "a driver waits at home while the bridges are buried, and takes the first that's cleared" {
  var driver = commuter(), lying = snow_on(bridges, 1501)
  _ = commute(edit driver, surroundings_at(7.0, lying), lying)
  expect driver.is_parked_at(:home) and driver.is_snowed_in()

  lying = with_cleared(south_bridge, lying)
  expect commute(edit driver, surroundings_at(7.0, lying), lying).has(south_bridge)
  expect driver.is_parked_at(:work) and not driver.is_snowed_in()
}

test "a driver bogs down in snow that the radio hadn't heard of, and drives on when freed" {
  var driver = commuter()
  lying = snow_everywhere(2500)
  _ = commute(edit driver, surroundings_at(7.0, Snow()), lying)
  expect driver.car.state is :stuck(_)

  _ = commute(edit driver, surroundings_at(7.0, Snow()), Snow())
  expect driver.car.state is :stuck(_)
  driver.car.free()
  _ = commute(edit driver, surroundings_at(7.0, Snow()), Snow())
  expect driver.is_parked_at(:work)
}

test "a driver stops behind a stuck car, and then turns back and goes around it" {
  eastward = Place { street: north_bridge, is_forward: true }
  var driver = commuter(), conditions = condition.all_quiet()
  driver.car.state = :driving(eastward)
  conditions[north_bridge].is_blocked = true
  around = Surroundings {
    ..surroundings_at(7.0, Snow()),
    report: Report(Snow(), conditions),
    vehicles: [eastward.moved(60)],
  }

  expect commute(edit driver, around, Snow()).has(middle_bridge)
  expect driver.is_parked_at(:work)
}
