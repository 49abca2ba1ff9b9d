import random
import ./condition
import ./day
import ./helpers {
  bridges, commuter, middle_bridge, north_bridge, snow_everywhere, snow_on, south_bridge,
  with_cleared,
}
import ./legs { ahead_of }

fn surroundings_at(hour: F64, lying: Snow) -> Surroundings {
  report = Report(lying, condition.all_quiet())
  Surroundings {
    seconds: 0.1,
    today: 1,
    hour,
    minute: day.Day { hours: hour }.minute(),
    report,
    ambulance_report: for_ambulances(report),
    vehicles: [],
    luck: random.new(1),
  }
}

// Returns the streets that the car was on.
fn commute(edit driver: Driver, around: Surroundings, lying: Snow) -> Set<StreetId> {
  var used = Set<StreetId>(), shared = copy around
  for _ in 0..900 {
    shared.vehicles = around.vehicles
    driver.step(edit shared, lying)
    if driver.in_lane() is some(place) { used.add(place.street) }
  }

  used
}

test "a driver sleeps, goes to work by the nearest bridge, and comes home" {
  var driver = commuter()
  expect commute(edit driver, surroundings_at(5.9, Snow()), Snow()).size == 0
  expect commute(edit driver, surroundings_at(6.0, Snow()), Snow()).has(north_bridge)
  expect driver.car.state == :parked(:work)
  _ = commute(edit driver, surroundings_at(17.0, Snow()), Snow())
  expect driver.car.state == :parked(:home)
}

test "a driver pulls out of the driveway toward work" {
  var driver = commuter(), around = surroundings_at(6.0, Snow())
  driver.step(edit around, Snow())
  expect driver.in_lane() is some(place) and place.heading().x > 0
}

test "a driver waits at home while the bridges are buried, and takes the first that's cleared" {
  var driver = commuter(), lying = snow_on(bridges, 1501)
  _ = commute(edit driver, surroundings_at(7.0, lying), lying)
  expect driver.car.state == :parked(:home) and driver.is_cut_off

  lying = with_cleared(south_bridge, lying)
  expect commute(edit driver, surroundings_at(7.0, lying), lying).has(south_bridge)
  expect driver.car.state == :parked(:work) and not driver.is_cut_off
}

test "a driver bogs down in snow that the radio hadn't heard of, and drives on when freed" {
  var driver = commuter()
  lying = snow_everywhere(2500)
  _ = commute(edit driver, surroundings_at(7.0, Snow()), lying)
  expect driver.car.state is :stuck(_)

  _ = commute(edit driver, surroundings_at(7.0, Snow()), Snow())
  expect driver.car.state is :stuck(_)
  driver.car.free()
  _ = commute(edit driver, surroundings_at(7.0, Snow()), Snow())
  expect driver.car.state == :parked(:work)
}

test "a driver stops behind a stuck car, and then turns back and goes around it" {
  eastward = Place { street: north_bridge, is_forward: true }
  var driver = Driver { ..commuter(), car: Car { state: :driving(eastward) } }
  var conditions = condition.all_quiet()
  conditions[north_bridge].is_blocked = true
  around = Surroundings {
    ..surroundings_at(7.0, Snow()),
    report: Report(Snow(), conditions),
    vehicles: [eastward.moved(60)],
  }

  expect commute(edit driver, around, Snow()).has(middle_bridge)
  expect driver.car.state == :parked(:work)
}

// It's at the hospital, and has just been called to this home.
fn called_to(home: Address) -> Driver {
  Driver {
    home,
    work: places.ambulance_bay(0),
    workplace: :hospital,
    role: :ambulance(:home),
    car: Car { state: :parked(:work) },
  }
}

test "an ambulance drives to any home and back by the routes that are shown, and then stays" {
  clear = Snow()
  for home in places.homes {
    var ambulance = called_to(home.address), around = surroundings_at(2.0, Snow())
    for site in [Site.home, :work] {
      legs = ahead_of([ambulance], around)
      var driven = Set<StreetId>()
      while ambulance.car.state != :parked(site) {
        around.vehicles.clear()
        ambulance.step(edit around, clear)
        if ambulance.in_lane() is some(place) { driven.add(place.street) }
      }

      expect driven == Set.of(legs.map(leg => leg.from.street)) and driven.size == legs.size
      (last, address) = (legs[legs.size - 1], ambulance.address(site))
      expect (last.from.moved(last.paces).along() - address.along).abs() < 0.01
    }

    expect ambulance.is_idle() and ahead_of([ambulance], around).is_empty()
  }
}

test "an ambulance drives up to a closed bridge, and waits in nobody's way until it opens" {
  var ambulance = called_to(commuter().work), lying = snow_on(bridges, 1501)
  expect not commute(edit ambulance, surroundings_at(7.0, lying), lying).has(north_bridge)
  expect ambulance.car.state is :driving(place)
    and place.is_at_end()
    and place.junction_ahead() == plan.streets[north_bridge].from
  expect ambulance.is_cut_off and ambulance.in_lane() is none

  // The south bridge is too far out of its way.
  lying = with_cleared(south_bridge, lying)
  expect commute(edit ambulance, surroundings_at(7.0, lying), lying).size == 0

  expect commute(edit ambulance, surroundings_at(7.0, Snow()), Snow()).has(north_bridge)
  expect ambulance.role == :ambulance(:work)
}

test "on clear roads, an ambulance for the school goes around any one closed street but its own two" {
  ambulance = called_to(commuter().work)
  for closed in 0..plan.street_count {
    is_needed = [ambulance.home.street, ambulance.work.street].has(closed)
    legs = ahead_of([ambulance], surroundings_at(7.0, snow_on([closed], 1501)))
    expect legs.filter(leg => leg.is_closed).map(leg => leg.from.street)
      == (if is_needed { [closed].list() } else { [] })
  }
}

test "an ambulance doesn't pull out while its own street is closed" {
  var ambulance = called_to(commuter().work)
  lying = snow_on([ambulance.work.street], 1501)
  expect commute(edit ambulance, surroundings_at(7.0, lying), lying).size == 0
    and ambulance.is_cut_off
}
