import ./dispatch { Board }
import ./helpers {
  arriving, bridges, called_to, commute, errand_of, first_bay, north_bridge, partway_along, school,
  snow_on, south_bridge, street_east_of, surroundings_at, with_cleared,
}
import ./legs { Leg, ahead_of }
import ./staging { with_stuck_ambulance }
import ./town { longest_step, put_plow, set_board, set_snow }

test "an ambulance drives to any home and back by the routes that are shown, and then stays" {
  clear = Snow()
  for home in places.homes {
    var ambulance = called_to(home.address), around = surroundings_at(2.0, Snow())
    for address in [home.address, first_bay] {
      legs = ahead_of([ambulance], around)
      var driven = Set<StreetId>()
      while ambulance.car.state != :parked or ambulance.parking_place() != address {
        around.vehicles.clear()
        ambulance.step(edit around, clear)
        if ambulance.in_lane() is some(place) { driven.add(place.street) }
      }

      expect driven == Set.of(legs.map(leg => leg.from.street)) and driven.size == legs.size
      last = legs[legs.size - 1]
      expect (last.from.moved(last.paces).along() - address.along).abs() < 0.01
    }

    expect ambulance.is_idle() and ahead_of([ambulance], around).is_empty()
  }
}

test "an ambulance drives up to a closed bridge, and waits in nobody's way until it opens" {
  var ambulance = called_to(school), lying = snow_on(bridges, 1501)
  expect not commute(edit ambulance, surroundings_at(7.0, lying), lying).has(north_bridge)
  expect ambulance.car.state is :driving(place)
    and place.is_at_end()
    and place.junction_ahead() == plan.streets[north_bridge].from
  expect ambulance.is_held() and ambulance.in_lane() is none

  // The south bridge is too far out of its way.
  lying = with_cleared(south_bridge, lying)
  expect commute(edit ambulance, surroundings_at(7.0, lying), lying).size == 0

  expect commute(edit ambulance, surroundings_at(7.0, Snow()), Snow()).has(north_bridge)
  expect errand_of(ambulance) is :returning(_) | :standby
}

test "on clear roads, an ambulance for the school goes around any one closed street but its own two" {
  ambulance = called_to(school)
  for closed in 0..plan.street_count {
    is_needed = [school.street, first_bay.street].has(closed)
    legs = ahead_of([ambulance], surroundings_at(7.0, snow_on([closed], 1501)))
    expect legs.filter(leg => leg.is_closed).map(leg => leg.from.street)
      == (if is_needed { [closed].list() } else { [] })
  }
}

test "an ambulance doesn't pull out while its own street is closed" {
  var ambulance = called_to(school)
  lying = snow_on([first_bay.street], 1501)
  expect commute(edit ambulance, surroundings_at(7.0, lying), lying).size == 0
    and ambulance.is_held()
}

test "a stuck ambulance waits behind the paint, and keeps its place and its call until it's dug out" {
  (drift, painted) = (partway_along(street_east_of(3, 2)), street_east_of(9, 6))
  var town = with_stuck_ambulance(drift)
  put_plow(edit town, 0, arriving((2, 2), (3, 2)))
  set_board(edit town, Board())
  set_snow(edit town, snow_on([painted], 600))
  town.paint(painted, :once)
  town.run(longest_step)
  expect town.board.jobs[0] == painted

  var steps_dug = 0
  while town.traffic.drivers[0].car.state == :stuck(drift) {
    town.run(longest_step)
    expect town.log.calls[0].progress == :taken(0)
    if town.plows.any(plow => plow.dig is not none) {
      steps_dug += 1
      expect town.traffic.routes()[0] is Leg { is_closed: true, .. }
    }
  }

  // In the last step, the dig is over.
  expect 35 <= steps_dug + 1 <= 36
}
