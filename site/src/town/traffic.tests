import ./helpers {
  at, bridges, clock_at, commuter, first_ambulance, partway_along, snow_everywhere, with_cleared,
}
import ./plan { StreetId }
import ./tally

fn drive(edit traffic: Traffic, seconds: u8, hour: F64, lying: Snow) {
  for _ in 0..Int(seconds) * 10 { traffic.step(0.1, Day { hours: hour }, lying, []) }
}

// Puts a car straight into a drift, for the tests of plows and trucks.
pub fn strand(edit cars: Traffic, number: Size, place: Place) {
  (cars.drivers[number].car.state, cars.drivers[number].car.bogged_down_at) =
    (:stuck(place), cars.around.minute)
}

// It lasts until the next report.
pub fn set_trips(edit cars: Traffic, street: StreetId, trips: Size) { cars.trips[street] = trips }

pub fn put_on_road(edit cars: Traffic, number: Size, place: Place) {
  cars.drivers[number].car.state = :driving(place)
}

// Parks an ambulance at its caller's, or else back at the hospital.
pub fn arrive(edit cars: Traffic, number: Size) {
  cars.drivers[number].car.state = :parked
  if edit cars.drivers[number].role is :ambulance(ambulance) {
    ambulance.errand = if ambulance.errand is :outbound(caller) {
      :returning(caller)
    } else {
      :standby
    }
  }
}

pub fn route_of(cars: Traffic, ambulance: Size) -> List<Leg> {
  legs.ahead_of([cars.drivers[ambulance]], cars.around)
}

pub fn with_only(drivers: [Driver]) -> Traffic { Traffic { ..Traffic(1), drivers } }

test "on clear streets everyone reaches work, even if they all leave at once" {
  var traffic = Traffic(1)
  drive(edit traffic, 120, 8.5, Snow())
  expect Workplace.all.map(place => tally.arrivals(traffic.drivers, place, 1))
    == [40, 40, 40, 40, 40]
  expect traffic.conditions() == condition.all_quiet()
}

test "a buried town stays home, and its trips want the bridges" {
  var traffic = Traffic(1)
  drive(edit traffic, 2, 8.5, snow_everywhere(2000))
  expect tally.count(traffic.drivers, :cut_off, 1) == 200

  river = plan.size.x * 0.59
  crossing = traffic.drivers.count(
    each => each.role is :commuter(person)
      and (person.home.spot.x < river) != (person.work.spot.x < river)
  )
  expect bridges.sum(bridge => traffic.conditions()[bridge].trips) == crossing
}

test "a stuck car blocks its street, and is still there when the snow has gone" {
  var traffic = Traffic(1)
  drive(edit traffic, 20, 6.0, snow_everywhere(1450))
  stuck = traffic.drivers.filter(each => each.car.state is :stuck(_))
  expect stuck.size > 10 and tally.count(traffic.drivers, :stuck, 1) == stuck.size

  drive(edit traffic, 20, 18.0, Snow())
  expect traffic.drivers.filter(each => each.car.state is :stuck(_)) == stuck
  for each in stuck {
    expect each.in_lane() is some(place) and traffic.conditions()[place.street].is_blocked
  }
}

test "nobody bogs down in seven centimeters, and some do in eight" {
  var shallow = Traffic(1), deeper = Traffic(1)
  drive(edit shallow, 30, 8.5, snow_everywhere(700))
  drive(edit deeper, 30, 8.5, snow_everywhere(800))
  expect tally.count(shallow.drivers, :stuck, 1) == 0 and tally.count(deeper.drivers, :stuck, 1) > 0
}

test "within a second, the radio closes streets that are over fifteen centimeters deep" {
  var traffic = Traffic(1)
  for (depth, is_open) in [(1500, true), (1501, false), (0, true)] {
    drive(edit traffic, 1, 2.0, snow_everywhere(depth))
    for street in 0..plan.street_count { expect traffic.around.report.is_open(street) == is_open }
  }
}

test "cars that crowd onto the one cleared street don't lock it solid" {
  var traffic = Traffic(1)
  drive(edit traffic, 200, 8.5, with_cleared(each(82, 84, 87, 89), snow_everywhere(700)))
  expect tally.count(traffic.drivers, :at_work, 1) == 200
}

// How many cars drive along each street, when everyone leaves for work at once.
fn cars_by_street(lying: Snow) -> List<Size> {
  var traffic = Traffic(1), seen = Set<(Size, StreetId)>()
  for _ in 0..200 {
    for _ in 0..5 { traffic.step(0.1, Day { hours: 8.5 }, lying, []) }
    for number, each in traffic.drivers {
      if each.in_lane() is some(place) { seen.add((number, place.street)) }
    }

    if tally.count(traffic.drivers, :at_work, 1) == 200 { break }
  }

  expect tally.count(traffic.drivers, :at_work, 1) == 200
  var cars: List<Size> = List.filled(plan.street_count, 0)
  for (_, street) in seen { cars[street] += 1 }
  cars
}

// Some streets at the edge of town are on nobody's way, even when they're clear.
test "clearing a street never costs it traffic, and draws more to most streets" {
  set_time_limit(120s)
  lying = snow_everywhere(700)
  before = cars_by_street(lying)
  after = List.filled_by(plan.street_count, id => cars_by_street(with_cleared(id, lying))[id])
  gains = List.filled_by(plan.street_count, id => Int(after[id]) - before[id])
  expect gains.all(gain => gain >= 0) and gains.count(gain => gain > 0) > 90
  expect after.sum() > before.sum() * 3 / 2
}

test "the radio closes a street that has a stuck car, until the car is freed" {
  var traffic = Traffic(1)
  strand(edit traffic, 0, partway_along(20))
  drive(edit traffic, 1, 2.0, Snow())
  expect not traffic.around.report.is_open(20) and traffic.around.report.is_open(21)
  traffic.free(0)
  drive(edit traffic, 1, 2.0, Snow())
  expect traffic.around.report.is_open(20)
}

test "a trip wants its streets from three quarters of an hour before it starts" {
  early = Traffic(1).drivers[0]
  report = Report(Snow(), condition.all_quiet())
  :commuter(person) = early.role else panic("the commuters come first")
  expect count_trips([early], person.leaves - 0.8, report).sum() == 0
  trips = count_trips([early], person.leaves - 0.7, report)
  expect trips[person.home.street] == 1 and trips[person.work.street] == 1
}

test "an ambulance is in no row of the tally, and its trip wants no street" {
  var traffic = Traffic(1)
  traffic.send(first_ambulance, places.homes[199].address)
  for lying in [snow_everywhere(2000), Snow()] {
    drive(edit traffic, 3, 2.0, lying)
    expect traffic.drivers[first_ambulance].is_held() == (lying.fallen > 0)
    expect tally.Status.all.map(status => tally.count(traffic.drivers, status, 1))
      == [0, 0, 0, 0, 0, 200]
    expect traffic.conditions() == condition.all_quiet()
  }

  expect traffic.drivers[first_ambulance].car.state is :driving(_)
}

// The first driver goes on, in snow that the radio doesn't hear of, until the car bogs down.
pub fn bog_down(edit cars: Traffic, minute: Int) {
  deep = snow_everywhere(2500)
  cars.step(0.1, clock_at(minute), Snow(), [])
  for _ in 0..600 {
    if cars.drivers[0].car.state is :stuck(_) { return }
    cars.report_age = 0
    cars.step(0.1, clock_at(minute), deep, [])
  }

  panic("it never bogged down")
}

fn overdue_at(cars: Traffic, minutes: [Int]) -> List<Bool> {
  minutes.map(minute => cars.drivers[0].car.is_overdue(minute))
}

test "a car is overdue after an hour, until it's freed, and starts afresh if it bogs down again" {
  var cars = with_only([commuter(leaves: 5.0)])
  expect overdue_at(cars, [at(5, 50)]) == [false]
  bog_down(edit cars, at(5, 50))
  drive(edit cars, 2, 6.5, Snow())
  expect overdue_at(cars, [at(5, 50), at(6, 49), at(6, 50), at(7, 0)]) == [false, false, true, true]

  cars.free(0)
  expect overdue_at(cars, [at(7, 0)]) == [false]
  bog_down(edit cars, at(7, 20))
  expect overdue_at(cars, [at(7, 20), at(8, 19), at(8, 20)]) == [false, false, true]
}

test "a car that bogs down at 11:30 pm is overdue at 12:30 am" {
  var cars = with_only([commuter(parked_at: :work)])
  bog_down(edit cars, at(23, 30))
  expect overdue_at(cars, [at(23, 59), at(24, 0), at(24, 29), at(24, 30), at(47, 45)])
    == [false, false, false, true, true]
}
