import ./driver { Driver }
import ./helpers { commuters_of }
import ./road { Place }
import ./staging { at_work }

// ## What other tests need, since only this module can set a town's parts

// A town that has no drivers but these.
pub fn with_drivers(drivers: [Driver], start: Day = Day {}) -> Town {
  Town { ..Town(1), day: start, traffic: traffic.with_only(drivers) }
}

pub fn set_snow(edit town: Town, lying: Snow) { town.snow = lying }

pub fn set_board(edit town: Town, board: Board) { town.board = board }

pub fn set_plows(edit town: Town, fleet: [Plow]) { town.plows = fleet }

pub fn put_plow(edit town: Town, id: Size, place: Place) { town.plows[id].place = place }

pub fn put_truck(edit town: Town, id: Size, place: Place) { town.trucks[id].place = place }

pub fn strand_car(edit town: Town, number: Size, place: Place) {
  traffic.strand(edit town.traffic, number, place)
}

pub fn set_trips(edit town: Town, street: StreetId, trips: Size) {
  traffic.set_trips(edit town.traffic, street, trips)
}

// ## The town's own tests

test "each day's count is taken at nine, of the cars that have parked at work that day" {
  set_time_limit(120s)
  var town = Town(2), counts = List<Size>()
  for nine in [9.0, 33.0] {
    var been_away = Set<Size>()
    while town.day.hours < nine {
      expect at_work(town) == counts
      town.step(longest_step)
      if town.day.hours < nine - 9.0 { continue }
      for k, each in commuters_of(town.traffic.drivers) {
        if not each.is_parked_at(:work) { been_away.add(k) }
      }
    }

    drivers = town.traffic.drivers
    counts.push(been_away.count(k => drivers[k].is_parked_at(:work)))
    expect at_work(town) == counts

    // Some are still on their way, so a count that took them in would be different.
    expect drivers.any(each => each.car.state is :driving(_))
  }
}

test "a frame of any length is cut into short steps, and none of it is lost" {
  seconds: F32 = each(0, 1e-30, 0.016, 0.1, 0.100001, 0.19, 0.75)
  var town = Town(1)
  town.run(seconds)
  expect ((town.day.hours - 4.0) * 36.0 - F64(seconds)).abs() < 1e-6
}
