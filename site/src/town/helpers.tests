// The times, places, snow and drivers that tests are built from.
import random
import ./ambulances { Ambulance, Errand }
import ./commuters { Commuter, Site }
import ./condition
import ./day { Day }
import ./driver { Driver }
import ./places { Address, Workplace }
import ./plan { StreetId }
import ./radio { Report }
import ./road { Place }
import ./snow { Snow }
import ./surroundings { Surroundings }

// ## Times

// The minute since the first midnight.
pub fn at(hour: Int, minute: Int) -> Int { hour * 60 + minute }

// Halfway through this minute.
pub fn clock_at(minute: Int) -> Day { Day { hours: (F64(minute) + 0.5) / 60.0 } }

// ## Places

// Junctions are given by their column and row.
fn street_between(from: (Int, Int), to: (Int, Int)) -> StreetId {
  (start, end) = (plan.junction(from.0, from.1), plan.junction(to.0, to.1))
  plan.streets.find_where(street => street.touches(start) and street.touches(end))
    else panic("there's no such street")
}

pub fn street_east_of(column: Int, row: Int) -> StreetId {
  street_between((column, row), (column + 1, row))
}

pub const north_bridge = street_east_of(6, 1)
pub const middle_bridge = street_east_of(6, 4)
pub const south_bridge = street_east_of(6, 6)
pub const bridges: List<StreetId> = [north_bridge, middle_bridge, south_bridge]

// Well clear of both junctions, where a car could bog down.
pub fn partway_along(street: StreetId) -> Place { Place { street, is_forward: true, traveled: 50 } }

// The end of the same lane, where a vehicle chooses its next street.
pub fn end_of(lane: Place) -> Place { Place { ..lane, traveled: lane.length() } }

// The end of the street that leads from one junction to the next.
pub fn arriving(from: (Int, Int), to: (Int, Int)) -> Place {
  end_of(Place.entering(street_between(from, to), plan.junction(from.0, from.1)))
}

// ## Snow

// These streets are this deep from end to end, and the rest are clear.
pub fn snow_on(streets: [StreetId], depth: Size) -> Snow {
  var lying = Snow()
  for street in streets {
    for k in 0..snow.patches_per_street { lying.fall(snow.first_patch(street) + k, depth) }
  }

  lying
}

pub fn snow_everywhere(depth: Size) -> Snow {
  snow_on(List.filled_by(plan.street_count, street => street), depth)
}

// Each of these streets has its own depth, on just one patch near its middle.
pub fn drifts_on(depths: [(StreetId, Size)]) -> Snow {
  var lying = Snow()
  for (street, depth) in depths { lying.fall(snow.first_patch(street) + 7, depth) }
  lying
}

pub fn with_cleared(street: StreetId, lying: Snow) -> Snow {
  var cleared = copy lying
  for k in 0..snow.patches_per_street { cleared.scrape(snow.first_patch(street) + k) }
  cleared
}

// ## Drivers

// A town has a commuter for each home, and its ambulances are numbered after them.
pub const first_ambulance: Size = places.homes.size
pub const second_ambulance: Size = first_ambulance + 1

pub fn commuters_of(drivers: [Driver]) -> [Driver] { drivers[..first_ambulance] }

pub fn ambulances_of(drivers: [Driver]) -> [Driver] { drivers[first_ambulance..] }

// The addresses of the tests' own commuter, who lives in the northwest and works across the river.
pub const northwest_home = places.homes[0].address
pub const school = Workplace.school.stall(0)

pub fn commuter(leaves: F64 = 6.0, returns: F64 = 17.0, parked_at: Site = :home) -> Driver {
  Driver {
    role: :commuter(Commuter {
      home: northwest_home,
      work: school,
      workplace: :school,
      leaves,
      returns,
      last_stop: parked_at,
    }),
  }
}

// It's in the first bay, and has just been called to this address.
pub fn called_to(caller: Address) -> Driver {
  Driver { role: :ambulance(Ambulance { bay: first_bay, errand: :outbound(caller) }) }
}

pub const first_bay = places.ambulance_bay(0)

pub fn errand_of(each: Driver) -> Errand {
  :ambulance(ambulance) = each.role else panic("it's a commuter")
  ambulance.errand
}

pub fn surroundings_at(hour: F64, lying: Snow) -> Surroundings {
  report = Report(lying, condition.all_quiet())
  Surroundings {
    seconds: 0.1,
    today: 1,
    hour,
    minute: Day { hours: hour }.minute(),
    report,
    ambulance_report: ambulances.report_from(report),
    vehicles: [],
    luck: random.new(1),
  }
}

// Gives a driver ninety seconds, and returns the streets that the car was on.
pub fn commute(edit driver: Driver, around: Surroundings, lying: Snow) -> Set<plan.StreetId> {
  var used = Set<plan.StreetId>(), shared = copy around
  for _ in 0..900 {
    shared.vehicles = around.vehicles
    driver.step(edit shared, lying)
    if driver.in_lane() is some(place) { used.add(place.street) }
  }

  used
}
