// All the town's drivers. Other modules can't change one, except to free a car that's stuck or
// to send an ambulance.
import random { Rng }
import ./ambulances { Ambulance }
import ./car { is_at_blade }
import ./commuters { Commuter }
import ./condition { Condition, Conditions }
import ./day { Day, Tick }
import ./driver { Driver, is_freed }
import ./legs { Leg }
import ./places { Address, Workplace }
import ./plan
import ./radio { Report }
import ./road { Place }
import ./snow { Snow }
import ./surroundings { Surroundings }

const seconds_per_report: F32 = 1

// Trips are counted along the routes that they'd take with a little plowing. For that, a closed
// street costs this much, which is somewhat more than the 500 of a block that's barely passable. So
// a trip keeps to open streets where those will do, and shows which closed ones are holding it up.
const closed_cost_for_counting = 700

// `trips` is how many unfinished trips want each street.
pub type Traffic {
  pub readonly drivers: List<Driver>,
  trips: List<Size>,
  around: Surroundings,
  report_age: F32 = seconds_per_report,
} where trips.size == plan.street_count
  claim every each in @drivers {
    if each.car.state is :stuck(place) { car.is_at_rest(each.car, place) }
  }
  // Nothing that drivers do, and no passing of time, moves a stuck car.
  claim every method { @drivers.size == old @drivers.size }
  claim every method except [free] {
    every number, before in old @drivers {
      if before.car.state is :stuck(_) { identical(@drivers[number], before) }
    }
  }
  // Only a step moves its clock.
  claim every method except [step] { @minute() == old @minute() }
  // Nobody gets anywhere without driving there.
  claim every method {
    every number, before in old @drivers {
      driver.moves_fairly(before, @drivers[number])
        and driver.parks_fairly(before, @drivers[number])
    }
  }

// Commuters are numbered as their homes are, and the jobs are dealt out at random. The ambulances
// come last.
pub fn Traffic.new(seed: Int) -> Traffic {
  claim every each in result.drivers {
    match each.role {
      :commuter(commuter) =>
        each.car.state is :parked and commuter.last_stop == :home and commuter.drove_in_on is none
      :ambulance(_) => driver.is_on_standby(each)
    }
  }

  claim result.minute() == Day {}.minute()

  var luck = random.new(seed), jobs = List.filled_by(places.homes.size, job => job)
  luck.shuffle(edit jobs)
  var drivers = List<Driver>()
  for number, home in places.homes {
    workplace = Workplace.all[jobs[number] / places.staff_size]
    commuter = Commuter {
      home: home.address,
      work: workplace.stall(jobs[number] % places.staff_size),
      workplace,
      leaves: workplace.first_leaves + luck.float() * 2.7,
      returns: day.work_ends + luck.float() * 2.2,
    }

    drivers.push(Driver { role: :commuter(commuter) })
  }

  for number in 0..places.ambulance_count {
    drivers.push(Driver { role: :ambulance(Ambulance { bay: places.ambulance_bay(number) }) })
  }

  report = Report(Snow(), condition.all_quiet())
  ambulance_report = ambulances.report_from(report)
  around = Surroundings {
    seconds: 0,
    today: 1,
    hour: 0.0,
    minute: Day {}.minute(),
    report,
    ambulance_report,
    vehicles: [],
    luck,
  }

  Traffic { drivers, trips: List.filled(plan.street_count, 0), around }
}

// `obstacles` are the plows and trucks, which cars have to follow.
pub fn Traffic.step(edit self, seconds: Tick, now: Day, lying: Snow, obstacles: [Place]) {
  claim every number, before in old @drivers {
    if before.car.state is :driving(place) and car.is_just_freed(before.car, place) {
      driver.has_pulled_away(@drivers[number], place)
    }
  }

  claim every number, before in old @drivers {
    driver.clocks_in_fairly(before, @drivers[number], now.number())
      and driver.keeps_errand(before, @drivers[number])
      and car.is_timed_fairly(before.car, @drivers[number].car, now.minute())
  }

  claim @minute() == now.minute()

  @report_age += seconds
  if @report_age >= seconds_per_report {
    @around.report = Report(lying, @conditions())
    @around.ambulance_report = ambulances.report_from(@around.report)
    @trips = count_trips(@drivers, now.hour(), @around.report)
    @report_age = 0
  }

  (@around.seconds, @around.today, @around.hour) = (seconds, now.number(), now.hour())
  @around.minute = now.minute()
  @around.vehicles = @drivers.filter_map(each => each.in_lane()) + obstacles
  for edit each in @drivers { each.step(edit @around, lying) }
}

// Plows don't hear of the ambulances' trips.
fn count_trips(drivers: [Driver], hour: F64, report: Report) -> List<Size> {
  claim result.size == plan.street_count

  var trips: List<Size> = List.filled(plan.street_count, 0)
  var if_plowed = report.with_nothing_closed(closed_cost_for_counting)
  for each in drivers {
    :commuter(commuter) = each.role else continue
    for street in commuter.streets_wanted(each.car, hour, edit if_plowed) { trips[street] += 1 }
  }

  trips
}

// What the town's clock has shown since the last step.
pub fn Traffic.minute(self) -> Int { @around.minute }

pub fn Traffic.conditions(self) -> Conditions {
  claim every street in 0..plan.street_count {
    result[street].is_blocked
      == @drivers.any(each => each.car.state is :stuck(place) and place.street == street)
  }

  claim every street in 0..plan.street_count {
    result[street].has_overdue == @drivers.any(
      each => each.car.state is :stuck(place)
        and place.street == street
        and car.is_stuck_an_hour(each.car, @minute())
    )
  }

  stuck = @drivers.filter(each => each.car.state is :stuck(_))
  overdue = @drivers.filter(each => each.car.is_overdue(@minute()))
  List.filled_by(plan.street_count, street => Condition {
    is_blocked: stuck.any(each => each.car.is_stuck_on(street)),
    has_overdue: overdue.any(each => each.car.is_stuck_on(street)),
    trips: @trips[street],
  })
}

// What's left of the routes of all the ambulances that are out.
pub fn Traffic.routes(self) -> List<Leg> { legs.ahead_of(@drivers, @around) }

// The number of a driver who's stuck just ahead of a vehicle, in either lane.
pub fn Traffic.stuck_ahead_of(self, place: Place) -> Size? {
  claim if result is some(number) {
    number < @drivers.size and is_at_blade(@drivers[number].car, place)
  }

  claim (result is none) == not @drivers.any(each => is_at_blade(each.car, place))

  @drivers.find_where(each => each.car.blocks(place))
}

pub fn Traffic.gap_ahead_of(self, place: Place) -> F32 { place.gap_to(@around.vehicles) }

pub fn Traffic.send(edit self, number: Size, caller: Address) {
  require number < @drivers.size and @drivers[number].is_idle()
  claim every other, before in old @drivers {
    if other == number {
      driver.is_sent(before, @drivers[other], caller)
    } else {
      identical(@drivers[other], before)
    }
  }

  if edit @drivers[number].role is :ambulance(ambulance) { ambulance.errand = :outbound(caller) }
}

pub fn Traffic.free(edit self, number: Size) {
  require number < @drivers.size
  claim @drivers[number].car.state is not :stuck(_)
  claim if (old @drivers)[number].car.state is :stuck(_) {
    is_freed((old @drivers)[number], @drivers[number])
  }

  claim every other, before in old @drivers {
    other == number or identical(@drivers[other], before)
  }

  @drivers[number].car.free()
}
