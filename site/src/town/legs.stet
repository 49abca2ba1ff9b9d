// The ambulances' routes, street by street, for the picture to show.
import ./driver { Driver }
import ./radio { Report }
import ./road { Place }
import ./surroundings { Surroundings }

// A stretch of one street that's on an ambulance's route.
pub data Leg { from: Place, paces: F32, is_closed: Bool }

// The rest of each ambulance's trip, by the turns that it would take now. A commuter's isn't shown.
pub fn ahead_of(drivers: [Driver], around: Surroundings) -> List<Leg> {
  var legs = List<Leg>(), ambulance_report = copy around.ambulance_report
  for each in drivers {
    legs += rest_of_trip(each, around.report, edit ambulance_report)
  }

  legs
}

fn rest_of_trip(each: Driver, report: Report, edit ambulance_report: Report) -> List<Leg> {
  :ambulance(goal) = each.role else return []
  to = each.address(goal)
  var legs = List<Leg>()
  var lane = match each.car.state {
    :parked(_) if each.is_idle() => return []
    :parked(site) => driver.ambulance_lane(each.address(site), to, edit ambulance_report)
    :driving(place) | :stuck(place) => place
  }

  loop {
    if not lane.is_at_end() {
      is_last = lane.street == to.street and lane.distance_to(to.along) >= 0
      paces = if is_last { lane.distance_to(to.along) } else { lane.length() - lane.traveled }
      legs.push(Leg { from: lane, paces, is_closed: not report.is_open(lane.street) })
      if is_last { return legs }
    }

    junction = lane.junction_ahead()
    lane = Place.entering(driver.ambulance_turn(junction, to, edit ambulance_report), junction)
  }
}
