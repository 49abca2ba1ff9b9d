// The ambulances' routes, street by street, for the picture to show.
import ./ambulances { Ambulance }
import ./car { Car }
import ./driver { Driver }
import ./radio { Report }
import ./road { Place }
import ./surroundings { Surroundings }

// A stretch of one street that's on an ambulance's route.
pub data Leg { from: Place, paces: F32, is_closed: Bool }

// The rest of each ambulance's trip, by the turns that it would take now. A commuter's isn't shown.
pub fn ahead_of(drivers: [Driver], around: Surroundings) -> List<Leg> {
  var legs = List<Leg>(), ambulance_report = copy around.ambulance_report
  for each in drivers {
    if each.role is :ambulance(ambulance) and not each.is_idle() {
      legs += rest_of_trip(ambulance, each.car, around.report, edit ambulance_report)
    }
  }

  legs
}

fn rest_of_trip(
  ambulance: Ambulance,
  car: Car,
  report: Report,
  edit ambulance_report: Report,
) -> List<Leg> {
  to = ambulance.goal()
  var legs = List<Leg>()
  var lane = match car.state {
    :parked => ambulance.first_lane(edit ambulance_report)
    :driving(place) | :stuck(place) => place
  }

  loop {
    if not lane.is_at_end() {
      is_last = lane.street == to.street and lane.distance_to(to.along) >= 0
      paces = if is_last { lane.distance_to(to.along) } else { lane.length() - lane.traveled }
      legs.push(Leg { from: lane, paces, is_closed: not report.is_open(lane.street) })
      if is_last { return legs }
    }

    junction = lane.junction_ahead()
    lane = Place.entering(ambulance.turn_at(junction, edit ambulance_report), junction)
  }
}
