// Whole towns that are set up for a test, and ways to run them.
import ./day { Day }
import ./helpers { ambulances_of, commuter, first_bay, partway_along, snow_on }
import ./plan { StreetId }
import ./road { Place }
import ./snow { Snow }
import ./town { Town, longest_step, set_plows, set_snow, strand_car, with_drivers }

// Each morning's count.
pub fn at_work(town: Town) -> List<Size> { town.mornings.map(morning => morning.at_work) }

// Runs until this many hours after the first midnight, and puts the same snow back at every step.
pub fn run_in(edit town: Town, lying: Snow, until: F64) {
  while town.day.hours < until {
    set_snow(edit town, lying)
    town.run(longest_step)
  }
}

// Runs a town on clear streets, with no plows out, until its clock first shows this minute.
pub fn run_unplowed(edit town: Town, until: Int) {
  fleet = copy town.plows
  set_plows(edit town, [])
  while town.day.minute() < until {
    set_snow(edit town, Snow())
    town.run(longest_step)
  }

  set_plows(edit town, fleet)
}

// Each of these cars bogs down on its street at its minute, and no other car is out.
pub fn with_cars_left(strandings: [(Int, StreetId)], until: Int) -> Town {
  sleeper = commuter(leaves: 23.0, returns: 23.5)
  var town = with_drivers(List.filled(strandings.size, sleeper))
  for number, (minute, street) in strandings {
    run_unplowed(edit town, minute)
    strand_car(edit town, number, partway_along(street))
  }

  run_unplowed(edit town, until)
  town
}

// The town's ambulance has bogged down here, on its way to the first call.
pub fn with_stuck_ambulance(place: Place) -> Town {
  var town = with_drivers(ambulances_of(Town(1).traffic.drivers), start: Day { hours: 5.66 })
  run_in(edit town, Snow(), 5.67)
  strand_car(edit town, 0, place)
  town
}

// The hospital's street has been closed until just after nine on the second day.
pub fn with_hospital_cut_off() -> Town {
  var town = Town(1)
  run_in(edit town, snow_on([first_bay.street], 1600), 33.05)
  town
}
