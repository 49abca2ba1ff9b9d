// What all the drivers share during one step.
import random { Rng }
import ./day { Tick }
import ./radio { Report }
import ./road { Place }

// `report` is the radio's latest. `ambulance_report` is the same news as ambulances plan by it,
// with each closed street as only a costly one. `vehicles` is everything that a car could run into.
pub data Surroundings {
  seconds: Tick,
  today: Int,
  hour: F64,
  minute: Int,
  report: Report,
  ambulance_report: Report,
  vehicles: List<Place>,
  luck: Rng,
}
