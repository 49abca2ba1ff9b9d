// How a car moves, bogs down and is freed. Its driver says where it's going.
import shading { smoothstep }
import ./places { Address }
import ./plan { JunctionId, StreetId }
import ./radio { Report }
import ./road { Place }
import ./snow { Snow }
import ./surroundings { Surroundings }

const top_speed: F32 = 50
const acceleration: F32 = 45
const following_gap: F32 = 20

// This is from the middle of a plow to the middle of a car that's at its blade.
const blade_reach: F32 = 24

// A driver who has been held up for this many seconds turns around.
const patience: F32 = 4

// One who has waited this long to get into a full street takes another.
const patience_at_junction: F32 = 10

const minutes_until_overdue = 60

pub type State = parked | driving(Place) | stuck(Place)

// `bogged_down_at` is the clock's minute when it last got stuck. A car that has been dug out can't
// bog down again for `run_up` seconds.
pub data Car {
  state: State = :parked,
  bogged_down_at: Int = 0,
  speed: F32 = 0,
  held_up: F32 = 0,
  run_up: F32 = 0,
}

// It stays parked while another vehicle is passing its driveway.
pub fn Car.pull_out(edit self, lane: Place, edit around: Surroundings) {
  _ = @merge(lane, edit around)
}

// With no `next` street to take, it waits at the junction, by the curb.
pub fn Car.cross(edit self, junction: JunctionId, next: StreetId?, edit around: Surroundings) {
  if next is some(street) and @merge(Place.entering(street, junction), edit around) { return }
  @speed = 0
  @held_up = if next is none { 0 } else { @held_up + around.seconds }
  if @held_up > patience_at_junction { @take_any_street(junction, edit around) }
}

// Otherwise two full lanes could wait forever, with the car at the head of each turning into the
// other.
fn Car.take_any_street(edit self, junction: JunctionId, edit around: Surroundings) {
  for id, street in plan.streets {
    if not street.touches(junction) or not around.report.is_open(id) { continue }
    if @merge(Place.entering(id, junction), edit around) { return }
  }
}

// Moves into a lane, unless another vehicle is right there.
fn Car.merge(edit self, place: Place, edit around: Surroundings) -> Bool {
  if place.moved(-following_gap / 2).gap_to(around.vehicles) < following_gap * 1.5 { return false }
  (@state, @held_up) = (:driving(place), 0)
  around.vehicles.push(place)
  true
}

// It parks as it comes to the address's driveway.
pub fn Car.drive(
  edit self,
  place: Place,
  address: Address,
  edit around: Surroundings,
  lying: Snow,
) {
  proved require identical(@state, :driving(place)) and not place.is_at_end()
  claim if @state is :stuck(_) { has_bogged_down(old self, self, lying) }
  claim if is_just_freed(old self, place) { has_crept(self, place, address) }
  claim has_driven(self, place, address) and around.today == old around.today
  claim is_timed_fairly(old self, self, old around.minute) and around.minute == old around.minute

  room = max(place.gap_to(around.vehicles) - following_gap, 0)
  limit = min(top_speed * radio.grip(lying, place.patch()), room * 3)
  @speed = min(@speed + acceleration * around.seconds, limit)
  @held_up = if @speed < 2 { @held_up + around.seconds } else { 0 }
  @run_up = max(@run_up - around.seconds, 0)

  distance = min(@speed * around.seconds, room)

  // These steps bound how far a car goes: seven paces at full speed, and one from a standstill.
  prove 0 <= room <= 1000
  prove 0 <= limit <= 51
  prove not (@speed > 51)
  prove not (@speed * around.seconds > 7)
  prove not (distance > 7)
  prove not (place.traveled + distance > place.traveled + 7)
  prove if is_just_freed(old self, place) { 0 <= @speed <= 6 }
  prove if is_just_freed(old self, place) { 0 <= distance <= 1 }
  prove if is_just_freed(old self, place) { @run_up > 0 and @held_up <= 1 }
  prove if is_just_freed(old self, place) { place.traveled <= place.traveled + distance }
  prove if is_just_freed(old self, place) { place.traveled + distance <= place.traveled + 1 }
  prove if is_just_freed(old self, place) { place.traveled <= place.length() }

  if address.street == place.street and 0 <= place.distance_to(address.along) <= distance {
    (@state, @speed) = (:parked, 0)
  } else if around.luck.chance(F64(@risk_of_bogging(place, lying) * around.seconds)) {
    (@state, @speed, @bogged_down_at) = (:stuck(place), 0, around.minute)
  } else if @held_up > patience {
    _ = @merge(place.turned(), edit around)
  } else {
    @state = :driving(place.moved(distance))
  }
}

// The chance in each second. Traffic packs the snow in a junction, so nobody bogs down there.
fn Car.risk_of_bogging(self, place: Place, lying: Snow) -> F32 {
  claim result == 0
    or (lying.road[place.patch()] > 700
      and not (@run_up > 0)
      and 18 < place.traveled < place.length() - 18)

  if @run_up > 0 or not (18 < place.traveled < place.length() - 18) { return 0 }
  0.4 * smoothstep(700, 2000, F32(lying.road[place.patch()]))
}

pub fn Car.free(edit self) {
  claim if (old @state) is :stuck(_) { is_freed(old self, self) } else { identical(self, old self) }

  if @state is :stuck(place) { (@state, @run_up, @held_up) = (:driving(place), 5, 0) }
}

pub fn Car.is_stuck_on(self, street: StreetId) -> Bool {
  @state is :stuck(place) and place.street == street
}

pub fn Car.is_overdue(self, minute: Int) -> Bool {
  claim result == is_stuck_an_hour(self, minute)

  @state is :stuck(_) and minute >= @bogged_down_at + minutes_until_overdue
}

// Whether the car is stuck right in front of a plow or a truck, which needs the street's full
// width.
pub fn Car.blocks(self, vehicle: Place) -> Bool {
  claim result == is_at_blade(self, vehicle)

  @state is :stuck(place)
    and place.street == vehicle.street
    and 0 <= vehicle.distance_to(place.along()) <= blade_reach
}

// ## The words of the rules, which the code above doesn't use

// The car is stuck on the vehicle's street, in either lane, and no more than 24 paces ahead of it.
pub spec fn is_at_blade(car: Car, vehicle: Place) -> Bool {
  car.state is :stuck(place)
    and place.street == vehicle.street
    and 0 <= road.paces_ahead(vehicle, place) <= 24
}

// The car was stuck, and is now free to drive on from the very same place.
pub spec fn is_freed(before: Car, after: Car) -> Bool {
  before.state is :stuck(place)
    and identical(after, Car { ..before, state: :driving(place), run_up: 5, held_up: 0 })
}

// The car is standing still at this place, which is clear of the junctions.
pub spec fn is_at_rest(car: Car, place: Place) -> Bool {
  car.speed == 0 and 18 < place.traveled < place.length() - 18
}

// The car has stopped where it was driving, in more than seven centimeters of snow.
pub spec fn has_bogged_down(before: Car, after: Car, lying: Snow) -> Bool {
  after.state is :stuck(place)
    and identical(before.state, :driving(place))
    and lying.road[place.patch()] > 700
    and is_at_rest(after, place)
}

// A car's wait is timed from the minute when it bogs down, and nothing else starts it afresh.
pub spec fn is_timed_fairly(before: Car, after: Car, minute: Int) -> Bool {
  if before.state is not :stuck(_) and after.state is :stuck(_) {
    after.bogged_down_at == minute
  } else {
    after.bogged_down_at == before.bogged_down_at
  }
}

// The car is stuck, and the clock shows at least 60 minutes since it bogged down.
pub spec fn is_stuck_an_hour(car: Car, minute: Int) -> Bool {
  car.state is :stuck(_) and minute - car.bogged_down_at >= 60
}

pub spec fn is_just_freed(car: Car, place: Place) -> Bool {
  is_at_rest(car, place) and car.run_up == 5 and car.held_up == 0
}

// A car keeps to its street until the end, and only sets out on one that the radio says is open.
pub spec fn heeds_radio(before: State, after: State, report: Report) -> Bool {
  :driving(to) = after else return true
  match before {
    :driving(from) if not from.is_at_end() => to.street == from.street
    else => identical(after, before) or report.is_open(to.street)
  }
}

// The car has gone no more than seven paces from this place, or has parked at an address that was
// no farther ahead.
spec fn has_driven(car: Car, from: Place, address: Address) -> Bool {
  match car.state {
    :driving(to) | :stuck(to) => road.moves_within(from, to, 7)
    :parked => from.street == address.street and 0 <= from.distance_to(address.along) <= 7
  }
}

// The car has gone no more than a pace along its lane, or has parked at an address that was no
// farther ahead.
pub spec fn has_crept(car: Car, from: Place, address: Address) -> Bool {
  match car.state {
    :driving(to) => to.street == from.street
      and to.is_forward == from.is_forward
      and from.traveled <= to.traveled <= from.traveled + 1
    :parked => address.street == from.street and 0 <= from.distance_to(address.along) <= 1
    :stuck(_) => false
  }
}
