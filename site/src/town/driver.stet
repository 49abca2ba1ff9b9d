// One driver: a commuter, who drives to work in the morning and home at night if the snow allows,
// or an ambulance.
import shading { smoothstep }
import ./directions { can_set_out, has_route, next_street, way_out }
import ./places { Address, Workplace }
import ./plan { JunctionId, StreetId }
import ./radio { Report }
import ./road { Place }
import ./snow { Snow }
import ./surroundings { Surroundings }

const top_speed: F32 = 50
const acceleration: F32 = 45
const following_gap: F32 = 20

// This is from the middle of a plow to the middle of a car that's at its blade.
const blade_reach: F32 = 24

// A driver who has been held up for this many seconds turns around.
const patience: F32 = 4

// One who has waited this long to get into a full street takes another.
const patience_at_junction: F32 = 10

// To an ambulance, a closed street is as bad as this many paces of clear road. So it will go around
// a clear block, but waits for a plow sooner than take a long or a deep detour.
const closed_street_cost = 400

const minutes_until_overdue = 60

pub type Site = home | work
pub type State = parked(Site) | driving(Place) | stuck(Place)

// `leaves` and `returns` are hours of the day. An ambulance works at the hospital, and the only
// home that it drives to is its caller's.
pub type Role = commuter(leaves: F64, returns: F64) | ambulance(goal: Site)

// A driver who `is_cut_off` has somewhere to be, and is waiting for the way to open. `drove_in_on`
// is the number of the day when the car last pulled in at work, and `bogged_down_at` is the clock's
// minute when it last got stuck. A car that has been dug out can't bog down again for `run_up`
// seconds.
pub data Driver {
  home: Address,
  work: Address,
  workplace: Workplace,
  role: Role,
  state: State = :parked(:home),
  is_cut_off: Bool = false,
  drove_in_on: Int? = none,
  bogged_down_at: Int = 0,
  speed: F32 = 0,
  held_up: F32 = 0,
  run_up: F32 = 0,
}

pub fn Site.other(self) -> Site {
  if self == :home { :work } else { :home }
}

pub fn Driver.goal(self, hour: F64) -> Site {
  match @role {
    :commuter(leaves, returns) => if leaves <= hour < returns { :work } else { :home }
    :ambulance(goal) => goal
  }
}

pub fn Driver.is_ambulance(self) -> Bool { @role is :ambulance(_) }

pub fn Driver.address(self, site: Site) -> Address {
  if site == :home { @home } else { @work }
}

pub fn Driver.step(edit self, edit around: Surroundings, lying: Snow) {
  claim if (old @state) is :stuck(_) { identical(self, old self) }
  claim if @state is :stuck(_) and (old @state) is not :stuck(_) {
    has_bogged_down(old self, self, lying)
  }

  claim if (old @state) is :driving(place) and is_just_freed(old self, place) {
    has_pulled_away(self, place)
  }

  claim heeds_radio(old @state, @state, old around.report)
  claim is_marked_fairly(old self, self, old around.hour, old around.report)
  claim parks_fairly(old self, self) and moves_fairly(old self, self)
  claim keeps_errand(old self, self)
  claim clocks_in_fairly(old self, self, old around.today) and around.today == old around.today
  claim is_timed_fairly(old self, self, old around.minute) and around.minute == old around.minute

  match @state {
    :parked(site) => @try_leaving(site, edit around)
    :driving(place) if place.is_at_end() => @cross_junction(place, edit around)
    :driving(place) => @drive(place, edit around, lying)
    :stuck(_) => return
  }
}

fn Driver.try_leaving(edit self, site: Site, edit around: Surroundings) {
  @is_cut_off = false
  if site == @goal(around.hour) { return }
  start = @first_lane(site, edit around) else {
    @is_cut_off = true
    return
  }

  _ = @merge(start, edit around)
}

// A commuter needs the whole trip to be open, and an ambulance only the next street.
fn Driver.first_lane(self, site: Site, edit around: Surroundings) -> Place? {
  (from, to) = (@address(site), @address(@goal(around.hour)))
  if not @is_ambulance() { return way_out(from, to, edit around.report) }
  if around.report.is_open(from.street) {
    ambulance_lane(from, to, edit around.ambulance_report)
  } else {
    none
  }
}

fn Driver.turn_at(self, junction: JunctionId, edit around: Surroundings) -> StreetId? {
  to = @address(@goal(around.hour))
  if not @is_ambulance() { return next_street(junction, to, edit around.report) }
  next = ambulance_turn(junction, to, edit around.ambulance_report)
  if around.report.is_open(next) { next } else { none }
}

// The report that ambulances plan by.
pub fn for_ambulances(report: Report) -> Report { report.with_nothing_closed(closed_street_cost) }

pub fn ambulance_lane(from: Address, to: Address, edit ambulance_report: Report) -> Place {
  way_out(from, to, edit ambulance_report) else panic("with nothing closed, there's always a way")
}

pub fn ambulance_turn(
  junction: JunctionId,
  to: Address,
  edit ambulance_report: Report,
) -> StreetId {
  next_street(junction, to, edit ambulance_report)
    else panic("with nothing closed, there's always a way")
}

// Drivers choose again at every junction. One who's cut off waits there, by the curb.
fn Driver.cross_junction(edit self, place: Place, edit around: Surroundings) {
  junction = place.junction_ahead()
  next = @turn_at(junction, edit around)
  @is_cut_off = next is none
  if next is some(street) and @merge(Place.entering(street, junction), edit around) { return }
  @speed = 0
  @held_up = if @is_cut_off { 0 } else { @held_up + around.seconds }
  if @held_up > patience_at_junction { @take_any_street(junction, edit around) }
}

// Otherwise two full lanes could wait forever, with the car at the head of each turning into the
// other.
fn Driver.take_any_street(edit self, junction: JunctionId, edit around: Surroundings) {
  for id, street in plan.streets {
    if not street.touches(junction) or not around.report.is_open(id) { continue }
    if @merge(Place.entering(id, junction), edit around) { return }
  }
}

// Moves into a lane, unless another vehicle is right there.
fn Driver.merge(edit self, place: Place, edit around: Surroundings) -> Bool {
  if place.moved(-following_gap / 2).gap_to(around.vehicles) < following_gap * 1.5 { return false }
  (@state, @held_up) = (:driving(place), 0)
  around.vehicles.push(place)
  true
}

fn Driver.drive(edit self, place: Place, edit around: Surroundings, lying: Snow) {
  proved require identical(@state, :driving(place)) and not place.is_at_end()
  claim if @state is :stuck(_) { has_bogged_down(old self, self, lying) }
  claim if is_just_freed(old self, place) { has_pulled_away(self, place) }
  claim parks_fairly(old self, self) and moves_fairly(old self, self)
  claim keeps_errand(old self, self)
  claim clocks_in_fairly(old self, self, old around.today) and around.today == old around.today
  claim is_timed_fairly(old self, self, old around.minute) and around.minute == old around.minute

  room = max(place.gap_to(around.vehicles) - following_gap, 0)
  limit = min(top_speed * radio.grip(lying, place.patch()), room * 3)
  @speed = min(@speed + acceleration * around.seconds, limit)
  @held_up = if @speed < 2 { @held_up + around.seconds } else { 0 }
  @run_up = max(@run_up - around.seconds, 0)

  goal = @goal(around.hour)
  (address, distance) = (@address(goal), min(@speed * around.seconds, room))

  // These steps bound how far a car goes: seven paces at full speed, and one from a standstill.
  prove 0 <= room <= 1000
  prove 0 <= limit <= 51
  prove not (@speed > 51)
  prove not (distance > 7)
  prove not (place.traveled + distance > place.traveled + 7)
  prove if is_just_freed(old self, place) { 0 <= @speed <= 6 }
  prove if is_just_freed(old self, place) { 0 <= distance <= 1 }
  prove if is_just_freed(old self, place) { @run_up > 0 and @held_up <= 1 }
  prove if is_just_freed(old self, place) { place.traveled <= place.traveled + distance }
  prove if is_just_freed(old self, place) { place.traveled + distance <= place.traveled + 1 }
  prove if is_just_freed(old self, place) { place.traveled <= place.length() }

  if address.street == place.street and 0 <= place.distance_to(address.along) <= distance {
    (@state, @speed) = (:parked(goal), 0)
    if goal == :work { @drove_in_on = around.today }
    if @is_ambulance() { @role = :ambulance(:work) }
  } else if around.luck.chance(F64(@risk_of_bogging(place, lying) * around.seconds)) {
    (@state, @speed, @bogged_down_at) = (:stuck(place), 0, around.minute)
  } else if @held_up > patience {
    _ = @merge(place.turned(), edit around)
  } else {
    @state = :driving(place.moved(distance))
  }
}

// The chance in each second. Traffic packs the snow in a junction, so nobody bogs down there.
fn Driver.risk_of_bogging(self, place: Place, lying: Snow) -> F32 {
  claim result == 0
    or (lying.road[place.patch()] > 700
      and not (@run_up > 0)
      and 18 < place.traveled < place.length() - 18)

  if @run_up > 0 or not (18 < place.traveled < place.length() - 18) { return 0 }
  0.4 * smoothstep(700, 2000, F32(lying.road[place.patch()]))
}

// Whether it's an ambulance that's parked at the hospital, and has no call.
pub fn Driver.is_idle(self) -> Bool {
  claim result == is_on_standby(self)

  @role == :ambulance(:work) and @state is :parked(:work)
}

pub fn Driver.free(edit self) {
  claim if (old @state) is :stuck(_) { is_freed(old self, self) } else { identical(self, old self) }

  if @state is :stuck(place) { (@state, @run_up, @held_up) = (:driving(place), 5, 0) }
}

// Where the car is in other vehicles' way, if it is.
pub fn Driver.in_lane(self) -> Place? {
  match @state {
    :driving(place) if not @is_cut_off => place
    :stuck(place) => place
    else => none
  }
}

pub fn Driver.is_stuck_on(self, street: StreetId) -> Bool {
  @state is :stuck(place) and place.street == street
}

pub fn Driver.is_overdue(self, minute: Int) -> Bool {
  claim result == is_stuck_an_hour(self, minute)

  @state is :stuck(_) and minute >= @bogged_down_at + minutes_until_overdue
}

// Whether the car is stuck right in front of a plow or a truck, which needs the street's full
// width.
pub fn Driver.blocks(self, vehicle: Place) -> Bool {
  claim result == is_at_blade(self, vehicle)

  @state is :stuck(place)
    and place.street == vehicle.street
    and 0 <= vehicle.distance_to(place.along()) <= blade_reach
}

// ## The words of the rules, which the code above doesn't use

// The car is stuck on the vehicle's street, in either lane, and no more than 24 paces ahead of it.
pub spec fn is_at_blade(car: Driver, vehicle: Place) -> Bool {
  car.state is :stuck(place)
    and place.street == vehicle.street
    and 0 <= road.paces_ahead(vehicle, place) <= 24
}

// The car was stuck, and is now free to drive on from the very same place.
pub spec fn is_freed(before: Driver, after: Driver) -> Bool {
  before.state is :stuck(place)
    and identical(after, Driver { ..before, state: :driving(place), run_up: 5, held_up: 0 })
}

// The car is standing still at this place, which is clear of the junctions.
pub spec fn is_at_rest(car: Driver, place: Place) -> Bool {
  car.speed == 0 and 18 < place.traveled < place.length() - 18
}

// The car has stopped where it was driving, in more than seven centimeters of snow.
pub spec fn has_bogged_down(before: Driver, after: Driver, lying: Snow) -> Bool {
  after.state is :stuck(place)
    and identical(before.state, :driving(place))
    and lying.road[place.patch()] > 700
    and is_at_rest(after, place)
}

// A car's wait is timed from the minute when it bogs down, and nothing else starts it afresh.
pub spec fn is_timed_fairly(before: Driver, after: Driver, minute: Int) -> Bool {
  if before.state is not :stuck(_) and after.state is :stuck(_) {
    after.bogged_down_at == minute
  } else {
    after.bogged_down_at == before.bogged_down_at
  }
}

// The car is stuck, and the clock shows at least 60 minutes since it bogged down.
pub spec fn is_stuck_an_hour(car: Driver, minute: Int) -> Bool {
  car.state is :stuck(_) and minute - car.bogged_down_at >= 60
}

pub spec fn is_just_freed(car: Driver, place: Place) -> Bool {
  is_at_rest(car, place) and car.run_up == 5 and car.held_up == 0
}

// The car has driven no more than a pace from this place, or has parked within a pace of it.
pub spec fn has_pulled_away(car: Driver, from: Place) -> Bool {
  match car.state {
    :driving(to) => to.street == from.street
      and to.is_forward == from.is_forward
      and from.traveled <= to.traveled <= from.traveled + 1
    :parked(site) => car.address(site).street == from.street
      and 0 <= from.distance_to(car.address(site).along) <= 1
    :stuck(_) => false
  }
}

// A car keeps to its street until the end, and only sets out on one that the radio says is open.
spec fn heeds_radio(before: State, after: State, report: Report) -> Bool {
  :driving(to) = after else return true
  match before {
    :driving(from) if not from.is_at_end() => to.street == from.street
    else => identical(after, before) or report.is_open(to.street)
  }
}

// A commuter who's due to set out, or has reached a junction, is cut off just when the radio gives
// no passable route, and then stays put. No other commuter becomes cut off.
spec fn is_marked_fairly(before: Driver, after: Driver, hour: F64, report: Report) -> Bool {
  :commuter(from, until) = before.role else return is_held_fairly(before, after, report)
  is_due_at_work = from <= hour < until
  to = if is_due_at_work { before.work } else { before.home }
  has_no_route = match before.state {
    :parked(:home) => is_due_at_work and not can_set_out(before.home, to, report)
    :parked(:work) => not is_due_at_work and not can_set_out(before.work, to, report)
    :driving(place) if place.is_at_end() => not has_route(place.junction_ahead(), to, report)
    else => return after.is_cut_off == before.is_cut_off
  }

  after.is_cut_off == has_no_route and (not has_no_route or identical(after.state, before.state))
}

// An ambulance is only held by a closed street that's right in front of it, and then stays put. One
// that's due to pull out is held just when its own street is closed.
spec fn is_held_fairly(before: Driver, after: Driver, report: Report) -> Bool {
  is_fair = match before.state {
    :parked(site) => after.is_cut_off
      == (before.role != :ambulance(site) and not report.is_open(before.address(site).street))
    :driving(place) if place.is_at_end() => not after.is_cut_off or any id, street in plan.streets {
      street.touches(place.junction_ahead()) and not report.is_open(id)
    }
    else => return after.is_cut_off == before.is_cut_off
  }

  is_fair and (not after.is_cut_off or identical(after.state, before.state))
}

// A car never jumps. It pulls out at its own address, and goes at most seven paces along its lane,
// turns around, or sets out from the junction that it has reached. Its addresses never change,
// except that an ambulance gets a new caller while it's parked at the hospital.
pub spec fn moves_fairly(before: Driver, after: Driver) -> Bool {
  if not identical(after.work, before.work) or after.is_ambulance() != before.is_ambulance() {
    return false
  }

  if not identical(after.home, before.home) {
    return is_on_standby(before) and after.state is :parked(:work)
  }

  to = match after.state {
    :driving(place) | :stuck(place) => place
    :parked(_) => return true
  }

  match before.state {
    :parked(site) => {
      address = if site == :home { before.home } else { before.work }
      road.is_held_up(
        Place { street: address.street, is_forward: true, traveled: address.along },
        to,
      )
    }
    :driving(from) | :stuck(from) => road.moves_within(from, to, 7)
  }
}

// A car only parks by driving up to its own address.
pub spec fn parks_fairly(before: Driver, after: Driver) -> Bool {
  :parked(site) = after.state else return true
  address = if site == :home { before.home } else { before.work }
  match before.state {
    :parked(was) => was == site
    :driving(from) | :stuck(from) =>
      from.street == address.street and 0 <= from.distance_to(address.along) <= 7
  }
}

// An ambulance keeps its goal until it pulls in there, and is then bound for the hospital.
pub spec fn keeps_errand(before: Driver, after: Driver) -> Bool {
  if before.role is :ambulance(goal)
      and before.state is not :parked(_)
      and after.state is :parked(site) {
    site == goal and after.role == :ambulance(:work)
  } else {
    identical(after.role, before.role)
  }
}

// A driver is put down for a day by pulling in at work on that day, and in no other way.
pub spec fn clocks_in_fairly(before: Driver, after: Driver, today: Int) -> Bool {
  if before.state is not :parked(_) and after.state is :parked(:work) {
    after.drove_in_on == today
  } else {
    after.drove_in_on == before.drove_in_on
  }
}

// These are the drivers who have violet pins.
pub spec fn is_snowed_in(car: Driver) -> Bool {
  car.role is :commuter(_, _) and car.is_cut_off and car.state is not :stuck(_)
}

pub spec fn is_on_standby(car: Driver) -> Bool {
  car.role is :ambulance(:work) and car.state is :parked(:work)
}

// A commuter's car is parked at work, pulled in there since the last midnight, and isn't snowed in.
pub spec fn is_at_work(car: Driver, today: Int) -> Bool {
  car.role is :commuter(_, _)
    and car.state is :parked(:work)
    and car.drove_in_on == today
    and not is_snowed_in(car)
}
