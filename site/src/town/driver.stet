// One driver: a commuter, who drives to work in the morning and home at night if the snow allows,
// or an ambulance.
import ./car { Car, has_bogged_down, has_crept, heeds_radio, is_just_freed, is_timed_fairly }
import ./directions { can_set_out, has_route, next_street, way_out }
import ./places { Address, Workplace }
import ./plan { JunctionId, StreetId }
import ./radio { Report }
import ./road { Place }
import ./snow { Snow }
import ./surroundings { Surroundings }

// To an ambulance, a closed street is as bad as this many paces of clear road. So it will go around
// a clear block, but waits for a plow sooner than take a long or a deep detour.
const closed_street_cost = 400

pub type Site = home | work

// `leaves` and `returns` are hours of the day. An ambulance works at the hospital, and the only
// home that it drives to is its caller's.
pub type Role = commuter(leaves: F64, returns: F64) | ambulance(goal: Site)

// A driver who `is_cut_off` has somewhere to be, and is waiting for the way to open. `drove_in_on`
// is the number of the day when the car last pulled in at work.
pub data Driver {
  home: Address,
  work: Address,
  workplace: Workplace,
  role: Role,
  car: Car = Car {},
  is_cut_off: Bool = false,
  drove_in_on: Int? = none,
}

pub fn Site.other(self) -> Site {
  if self == :home { :work } else { :home }
}

pub fn Driver.goal(self, hour: F64) -> Site {
  match @role {
    :commuter(leaves, returns) => if leaves <= hour < returns { :work } else { :home }
    :ambulance(goal) => goal
  }
}

pub fn Driver.is_ambulance(self) -> Bool { @role is :ambulance(_) }

pub fn Driver.address(self, site: Site) -> Address {
  if site == :home { @home } else { @work }
}

pub fn Driver.step(edit self, edit around: Surroundings, lying: Snow) {
  claim if (old @car.state) is :stuck(_) { identical(self, old self) }
  claim if @car.state is :stuck(_) and (old @car.state) is not :stuck(_) {
    has_bogged_down(old @car, @car, lying)
  }

  claim if (old @car.state) is :driving(place) and is_just_freed(old @car, place) {
    has_pulled_away(self, place)
  }

  claim heeds_radio(old @car.state, @car.state, old around.report)
  claim is_marked_fairly(old self, self, old around.hour, old around.report)
  claim parks_fairly(old self, self) and moves_fairly(old self, self)
  claim keeps_errand(old self, self)
  claim clocks_in_fairly(old self, self, old around.today) and around.today == old around.today
  claim is_timed_fairly(old @car, @car, old around.minute) and around.minute == old around.minute

  match @car.state {
    :parked(site) => @try_leaving(site, edit around)
    :driving(place) if place.is_at_end() => @cross(place.junction_ahead(), edit around)
    :driving(place) => @drive(place, edit around, lying)
    :stuck(_) => return
  }
}

fn Driver.try_leaving(edit self, site: Site, edit around: Surroundings) {
  @is_cut_off = false
  if site == @goal(around.hour) { return }
  start = @first_lane(site, edit around) else {
    @is_cut_off = true
    return
  }

  @car.pull_out(start, edit around)
}

// Drivers choose again at every junction.
fn Driver.cross(edit self, junction: JunctionId, edit around: Surroundings) {
  next = @turn_at(junction, edit around)
  @is_cut_off = next is none
  @car.cross(junction, next, edit around)
}

fn Driver.drive(edit self, place: Place, edit around: Surroundings, lying: Snow) {
  goal = @goal(around.hour)
  address = copy @address(goal)
  @car.drive(place, goal, address, edit around, lying)
  if @car.state is not :parked(_) { return }
  if goal == :work { @drove_in_on = around.today }
  if @is_ambulance() { @role = :ambulance(:work) }
}

// A commuter needs the whole trip to be open, and an ambulance only the next street.
fn Driver.first_lane(self, site: Site, edit around: Surroundings) -> Place? {
  (from, to) = (@address(site), @address(@goal(around.hour)))
  if not @is_ambulance() { return way_out(from, to, edit around.report) }
  if around.report.is_open(from.street) {
    ambulance_lane(from, to, edit around.ambulance_report)
  } else {
    none
  }
}

fn Driver.turn_at(self, junction: JunctionId, edit around: Surroundings) -> StreetId? {
  to = @address(@goal(around.hour))
  if not @is_ambulance() { return next_street(junction, to, edit around.report) }
  next = ambulance_turn(junction, to, edit around.ambulance_report)
  if around.report.is_open(next) { next } else { none }
}

// The report that ambulances plan by.
pub fn for_ambulances(report: Report) -> Report { report.with_nothing_closed(closed_street_cost) }

pub fn ambulance_lane(from: Address, to: Address, edit ambulance_report: Report) -> Place {
  way_out(from, to, edit ambulance_report) else panic("with nothing closed, there's always a way")
}

pub fn ambulance_turn(
  junction: JunctionId,
  to: Address,
  edit ambulance_report: Report,
) -> StreetId {
  next_street(junction, to, edit ambulance_report)
    else panic("with nothing closed, there's always a way")
}

// Whether it's an ambulance that's parked at the hospital, and has no call.
pub fn Driver.is_idle(self) -> Bool {
  claim result == is_on_standby(self)

  @role == :ambulance(:work) and @car.state is :parked(:work)
}

// Where the car is in other vehicles' way, if it is.
pub fn Driver.in_lane(self) -> Place? {
  match @car.state {
    :driving(place) if not @is_cut_off => place
    :stuck(place) => place
    else => none
  }
}

// ## The words of the rules, which the code above doesn't use

// The car has been freed, and nothing else about its driver has changed.
pub spec fn is_freed(before: Driver, after: Driver) -> Bool {
  car.is_freed(before.car, after.car) and identical(after, Driver { ..before, car: after.car })
}

// The car has driven no more than a pace from this place, or has parked within a pace of it.
pub spec fn has_pulled_away(each: Driver, from: Place) -> Bool {
  has_crept(each.car, from, if each.car.state is :parked(:home) { each.home } else { each.work })
}

// A commuter who's due to set out, or has reached a junction, is cut off just when the radio gives
// no passable route, and then stays put. No other commuter becomes cut off.
spec fn is_marked_fairly(before: Driver, after: Driver, hour: F64, report: Report) -> Bool {
  :commuter(from, until) = before.role else return is_held_fairly(before, after, report)
  is_due_at_work = from <= hour < until
  to = if is_due_at_work { before.work } else { before.home }
  has_no_route = match before.car.state {
    :parked(:home) => is_due_at_work and not can_set_out(before.home, to, report)
    :parked(:work) => not is_due_at_work and not can_set_out(before.work, to, report)
    :driving(place) if place.is_at_end() => not has_route(place.junction_ahead(), to, report)
    else => return after.is_cut_off == before.is_cut_off
  }

  after.is_cut_off == has_no_route
    and (not has_no_route or identical(after.car.state, before.car.state))
}

// An ambulance is only held by a closed street that's right in front of it, and then stays put. One
// that's due to pull out is held just when its own street is closed.
spec fn is_held_fairly(before: Driver, after: Driver, report: Report) -> Bool {
  is_fair = match before.car.state {
    :parked(site) => after.is_cut_off
      == (before.role != :ambulance(site) and not report.is_open(before.address(site).street))
    :driving(place) if place.is_at_end() => not after.is_cut_off or any id, street in plan.streets {
      street.touches(place.junction_ahead()) and not report.is_open(id)
    }
    else => return after.is_cut_off == before.is_cut_off
  }

  is_fair and (not after.is_cut_off or identical(after.car.state, before.car.state))
}

// A car never jumps. It pulls out at its own address, and goes at most seven paces along its lane,
// turns around, or sets out from the junction that it has reached. Its addresses never change,
// except that an ambulance gets a new caller while it's parked at the hospital.
pub spec fn moves_fairly(before: Driver, after: Driver) -> Bool {
  if not identical(after.work, before.work) or after.is_ambulance() != before.is_ambulance() {
    return false
  }

  if not identical(after.home, before.home) {
    return is_on_standby(before) and after.car.state is :parked(:work)
  }

  to = match after.car.state {
    :driving(place) | :stuck(place) => place
    :parked(_) => return true
  }

  match before.car.state {
    :parked(site) => {
      address = if site == :home { before.home } else { before.work }
      road.is_held_up(
        Place { street: address.street, is_forward: true, traveled: address.along },
        to,
      )
    }
    :driving(from) | :stuck(from) => road.moves_within(from, to, 7)
  }
}

// A car only parks by driving up to its own address.
pub spec fn parks_fairly(before: Driver, after: Driver) -> Bool {
  :parked(site) = after.car.state else return true
  address = if site == :home { before.home } else { before.work }
  match before.car.state {
    :parked(was) => was == site
    :driving(from) | :stuck(from) =>
      from.street == address.street and 0 <= from.distance_to(address.along) <= 7
  }
}

// An ambulance keeps its goal until it pulls in there, and is then bound for the hospital.
pub spec fn keeps_errand(before: Driver, after: Driver) -> Bool {
  if before.role is :ambulance(goal)
      and before.car.state is not :parked(_)
      and after.car.state is :parked(site) {
    site == goal and after.role == :ambulance(:work)
  } else {
    identical(after.role, before.role)
  }
}

// A driver is put down for a day by pulling in at work on that day, and in no other way.
pub spec fn clocks_in_fairly(before: Driver, after: Driver, today: Int) -> Bool {
  if before.car.state is not :parked(_) and after.car.state is :parked(:work) {
    after.drove_in_on == today
  } else {
    after.drove_in_on == before.drove_in_on
  }
}

// These are the drivers who have violet pins.
pub spec fn is_snowed_in(each: Driver) -> Bool {
  each.role is :commuter(_, _) and each.is_cut_off and each.car.state is not :stuck(_)
}

pub spec fn is_on_standby(each: Driver) -> Bool {
  each.role is :ambulance(:work) and each.car.state is :parked(:work)
}

// A commuter's car is parked at work, pulled in there since the last midnight, and isn't snowed in.
pub spec fn is_at_work(each: Driver, today: Int) -> Bool {
  each.role is :commuter(_, _)
    and each.car.state is :parked(:work)
    and each.drove_in_on == today
    and not is_snowed_in(each)
}
