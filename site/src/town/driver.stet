// One driver: a car, and the commuter or the ambulance that it belongs to.
import ./ambulances { Ambulance }
import ./car { Car, has_bogged_down, has_crept, heeds_radio, is_just_freed, is_timed_fairly }
import ./commuters { Commuter, Site }
import ./places { Address }
import ./radio { Report }
import ./road { Place }
import ./snow { Snow }
import ./surroundings { Surroundings }

pub type Role = commuter(Commuter) | ambulance(Ambulance)

pub data Driver { role: Role, car: Car = Car {} }

pub fn Driver.step(edit self, edit around: Surroundings, lying: Snow) {
  claim if (old @car.state) is :stuck(_) { identical(self, old self) }
  claim if @car.state is :stuck(_) and (old @car.state) is not :stuck(_) {
    has_bogged_down(old @car, @car, lying)
  }

  claim if (old @car.state) is :driving(place) and is_just_freed(old @car, place) {
    has_pulled_away(self, place)
  }

  claim heeds_radio(old @car.state, @car.state, old around.report)
  claim waits_fairly(old self, self, old around.hour, old around.report)
  claim parks_fairly(old self, self) and moves_fairly(old self, self)
  claim keeps_errand(old self, self)
  claim clocks_in_fairly(old self, self, old around.today) and around.today == old around.today
  claim is_timed_fairly(old @car, @car, old around.minute) and around.minute == old around.minute

  match edit @role {
    :commuter(commuter) => commuter.step(edit @car, edit around, lying)
    :ambulance(ambulance) => ambulance.step(edit @car, edit around, lying)
  }
}

pub fn Driver.is_ambulance(self) -> Bool { @role is :ambulance(_) }

// Whether it's a commuter who's parked there.
pub fn Driver.is_parked_at(self, site: Site) -> Bool {
  @car.state is :parked and @role is :commuter(commuter) and commuter.last_stop == site
}

pub fn Driver.is_snowed_in(self) -> Bool { @role is :commuter(commuter) and commuter.is_snowed_in }

// Whether it's an ambulance that's parked at the hospital, and has no call.
pub fn Driver.is_idle(self) -> Bool {
  claim result == is_on_standby(self)

  @car.state is :parked and @role is :ambulance(ambulance) and ambulance.errand is :standby
}

// Whether it's an ambulance that has pulled in at its caller's, and hasn't left yet.
pub fn Driver.is_at_caller(self) -> Bool {
  claim result == has_reached_caller(self)

  @car.state is :parked and @role is :ambulance(ambulance) and ambulance.errand is :returning(_)
}

pub fn Driver.is_held(self) -> Bool { @role is :ambulance(ambulance) and ambulance.is_held }

// Either kind of driver waits by the curb while the way is closed.
pub fn Driver.is_waiting_for_way(self) -> Bool { @is_snowed_in() or @is_held() }

// Where the car is parked, or last was.
pub fn Driver.parking_place(self) -> Address {
  match @role {
    :commuter(commuter) => commuter.address(commuter.last_stop)
    :ambulance(ambulance) => ambulance.last_stop()
  }
}

// Where the car is in other vehicles' way, if it is.
pub fn Driver.in_lane(self) -> Place? {
  match @car.state {
    :driving(place) if not @is_waiting_for_way() => place
    :stuck(place) => place
    else => none
  }
}

// ## The words of the rules, which the code above doesn't use

// The car has been freed, and nothing else about its driver has changed.
pub spec fn is_freed(before: Driver, after: Driver) -> Bool {
  car.is_freed(before.car, after.car) and identical(after.role, before.role)
}

// The ambulance is now bound for this caller, and nothing else about it has changed.
pub spec fn is_sent(before: Driver, after: Driver, caller: Address) -> Bool {
  before.role is :ambulance(ambulance)
    and identical(after.role, :ambulance(Ambulance { ..ambulance, errand: :outbound(caller) }))
    and identical(after.car, before.car)
}

// The address that the driver is at, if the car is parked.
spec fn address_of(each: Driver) -> Address {
  match each.role {
    :commuter(commuter) => if commuter.last_stop == :home { commuter.home } else { commuter.work }
    :ambulance(ambulance) => if ambulance.errand is :returning(caller) {
      caller
    } else {
      ambulance.bay
    }
  }
}

spec fn has_parked(before: Driver, after: Driver) -> Bool {
  before.car.state is not :parked and after.car.state is :parked
}

// The car has driven no more than a pace from this place, or has parked within a pace of it.
pub spec fn has_pulled_away(each: Driver, from: Place) -> Bool {
  has_crept(each.car, from, address_of(each))
}

// Each kind of driver has its own rule for when it waits for the way to open.
spec fn waits_fairly(before: Driver, after: Driver, hour: F64, report: Report) -> Bool {
  (was, now) = (before.car.state, after.car.state)
  match (before.role, after.role) {
    (:commuter(first), :commuter(then)) =>
      commuters.is_marked_fairly(first, then, was, now, hour, report)
    (:ambulance(first), :ambulance(then)) =>
      ambulances.is_held_fairly(first, then, was, now, report)
    else => false
  }
}

// A car never jumps. It pulls out at its own address, and goes at most seven paces along its lane,
// turns around, or sets out from the junction that it has reached. Its addresses never change,
// except that an ambulance gets a new caller while it's parked at the hospital.
pub spec fn moves_fairly(before: Driver, after: Driver) -> Bool {
  stays_parked = before.car.state is :parked and after.car.state is :parked
  keeps_addresses = match (before.role, after.role) {
    (:commuter(first), :commuter(then)) =>
      identical((then.home, then.work), (first.home, first.work))
    (:ambulance(first), :ambulance(then)) => ambulances.keeps_addresses(first, then, stays_parked)
    else => false
  }

  address = address_of(before)
  driveway = Place { street: address.street, is_forward: true, traveled: address.along }
  keeps_addresses and match (before.car.state, after.car.state) {
    (_, :parked) => true
    (:parked, :driving(to) | :stuck(to)) => road.is_held_up(driveway, to)
    (:driving(from) | :stuck(from), :driving(to) | :stuck(to)) => road.moves_within(from, to, 7)
  }
}

// A car only parks by driving up to its own address, and a parked one stays at the same stop.
pub spec fn parks_fairly(before: Driver, after: Driver) -> Bool {
  if after.car.state is not :parked { return true }
  address = address_of(after)
  match before.car.state {
    :parked => is_away(after) == is_away(before)
    :driving(from) | :stuck(from) =>
      from.street == address.street and 0 <= from.distance_to(address.along) <= 7
  }
}

// Its last stop was at work or at a caller's, and not at home or at the hospital.
spec fn is_away(each: Driver) -> Bool {
  match each.role {
    :commuter(commuter) => commuter.last_stop == :work
    :ambulance(ambulance) => ambulance.errand is :returning(_)
  }
}

// A commuter keeps their hours, and an ambulance its goal until it gets there.
pub spec fn keeps_errand(before: Driver, after: Driver) -> Bool {
  match (before.role, after.role) {
    (:commuter(first), :commuter(then)) =>
      identical((then.leaves, then.returns), (first.leaves, first.returns))
    (:ambulance(first), :ambulance(then)) =>
      ambulances.keeps_errand(first, then, has_parked(before, after))
    else => false
  }
}

// A commuter is put down for a day by pulling in at work on that day, and in no other way.
pub spec fn clocks_in_fairly(before: Driver, after: Driver, today: Int) -> Bool {
  :commuter(then) = after.role else return true
  if has_parked(before, after) and then.last_stop == :work {
    then.drove_in_on == today
  } else {
    before.role is :commuter(first) and then.drove_in_on == first.drove_in_on
  }
}

// These are the drivers who have violet pins.
pub spec fn is_snowed_in(each: Driver) -> Bool {
  each.role is :commuter(commuter) and commuter.is_snowed_in and each.car.state is not :stuck(_)
}

pub spec fn is_on_standby(each: Driver) -> Bool {
  each.role is :ambulance(Ambulance { errand: :standby, .. }) and each.car.state is :parked
}

pub spec fn has_reached_caller(each: Driver) -> Bool {
  each.role is :ambulance(Ambulance { errand: :returning(_), .. }) and each.car.state is :parked
}

// A commuter's car is parked at work, pulled in there since the last midnight, and isn't snowed in.
pub spec fn is_at_work(each: Driver, today: Int) -> Bool {
  each.role is :commuter(commuter)
    and each.car.state is :parked
    and commuter.last_stop == :work
    and commuter.drove_in_on == today
    and not is_snowed_in(each)
}
