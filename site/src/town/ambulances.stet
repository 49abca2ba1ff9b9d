// An ambulance, which drives to its caller and back. It plans as if nothing were closed, and goes
// as far along that route as is open.
import ./car { Car, State }
import ./directions
import ./places { Address }
import ./plan { JunctionId, StreetId }
import ./radio { Report }
import ./road { Place }
import ./snow { Snow }
import ./surroundings { Surroundings }

// To an ambulance, a closed street is as bad as this many paces of clear road. So it will go around
// a clear block, but waits for a plow sooner than take a long or a deep detour.
const closed_street_cost = 400

// It's `returning` from the moment that it pulls in at the caller's.
pub type Errand = standby | outbound(to: Address) | returning(from: Address)

// `bay` is its parking place at the hospital. One that `is_held` is waiting for the closed street
// in front of it to open.
pub data Ambulance { bay: Address, errand: Errand = :standby, is_held: Bool = false }

// Where it's parked, or last was.
pub fn Ambulance.last_stop(self) -> Address {
  if @errand is :returning(caller) { caller } else { @bay }
}

pub fn Ambulance.goal(self) -> Address {
  if @errand is :outbound(caller) { caller } else { @bay }
}

// The radio's report, as ambulances plan by it.
pub fn report_from(latest: Report) -> Report { latest.with_nothing_closed(closed_street_cost) }

pub fn Ambulance.first_lane(self, edit ambulance_report: Report) -> Place {
  directions.way_out(@last_stop(), @goal(), edit ambulance_report)
    else panic("with nothing closed, there's always a way")
}

pub fn Ambulance.turn_at(self, junction: JunctionId, edit ambulance_report: Report) -> StreetId {
  directions.next_street(junction, @goal(), edit ambulance_report)
    else panic("with nothing closed, there's always a way")
}

// It plans as it sets out, and again at every junction.
pub fn Ambulance.step(edit self, edit car: Car, edit around: Surroundings, lying: Snow) {
  match car.state {
    :parked if @errand is :standby => @is_held = false
    :parked => {
      @is_held = not around.report.is_open(@last_stop().street)
      if @is_held { return }
      lane = @first_lane(edit around.ambulance_report)
      car.pull_out(lane, edit around)
    }
    :driving(place) if place.is_at_end() => {
      next = @turn_at(place.junction_ahead(), edit around.ambulance_report)
      @is_held = not around.report.is_open(next)
      car.cross(place.junction_ahead(), if @is_held { none } else { next }, edit around)
    }
    :driving(place) => {
      car.drive(place, @goal(), edit around, lying)
      if car.state is :parked { @pull_in() }
    }
    :stuck(_) => return
  }
}

fn Ambulance.pull_in(edit self) {
  @errand = if @errand is :outbound(caller) { :returning(caller) } else { :standby }
}

// ## The words of the rules, which the code above doesn't use

// An ambulance is only held by a closed street that's right in front of it, and then stays put. One
// that's due to pull out is held just when its own street is closed.
pub spec fn is_held_fairly(
  before: Ambulance,
  after: Ambulance,
  was: State,
  now: State,
  report: Report,
) -> Bool {
  is_fair = match was {
    :parked => after.is_held == match before.errand {
      :standby => false
      :outbound(_) => not report.is_open(before.bay.street)
      :returning(caller) => not report.is_open(caller.street)
    }
    :driving(place) if place.is_at_end() => not after.is_held or any id, street in plan.streets {
      street.touches(place.junction_ahead()) and not report.is_open(id)
    }
    else => return after.is_held == before.is_held
  }

  is_fair and (not after.is_held or identical(now, was))
}

// Its bay never changes, and it only gets a new caller if it's idle all the while.
pub spec fn keeps_addresses(before: Ambulance, after: Ambulance, stays_parked: Bool) -> Bool {
  identical(after.bay, before.bay) and match (before.errand, after.errand) {
    (_, :standby) => true
    (:standby, :outbound(_)) => stays_parked
    (:standby, :returning(_)) => false
    (:outbound(old_caller) | :returning(old_caller), :outbound(caller) | :returning(caller)) =>
      identical(caller, old_caller)
  }
}

// It keeps its goal until it pulls in there, and is then bound for the hospital.
pub spec fn keeps_errand(before: Ambulance, after: Ambulance, has_pulled_in: Bool) -> Bool {
  if not has_pulled_in { return identical(after.errand, before.errand) }
  match before.errand {
    :outbound(caller) => identical(after.errand, :returning(caller))
    :standby | :returning(_) => after.errand is :standby
  }
}
