// A commuter, who drives to work in the morning and home at night if the whole trip is open.
import ./car { Car, State }
import ./directions { can_set_out, entrance, has_route }
import ./places { Address, Workplace }
import ./plan { JunctionId, StreetId }
import ./radio { Report }
import ./snow { Snow }
import ./surroundings { Surroundings }

// Plows count the trips that will start within this many hours.
const foresight = 0.75

pub type Site = home | work

// `leaves` and `returns` are hours of the day. `last_stop` is where the car is parked, or last was,
// and `drove_in_on` is the number of the day when it last pulled in at work. One who `is_snowed_in`
// has somewhere to be, and no open route to it.
pub data Commuter {
  home: Address,
  work: Address,
  workplace: Workplace,
  leaves: F64,
  returns: F64,
  last_stop: Site = :home,
  drove_in_on: Int? = none,
  is_snowed_in: Bool = false,
}

pub fn Commuter.address(self, site: Site) -> Address {
  if site == :home { @home } else { @work }
}

fn Commuter.goal(self, hour: F64) -> Site {
  if @leaves <= hour < @returns { :work } else { :home }
}

// A commuter chooses the way as they set out, and again at every junction.
pub fn Commuter.step(edit self, edit car: Car, edit around: Surroundings, lying: Snow) {
  goal = @goal(around.hour)
  match car.state {
    :parked if goal == @last_stop => @is_snowed_in = false
    :parked => {
      lane = directions.way_out(@address(@last_stop), @address(goal), edit around.report)
      @is_snowed_in = lane is none
      if lane is some(start) { car.pull_out(start, edit around) }
    }
    :driving(place) if place.is_at_end() => {
      next = directions.next_street(place.junction_ahead(), @address(goal), edit around.report)
      @is_snowed_in = next is none
      car.cross(place.junction_ahead(), next, edit around)
    }
    :driving(place) => {
      car.drive(place, @address(goal), edit around, lying)
      if car.state is :parked { @pull_in(goal, around.today) }
    }
    :stuck(_) => return
  }
}

fn Commuter.pull_in(edit self, site: Site, today: Int) {
  @last_stop = site
  if site == :work { @drove_in_on = today }
}

// The rest of the trip that they're on, or are about to start.
pub fn Commuter.streets_wanted(self, car: Car, hour: F64, edit if_plowed: Report) -> Set<StreetId> {
  (goal, street, junction): (Site, StreetId, JunctionId) = match car.state {
    :parked if @goal(hour) == @last_stop and @goal(hour + foresight) == @last_stop => return Set()
    :parked => {
      start = @address(@last_stop)
      (if @last_stop == :home { :work } else { :home }, start.street, entrance(start))
    }
    :driving(place) | :stuck(place) => (@goal(hour), place.street, place.junction_ahead())
  }

  address = @address(goal)
  Set.of(if_plowed.path(junction, entrance(address)) + [street, address.street])
}

// ## The words of the rules, which the code above doesn't use

// A commuter who's due to set out, or has reached a junction, is snowed in just when the radio
// gives no passable route, and then stays put. No other commuter gets the mark.
pub spec fn is_marked_fairly(
  before: Commuter,
  after: Commuter,
  was: State,
  now: State,
  hour: F64,
  report: Report,
) -> Bool {
  is_due_at_work = before.leaves <= hour < before.returns
  to = if is_due_at_work { before.work } else { before.home }
  has_no_route = match (was, before.last_stop) {
    (:parked, :home) => is_due_at_work and not can_set_out(before.home, to, report)
    (:parked, :work) => not is_due_at_work and not can_set_out(before.work, to, report)
    (:driving(place), _) if place.is_at_end() => not has_route(place.junction_ahead(), to, report)
    else => return after.is_snowed_in == before.is_snowed_in
  }

  after.is_snowed_in == has_no_route and (not has_no_route or identical(now, was))
}
