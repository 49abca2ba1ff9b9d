// The cheapest ways through the town. Drivers, plows and trucks all search it, with their own
// costs.
import ./plan { JunctionId, StreetId }

pub type Cost = Int where it >= 1

// What it costs to drive each street, or none if it's closed.
pub type Costs = List<Cost?> where it.size == plan.street_count

// A way to the goal: what it costs in all, and its first street, which the goal itself doesn't
// have.
pub data Way { cost: Int, first_street: StreetId? }

// The way from each junction to one goal, or none if it's cut off. Streets run both ways, so these
// are also the junctions that can be reached from the goal.
pub type Routes { ways: List<Way?> } where ways.size == plan.junction_count

pub fn Routes.cost_from(self, junction: JunctionId) -> Int? { @ways[junction]?.cost }

pub fn Routes.reaches(self, junction: JunctionId) -> Bool { @ways[junction] is not none }

pub fn Routes.next_street(self, junction: JunctionId) -> StreetId? {
  (try @ways[junction]).first_street
}

// The streets from a junction to the goal, in order.
pub fn Routes.path(self, start: JunctionId) -> List<StreetId> {
  claim every costs: Costs {
    every goal in 0..plan.junction_count {
      if is_drivable(self, costs) and ends_at(self, goal) and @reaches(start) {
        if result.last() is some(id) {
          costs[id] is not none and plan.streets[id].touches(goal)
        } else {
          start == goal
        }
      }
    }
  }

  var path = List<StreetId>(), junction = start
  while @next_street(junction) is some(street) {
    path.push(street)
    junction = plan.streets[street].other_end(junction)
  }

  path
}

// The next two are for a search toward a vehicle, which finds its way to every street at once.
pub fn Routes.cost_to_street(self, street: StreetId) -> Int? { @cost_from(@nearer_end(street)) }

pub fn Routes.first_street_to(self, street: StreetId) -> StreetId {
  @path(@nearer_end(street)).last() else street
}

fn Routes.nearer_end(self, street: StreetId) -> JunctionId {
  (from, to) = (plan.streets[street].from, plan.streets[street].to)
  from_cost = @cost_from(from) else return to
  if @cost_from(to) is some(to_cost) and to_cost < from_cost { to } else { from }
}

// This is Bellman and Ford's search: it sweeps over the streets until none gives a better way.
pub fn toward(goal: JunctionId, costs: Costs) -> Routes {
  claim result.reaches(goal)
  claim every id in 0..plan.street_count { is_settled(result, id, costs) }
  claim is_drivable(result, costs) and ends_at(result, goal)
  claim is_search(result, goal, costs)

  var routes = Routes { ways: List.filled(plan.junction_count, none) }
  routes.ways[goal] = Way { cost: 0, first_street: none }
  loop {
    var has_improved = false
    for id, street in plan.streets {
      cost = costs[id] else continue
      if routes.improve(street.from, id, street.to, cost) { has_improved = true }
      if routes.improve(street.to, id, street.from, cost) { has_improved = true }
    }

    if not has_improved { return routes }
  }
}

// Sends `start` along `street` to `next`, if that's better than the way that it has.
fn Routes.improve(
  edit self,
  start: JunctionId,
  street: StreetId,
  next: JunctionId,
  cost: Cost,
) -> Bool {
  total = (@cost_from(next) else return false) + cost
  if @cost_from(start) is some(known) and known <= total { return false }
  @ways[start] = Way { cost: total, first_street: street }
  true
}

// An open street leads nowhere that the search missed, and is no shortcut to either of its ends.
pub spec fn is_settled(routes: Routes, id: StreetId, costs: Costs) -> Bool {
  cost = costs[id] else return true
  match (routes.cost_from(plan.streets[id].from), routes.cost_from(plan.streets[id].to)) {
    (some(from), some(to)) => from <= to + cost and to <= from + cost
    (none, none) => true
    else => false
  }
}

// Each way begins with an open street, from its own junction to another that has a way.
pub spec fn is_drivable(routes: Routes, costs: Costs) -> Bool {
  every junction in 0..plan.junction_count {
    if routes.next_street(junction) is some(id) {
      costs[id] is not none
        and plan.streets[id].touches(junction)
        and routes.reaches(plan.streets[id].other_end(junction))
    }
  }
}

// No way stops short of the goal.
pub spec fn ends_at(routes: Routes, goal: JunctionId) -> Bool {
  every junction in 0..plan.junction_count {
    if routes.reaches(junction) and routes.next_street(junction) is none { junction == goal }
  }
}

// The goal costs nothing, and no way costs less than its first street and the rest of it together.
spec fn is_priced(routes: Routes, goal: JunctionId, costs: Costs) -> Bool {
  routes.cost_from(goal) == 0 and every junction in 0..plan.junction_count {
    if routes.cost_from(junction) is some(total) {
      total >= 0
        and if routes.next_street(junction) is some(id) {
          costs[id] is some(first)
            and routes.cost_from(plan.streets[id].other_end(junction)) is some(rest)
            and total >= first + rest
        } else {
          true
        }
    }
  }
}

// This is all that's known of a finished search.
pub spec fn is_search(routes: Routes, goal: JunctionId, costs: Costs) -> Bool {
  is_priced(routes, goal, costs)
    and is_drivable(routes, costs)
    and ends_at(routes, goal)
    and every id in 0..plan.street_count { is_settled(routes, id, costs) }
}

// What it costs to drive these streets in turn, or none if one is closed or they don't lead there.
pub spec fn cost_of(drive: [StreetId], start: JunctionId, goal: JunctionId, costs: Costs) -> Int? {
  claim result is none or result == drive.sum(id => costs[id] else 0)

  first = drive.first() else return if start == goal { 0 } else { none }
  if not plan.streets[first].touches(start) { return none }
  (try costs[first]) + try cost_of(drive[1..], plan.streets[first].other_end(start), goal, costs)
}

// Any streets at all, however many.
pub spec data Trip { streets: [StreetId] }

// Some drive costs this much and none costs less, or else there's no drive at all.
pub spec fn is_least(cost: Int?, start: JunctionId, goal: JunctionId, costs: Costs) -> Bool {
  (cost is none or any trip: Trip { cost_of(trip.streets, start, goal, costs) == cost })
    and every trip: Trip { is_at_most(cost, cost_of(trip.streets, start, goal, costs)) }
}

// Having no way is worse than any cost.
spec fn is_at_most(cost: Int?, other: Int?) -> Bool {
  limit = other else return true
  cost is some(known) and known <= limit
}

// A search finds the cheapest of all drives.
pub proof fn finds_least(routes: Routes, start: JunctionId, goal: JunctionId, costs: Costs) {
  require is_search(routes, goal, costs)
  claim is_least(routes.cost_from(start), start, goal, costs)

  prove every trip: Trip {
    is_at_most(routes.cost_from(start), cost_of(trip.streets, start, goal, costs))
  } by {
    misses_nothing(routes, trip.streets, start, goal, costs)
  }

  if routes.reaches(start) {
    found = Trip { streets: drive_from(routes, start, goal, costs) }
    prove cost_of(found.streets, start, goal, costs) == routes.cost_from(start)
  }
}

proof fn misses_nothing(
  routes: Routes,
  drive: [StreetId],
  start: JunctionId,
  goal: JunctionId,
  costs: Costs,
) {
  require is_search(routes, goal, costs)
  claim is_at_most(routes.cost_from(start), cost_of(drive, start, goal, costs))

  if drive.first() is some(first) {
    misses_nothing(routes, drive[1..], plan.streets[first].other_end(start), goal, costs)
  }
}

// The streets of a way cost just what the search says.
spec fn drive_from(
  routes: Routes,
  start: JunctionId,
  goal: JunctionId,
  costs: Costs,
) -> [StreetId] {
  require is_search(routes, goal, costs) and routes.reaches(start)
  claim cost_of(result, start, goal, costs) == routes.cost_from(start)
  decreases routes.cost_from(start) else 0

  first = routes.next_street(start) else return []
  [first] + drive_from(routes, plan.streets[first].other_end(start), goal, costs)
}
