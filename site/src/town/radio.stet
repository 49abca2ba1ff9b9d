// What drivers hear on the radio: which streets are passable, and how slow each one is.
import shading { mix, saturate }
import ./condition { Conditions }
import ./plan { JunctionId, StreetId }
import ./routes { Cost, Costs, Routes, Trip }
import ./snow { Snow }

// Nobody drives into more than 15 centimeters on purpose.
const impassable = 1500

// Many drivers share a goal, so each search is kept until the next report.
pub type Report { costs: Costs, searches: Map<JunctionId, Routes> = Map() }
  claim every goal, search in @searches { routes.is_search(search, goal, @costs) }

pub fn Report.new(lying: Snow, conditions: Conditions) -> Report {
  claim every street in 0..plan.street_count {
    result.is_open(street) == (not conditions[street].is_blocked and lying.depth(street) <= 1500)
  }

  Report {
    costs: List.filled_by(plan.street_count, street => {
      is_closed = conditions[street].is_blocked or lying.depth(street) > impassable
      if is_closed { none } else { some(cost_of(street, lying)) }
    }),
  }
}

// The town as it could be with a little plowing, where a closed street is only a costly one.
pub fn Report.with_nothing_closed(self, closed_cost: Cost) -> Report {
  Report { costs: @costs.map(cost => some(cost else closed_cost)) }
}

// Drivers fear deep snow more than it slows them, so a cleared street is worth a long detour.
fn cost_of(street: StreetId, lying: Snow) -> Cost {
  fear = 1 + F32(lying.depth(street)) / 450
  (plan.streets[street].length * fear).to_int_clamped(1, 10_000)
}

// The share of its speed that a car keeps on a patch. Tall banks narrow the street, and slow it
// too.
pub fn grip(lying: Snow, patch: snow.PatchId) -> F32 {
  claim 0.25 <= result <= 1.01

  mix(1, 0.4, saturate(F32(lying.road[patch]) / impassable))
    * mix(1, 0.7, saturate(F32(lying.bank[patch]) / 10_000))
}

pub fn Report.is_open(self, street: StreetId) -> Bool { @costs[street] is not none }

pub fn Report.cost(edit self, from: JunctionId, to: JunctionId) -> Int? {
  claim @costs == old @costs and (result is not none) == @has_way(from, to)

  search = @routes_to(to)
  proof routes.finds_least(search, from, to, old @costs)
  search.cost_from(from)
}

pub fn Report.next_street(edit self, from: JunctionId, to: JunctionId) -> StreetId? {
  claim @costs == old @costs and if result is some(street) { @is_open(street) }
  claim if result is some(street) { plan.streets[street].touches(from) }
  claim from == to or (result is not none) == @has_way(from, to)

  search = @routes_to(to)
  proof routes.finds_least(search, from, to, old @costs)
  search.next_street(from)
}

pub fn Report.path(edit self, from: JunctionId, to: JunctionId) -> List<StreetId> {
  @routes_to(to).path(from)
}

// This is private, since whoever is lent a search could change it.
fn Report.routes_to(edit self, goal: JunctionId) -> edit Routes {
  if not @searches.has(goal) { @searches[goal] = routes.toward(goal, @costs) }
  @searches.get(goal) else panic("it was just added")
}

// Some drive leads from one junction to the other by open streets alone.
pub spec fn Report.has_way(self, from: JunctionId, to: JunctionId) -> Bool {
  any trip: Trip { routes.cost_of(trip.streets, from, to, @costs) is not none }
}
