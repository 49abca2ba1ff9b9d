// How far a plow has to drive to a street: on to the junction ahead, and then by the shortest way
// to either end, using no street that has a stuck car.
import ./condition { Conditions }
import ./plan { JunctionId, StreetId }
import ./road { Place }
import ./routes { Costs, Routes, Trip }

// Drives are in thousandths of a pace. In whole paces, the rounding would add up along the way.
pub const pace = 1000

// The drives from one place to every street.
pub type Drives { to_junction: Int, onward: Routes }

pub fn Drives.new(from: Place, conditions: Conditions) -> Drives {
  Drives {
    to_junction: thousandths(from.length() - from.traveled),
    onward: routes.toward(from.junction_ahead(), open_lengths(conditions)),
  }
}

pub fn Drives.from_junction(at: JunctionId, conditions: Conditions) -> Drives {
  Drives { to_junction: 0, onward: routes.toward(at, open_lengths(conditions)) }
}

// It's none if there's no way there.
pub fn Drives.to(self, street: StreetId) -> Int? {
  @to_junction + try @onward.cost_to_street(street)
}

fn open_lengths(conditions: Conditions) -> Costs {
  claim every street in 0..plan.street_count {
    (result[street] is none) == conditions[street].is_blocked
  }

  List.filled_by(plan.street_count, street => if conditions[street].is_blocked {
    none
  } else {
    some(thousandths(plan.streets[street].length))
  })
}

fn thousandths(paces: F32) -> Int { (paces * pace).round().to_int_clamped() }

// ## The words of the rule, which the code above doesn't use

// The drive to a street is the shortest that there is, and it's only none if there isn't any.
pub proof fn finds_shortest(from: Place, street: StreetId, conditions: Conditions) {
  spec found = Drives(from, conditions).to(street)
  claim found is none or any way: Trip { length_by(way, from, street, conditions) == found }
  claim every way: Trip {
    if length_by(way, from, street, conditions) is some(other) {
      found is some(length) and length <= other
    }
  }

  (ahead, lengths) = (from.junction_ahead(), open_lengths(conditions))
  routes.finds_least(Drives(from, conditions).onward, plan.streets[street].from, ahead, lengths)
  routes.finds_least(Drives(from, conditions).onward, plan.streets[street].to, ahead, lengths)
}

// The drives from a junction are those of a plow that's coming to it, less the stretch to get
// there. So they're the shortest too.
pub proof fn agrees_at_junction(from: Place, street: StreetId, conditions: Conditions) {
  claim Drives(from, conditions).to(street)
    == Drives.from_junction(from.junction_ahead(), conditions)
      .to(street)
      .map(onward => thousandths(from.length() - from.traveled) + onward)
}

// How long the drive is by these streets, if they lead from either end of the goal to the junction
// ahead.
spec fn length_by(way: Trip, from: Place, goal: StreetId, conditions: Conditions) -> Int? {
  (ahead, lengths) = (from.junction_ahead(), open_lengths(conditions))
  onward = routes.cost_of(way.streets, plan.streets[goal].from, ahead, lengths)
    else try routes.cost_of(way.streets, plan.streets[goal].to, ahead, lengths)
  thousandths(from.length() - from.traveled) + onward
}
