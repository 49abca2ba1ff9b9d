// How far a plow has to drive to a street: on to the junction ahead, and then by the shortest way to
// either end, using no street that has a stuck car.
import ./dispatch { Calls }
import ./plan { StreetId }
import ./road { Place }
import ./routes { Costs, Routes }

// Drives are in thousandths of a pace. In whole paces, the rounding would add up along the way.
pub const pace = 1000

// The drives from one place to every street.
pub type Drives { to_junction: Int, onward: Routes }

pub fn Drives.new(from: Place, calls: Calls) -> Drives {
  Drives {
    to_junction: thousandths(from.length() - from.traveled),
    onward: routes.toward(from.junction_ahead(), open_lengths(calls)),
  }
}

// It's none if there's no way there.
pub fn Drives.to(self, street: StreetId) -> Int? { @to_junction + try @onward.cost_to_street(street) }

fn open_lengths(calls: Calls) -> Costs {
  List.filled_by(plan.street_count, street => if calls[street].is_blocked {
    none
  } else {
    some(thousandths(plan.streets[street].length))
  })
}

fn thousandths(paces: F32) -> Int { (paces * pace).round().to_int_clamped() }
