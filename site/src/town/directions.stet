// Which way a report sends a car to an address.
import ./places { Address }
import ./plan { JunctionId, StreetId }
import ./radio { Report }
import ./road { Place }

// The lane to pull out into, if the whole trip is passable.
pub fn way_out(from: Address, to: Address, edit report: Report) -> Place? {
  if not report.is_open(from.street) or not report.is_open(to.street) { return none }
  forward = Place { street: from.street, is_forward: true, traveled: from.along }
  if from.street == to.street {
    return if from.along < to.along { forward } else { forward.turned() }
  }

  ahead = try report.cost(forward.junction_ahead(), entrance(to))
  behind = try report.cost(forward.turned().junction_ahead(), entrance(to))
  if ahead <= behind { forward } else { forward.turned() }
}

// The street to take from a junction, if the rest of the trip is passable.
pub fn next_street(junction: JunctionId, to: Address, edit report: Report) -> StreetId? {
  if not report.is_open(to.street) { return none }
  if plan.streets[to.street].touches(junction) { return to.street }
  report.next_street(junction, entrance(to))
}

// The junction that's nearest to an address.
pub fn entrance(address: Address) -> JunctionId {
  street = plan.streets[address.street]
  if address.along < street.length / 2 { street.from } else { street.to }
}

// ## The words of the rules, which the code above doesn't use

pub spec fn has_route(from: JunctionId, to: Address, report: Report) -> Bool {
  report.is_open(to.street)
    and (plan.streets[to.street].touches(from) or report.has_way(from, entrance(to)))
}

// An open street joins its two ends, so if one of them has a way, both do.
pub spec fn can_set_out(from: Address, to: Address, report: Report) -> Bool {
  street = plan.streets[from.street]
  has_way = report.has_way(street.from, entrance(to)) and report.has_way(street.to, entrance(to))
  report.is_open(from.street)
    and report.is_open(to.street)
    and (from.street == to.street or has_way)
}
