// How far a plow has to drive to a street: on to the junction ahead, and then by the shortest way
// to either end, using no street that has a stuck car.
import ./condition { Conditions }
import ./plan { JunctionId, StreetId }
import ./road { Place }
import ./routes { Cost, Costs, Routes, Trip }

// Streets are measured in two ways, and neither can stand in for the other.
//
// The rules about the shortest drive need thousandths of a pace, since in whole paces the rounding
// adds up along the way. They say which overdue car is the nearer, and when a claim is handed over.
//
// What a street is worth, and the way that a plow or a truck takes to it, go by whole paces, with
// each street rounded down. That rounding decides between streets and ways that are nearly alike,
// so a finer measure would change some picks, and the rest of the night with them.
pub type Lengths = List<Cost> where it.size == plan.street_count

const in_thousandths: Lengths = plan.streets.map(street => thousandths(street.length))

pub const in_whole_paces: Lengths =
  plan.streets.map(street => street.length.to_int_clamped(1, 1000))

// One pace, in thousandths.
pub const pace = 1000

fn thousandths(paces: F32) -> Int { (paces * pace).round().to_int_clamped() }

// A street that a stuck car blocks is no way to get anywhere else.
pub fn open_lengths(conditions: Conditions, lengths: Lengths) -> Costs {
  claim every street in 0..plan.street_count {
    (result[street] is none) == conditions[street].is_blocked
  }

  List.filled_by(plan.street_count, street => if conditions[street].is_blocked {
    none
  } else {
    some(lengths[street])
  })
}

// The drives from one place to every street, in thousandths.
pub type Drives { to_junction: Int, onward: Routes }

pub fn Drives.new(from: Place, conditions: Conditions) -> Drives {
  Drives {
    to_junction: thousandths(from.length() - from.traveled),
    onward: routes.toward(from.junction_ahead(), open_lengths(conditions, in_thousandths)),
  }
}

pub fn Drives.from_junction(at: JunctionId, conditions: Conditions) -> Drives {
  Drives { to_junction: 0, onward: routes.toward(at, open_lengths(conditions, in_thousandths)) }
}

// It's none if there's no way there.
pub fn Drives.to(self, street: StreetId) -> Int? {
  @to_junction + try @onward.cost_to_street(street)
}

// How far one street is, by the shortest way in each measure.
pub data Distance { whole_paces: Int, thousandths: Int }

// The ways from a junction to every street, in both measures, for a plow that's about to pick.
pub type Survey { rough: Routes, pub readonly exact: Drives }

pub fn Survey.new(at: JunctionId, conditions: Conditions) -> Survey {
  // Neither measure misses a street that a plow could drive to.
  claim every drive: List<StreetId> {
    every street in 0..plan.street_count {
      if leads_to(drive, at, street, conditions) { result.distance_to(street) is not none }
    }
  }

  survey = Survey {
    rough: routes.toward(at, open_lengths(conditions, in_whole_paces)),
    exact: Drives.from_junction(at, conditions),
  }

  prove every drive: List<StreetId> {
    every street in 0..plan.street_count {
      if leads_to(drive, at, street, conditions) { survey.distance_to(street) is not none }
    }
  } by {
    search_finds(drive, at, street, conditions, in_whole_paces, survey.rough)
    search_finds(drive, at, street, conditions, in_thousandths, survey.exact.onward)
  }

  survey
}

// It's none if there's no way there.
pub fn Survey.distance_to(self, street: StreetId) -> Distance? {
  Distance { whole_paces: try @rough.cost_to_street(street), thousandths: try @exact.to(street) }
}

pub fn Survey.first_street_to(self, street: StreetId) -> StreetId { @rough.first_street_to(street) }

// ## The words of the rule, which the code above doesn't use

// Driving these streets in turn gets from `at` to an end of `goal`, and passes no stuck car.
pub spec fn leads_to(
  drive: [StreetId],
  at: JunctionId,
  goal: StreetId,
  conditions: Conditions,
) -> Bool {
  first = drive.first() else return plan.streets[goal].from == at or plan.streets[goal].to == at
  (from, to) = (plan.streets[first].from, plan.streets[first].to)
  (from == at or to == at)
    and not conditions[first].is_blocked
    and leads_to(drive[1..], if from == at { to } else { from }, goal, conditions)
}

// The drive to a street is the shortest that there is, and it's only none if there isn't any.
pub proof fn finds_shortest(from: Place, street: StreetId, conditions: Conditions) {
  spec found = Drives(from, conditions).to(street)
  claim found is none or any way: Trip { length_by(way, from, street, conditions) == found }
  claim every way: Trip {
    if length_by(way, from, street, conditions) is some(other) {
      found is some(length) and length <= other
    }
  }

  (ahead, lengths) = (from.junction_ahead(), open_lengths(conditions, in_thousandths))
  routes.finds_least(Drives(from, conditions).onward, plan.streets[street].from, ahead, lengths)
  routes.finds_least(Drives(from, conditions).onward, plan.streets[street].to, ahead, lengths)
}

// The drives from a junction are those of a plow that's coming to it, less the stretch to get
// there. So they're the shortest too.
pub proof fn agrees_at_junction(from: Place, street: StreetId, conditions: Conditions) {
  claim Drives(from, conditions).to(street)
    == Drives.from_junction(from.junction_ahead(), conditions)
      .to(street)
      .map(onward => thousandths(from.length() - from.traveled) + onward)
}

// How long the drive is by these streets, if they lead from either end of the goal to the junction
// ahead.
spec fn length_by(way: Trip, from: Place, goal: StreetId, conditions: Conditions) -> Int? {
  (ahead, lengths) = (from.junction_ahead(), open_lengths(conditions, in_thousandths))
  onward = routes.cost_of(way.streets, plan.streets[goal].from, ahead, lengths)
    else try routes.cost_of(way.streets, plan.streets[goal].to, ahead, lengths)
  thousandths(from.length() - from.traveled) + onward
}

// ## Steps of the proof

// A search in either measure misses no street that a plow could drive to.
proof fn search_finds(
  drive: [StreetId],
  at: JunctionId,
  goal: StreetId,
  conditions: Conditions,
  lengths: Lengths,
  search: Routes,
) {
  require every id in 0..plan.street_count {
    routes.is_settled(search, id, open_lengths(conditions, lengths))
  }

  claim if search.reaches(at) and leads_to(drive, at, goal, conditions) {
    search.cost_to_street(goal) is not none
  }

  if drive.first() is some(first) {
    search_finds(drive[1..], plan.streets[first].other_end(at), goal, conditions, lengths, search)
  }
}
