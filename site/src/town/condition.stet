// What the traffic reports of each street, to the plows, the trucks and the radio.
import ./plan

// Whether a car is stuck on a street, whether such a car is overdue, and how many unfinished trips
// would use the street if it were clear.
pub data Condition { is_blocked: Bool = false, has_overdue: Bool = false, trips: Size = 0 }

pub type Conditions = List<Condition> where it.size == plan.street_count

// No car is stuck anywhere, and no trip wants any street.
pub fn all_quiet() -> Conditions { List.filled(plan.street_count, Condition {}) }
