// The supervisor's board: which streets have priority, and which street each plow has claimed.
import ./condition { Condition, Conditions }
import ./drives { Distance, Drives, Survey, leads_to }
import ./plan { JunctionId, StreetId }
import ./snow { Snow }

pub const plow_count = 12

// Five centimeters of snow are worth a plow's visit.
const worth_clearing = 500

pub type PlowId = Int where 0 <= it < plow_count

// The paint on one street. Either kind gives it priority, but Once is only good for one pass.
pub type Coat = bare | once | lasting
pub type Paint = List<Coat> where it.size == plan.street_count

// `erased` is the paint that Erase all took off, for as long as that can be undone.
pub type Board {
  pub readonly coats: Paint,
  pub readonly erased: Paint? = none,
  pub readonly jobs: List<StreetId?>,
} where jobs.size == plow_count
  // An undo always has paint to bring back, and never covers any that's newer.
  claim if @erased is some(paint) { has_any(paint) and not has_any(@coats) }
  // No two plows are ever sent to the same street.
  claim every plow in 0..plow_count {
    every other in 0..plow_count {
      plow == other or @jobs[plow] is none or @jobs[plow] != @jobs[other]
    }
  }
  // The paint only changes by the supervisor's hand, or when a pass is finished.
  claim every method except [paint, erase_all, undo, finish_pass] { has_same_paint(old self, self) }
  claim every method except [assign, release] { @jobs == old @jobs }

pub fn Board.new() -> Board {
  claim not has_any(result.coats) and result.jobs.all(job => job is none)

  Board { coats: List.filled(plan.street_count, :bare), jobs: List.filled(plow_count, none) }
}

pub fn Board.is_priority(self, street: StreetId) -> Bool {
  claim result == (@coats[street] is :once | :lasting)

  @coats[street] != :bare
}

pub fn Board.paint(edit self, street: StreetId, coat: Coat) {
  claim is_painted(old self, self, street, coat)

  if @coats[street] == coat or (@coats[street] == :lasting and coat == :once) { return }
  @coats[street] = coat
  @erased = none
}

// A plow has been all the way along this street.
pub fn Board.finish_pass(edit self, street: StreetId) {
  claim @erased == old @erased and every id, coat in old @coats {
    @coats[id] == (if id == street and coat == :once { Coat.bare } else { coat })
  }

  if @coats[street] == :once { @coats[street] = :bare }
}

pub fn Board.erase_all(edit self) {
  claim is_erased(old self, self)

  if @coats.any(coat => coat != :bare) {
    @erased = replace(edit @coats, List.filled(plan.street_count, :bare))
  }
}

pub fn Board.undo(edit self) {
  claim is_undone(old self, self)

  if @erased.take() is some(paint) { @coats = paint }
}

pub fn Board.release(edit self, plow: PlowId) {
  claim every other in 0..plow_count {
    @jobs[other] == (if other == plow { none } else { (old @jobs)[other] })
  }

  @jobs[plow] = none
}

// Has a plow that's at a junction give up its street and pick again, perhaps the same one. Returns
// the street that it should drive down now, which is the one that it picked or the first on the
// way.
pub fn Board.assign(
  edit self,
  plow: PlowId,
  at: JunctionId,
  snow: Snow,
  conditions: Conditions,
) -> StreetId? {
  claim is_fair_pick(old self, self, plow, at, snow, conditions)
  claim puts_overdue_first(old self, self, plow, at, snow, conditions)

  // The street to drive starts here, and has no stuck car unless it's the one that was picked.
  claim (result is none) == (@jobs[plow] is none)
  claim if result is some(next) {
    plan.streets[next].touches(at) and (@jobs[plow] == next or not conditions[next].is_blocked)
  }

  @jobs[plow] = none
  survey = Survey(at, conditions)
  job = try @most_urgent(survey, snow, conditions)
  @jobs[plow] = job
  survey.first_street_to(job)
}

// Of streets that rank alike, it's the first.
fn Board.most_urgent(self, survey: Survey, snow: Snow, conditions: Conditions) -> StreetId? {
  claim if result is some(job) {
    survey.distance_to(job) is not none
      and not @jobs.has(job)
      and needs_clearing(job, snow, conditions)
  }

  claim every street in 0..plan.street_count {
    is_no_worse(self, result, street, survey, snow, conditions)
  }

  var best: Candidate? = none
  for street in 0..plan.street_count {
    invariant if best is some(leader) { is_described(leader, self, survey, conditions) }

    // No street that has been looked at should go before the best so far.
    invariant every earlier in 0..street {
      is_no_worse(self, best?.street, earlier, survey, snow, conditions)
    }

    distance = survey.distance_to(street) else continue
    if @jobs.has(street) or not needs_clearing(street, snow, conditions) { continue }
    candidate = Candidate {
      street,
      is_priority: @is_priority(street),
      urgency: urgency_of(snow.depth(street), conditions[street], distance),
    }

    if best is some(leader) and not candidate.outranks(leader) { continue }
    best = candidate
  }

  best?.street
}

// A street that a plow could pick.
data Candidate { street: StreetId, is_priority: Bool, urgency: Urgency }

// A street with an overdue car goes by the drive to it alone, and any other by its worth.
type Urgency = overdue(drive: Int) | routine(worth: Int)

// The paint comes first, and then an overdue car.
fn Candidate.outranks(self, other: Candidate) -> Bool {
  if @is_priority != other.is_priority { return @is_priority }
  match (@urgency, other.urgency) {
    (:overdue(drive), :overdue(other_drive)) => drive < other_drive
    (:overdue(_), :routine(_)) => true
    (:routine(_), :overdue(_)) => false
    (:routine(worth), :routine(other_worth)) => worth > other_worth
  }
}

fn needs_clearing(street: StreetId, snow: Snow, conditions: Conditions) -> Bool {
  conditions[street].is_blocked or snow.depth(street) >= worth_clearing
}

// A street is worth more the deeper it is and the more trips it would free, and less the farther
// away it is. Past 30 centimeters, more snow makes it no harder to drive.
fn urgency_of(depth: Int, condition: Condition, distance: Distance) -> Urgency {
  if condition.has_overdue { return :overdue(distance.thousandths) }
  need = min(depth, 3000) + (if condition.is_blocked { 2500 } else { 0 })
  :routine(need * (4 + condition.trips) * 100 / (max(distance.whole_paces, 0) + 70))
}

// ## The words of the rule, which the code above doesn't use

spec fn has_any(paint: [Coat]) -> Bool { paint.any(coat => coat is :once | :lasting) }

// The board is as it was, except that this street has this coat. Once leaves lasting paint as it
// is. If there's a change, it ends the offer of an undo.
pub spec fn is_painted(before: Board, after: Board, street: StreetId, coat: Coat) -> Bool {
  wanted = if coat == :once and before.coats[street] == :lasting { Coat.lasting } else { coat }
  is_change = before.coats[street] != wanted
  after.jobs == before.jobs
    and after.erased == (if is_change { none } else { before.erased })
    and every id in 0..plan.street_count {
      after.coats[id] == (if id == street { wanted } else { before.coats[id] })
    }
}

// No paint is left, and what there was is kept. If there was none, nothing has changed.
pub spec fn is_erased(before: Board, after: Board) -> Bool {
  if not has_any(before.coats) { return identical(after, before) }
  not has_any(after.coats) and after.erased == before.coats and after.jobs == before.jobs
}

// Just the erased paint is back, and the offer is over. If there was no offer, nothing has changed.
pub spec fn is_undone(before: Board, after: Board) -> Bool {
  paint = before.erased else return identical(after, before)
  after.coats == paint and after.erased is none and after.jobs == before.jobs
}

pub spec fn has_same_paint(before: Board, after: Board) -> Bool {
  after.coats == before.coats and after.erased == before.erased
}

// The paint is the same, except that some Once streets may be bare.
pub spec fn is_only_worn(before: Board, after: Board) -> Bool {
  after.erased == before.erased and every id in 0..plan.street_count {
    after.coats[id] == before.coats[id] or (before.coats[id] == :once and after.coats[id] == :bare)
  }
}

// If any drive at all leads to an unclaimed street that needs clearing, the plow picks a street. If
// that street has priority, then so does the one that the plow picks. What it picks needs clearing,
// and the other plows keep their streets.
pub spec fn is_fair_pick(
  before: Board,
  after: Board,
  plow: PlowId,
  at: JunctionId,
  snow: Snow,
  conditions: Conditions,
) -> Bool {
  pick = after.jobs[plow]
  misses_nothing = every drive: List<StreetId> {
    every street in 0..plan.street_count {
      if leads_to(drive, at, street, conditions)
          and is_waiting(before, plow, street, snow, conditions) {
        pick is some(job) and (before.is_priority(job) or not before.is_priority(street))
      }
    }
  }

  misses_nothing
    and (if pick is some(job) { is_waiting(before, plow, job, snow, conditions) } else { true })
    and every other in 0..plow_count { other == plow or after.jobs[other] == before.jobs[other] }
}

// If any drive at all leads to an unclaimed street that has an overdue car, the plow picks one
// that's at least as pressing.
pub spec fn puts_overdue_first(
  before: Board,
  after: Board,
  plow: PlowId,
  at: JunctionId,
  snow: Snow,
  conditions: Conditions,
) -> Bool {
  every drive: List<StreetId> {
    every street in 0..plan.street_count {
      if leads_to(drive, at, street, conditions)
          and is_waiting(before, plow, street, snow, conditions)
          and conditions[street].has_overdue {
        after.jobs[plow] is some(job)
          and may_go_before(job, street, before, Drives.from_junction(at, conditions), conditions)
      }
    }
  }
}

// An unpainted overdue car waits for the paint. Otherwise one only waits for another overdue car,
// whose drive is no longer.
spec fn may_go_before(
  job: StreetId,
  overdue: StreetId,
  board: Board,
  exact: Drives,
  conditions: Conditions,
) -> Bool {
  if board.is_priority(job) != board.is_priority(overdue) { return board.is_priority(job) }
  conditions[job].has_overdue
    and exact.to(job) is some(own)
    and exact.to(overdue) is some(other)
    and own <= other
}

// A car is stuck on the street or some of it is five centimeters deep, and no other plow has
// claimed it.
spec fn is_waiting(
  board: Board,
  plow: PlowId,
  street: StreetId,
  snow: Snow,
  conditions: Conditions,
) -> Bool {
  (conditions[street].is_blocked or snow.depth(street) >= 500)
    and every other in 0..plow_count { other == plow or board.jobs[other] != street }
}

// ## Steps of the proof

// A candidate has its own street's priority, and its own drive just when that has an overdue car.
spec fn is_described(
  candidate: Candidate,
  board: Board,
  survey: Survey,
  conditions: Conditions,
) -> Bool {
  street = candidate.street
  candidate.is_priority == board.is_priority(street) and match candidate.urgency {
    :overdue(drive) => conditions[street].has_overdue and survey.exact.to(street) == drive
    :routine(_) => not conditions[street].has_overdue
  }
}

// If `street` could have been picked, then something was, whose priority is as high, and which may
// go before any overdue car there.
spec fn is_no_worse(
  board: Board,
  pick: StreetId?,
  street: StreetId,
  survey: Survey,
  snow: Snow,
  conditions: Conditions,
) -> Bool {
  if survey.distance_to(street) is not none
      and not board.jobs.has(street)
      and needs_clearing(street, snow, conditions) {
    pick is some(job)
      and (board.is_priority(job) or not board.is_priority(street))
      and (not conditions[street].has_overdue
        or may_go_before(job, street, board, survey.exact, conditions))
  } else {
    true
  }
}
