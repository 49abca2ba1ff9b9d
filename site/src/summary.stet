// The figures that the page shows, as they stood at one moment.
import ./town/callouts { Callout }
import ./town/car
import ./town/day { Day }
import ./town/dispatch { Board }
import ./town/driver { Driver }
import ./town/places { Workplace }
import ./town/plows { Plow }
import ./town/tally { Status }
import ./town/town { Morning, Town }

pub table Store | label: Str {
  road          | "On the roads"
  bank          | "In the banks"
  hauled        | "Hauled away"
}

pub type Duty = priority | ordinary | digging | waiting

// How the ambulance for an unanswered call is getting on.
pub table Ambulance | label: Str {
  driving           | "Ambulance driving"
  held              | "Ambulance held by a closed street"
  stuck             | "Ambulance stuck"
  not_free          | "No ambulance is free yet"
}

// A call as the desk lists it. It only has `minutes_left` while it could still be answered in time.
pub data Listing { call: Callout, is_today: Bool, minutes_left: Int?, ambulance: Ambulance? }

pub data Summary {
  clock: Text,
  caption: Text,
  people: Size,
  by_status: List<(Status, Size)>,
  by_workplace: List<(Workplace, Size)>,
  duties: List<Duty>,
  overdue: Size,
  calls: List<Listing>,
  mornings: List<Morning>,
  snow: List<(Store, Int)>,
  fallen: Int,
  priority_streets: Size,
}

pub fn Summary.new(town: Town) -> Summary {
  // The three figures in the panel always add up to the fourth.
  claim result.snow.sum(row => row.1) == result.fallen

  // The figures are the town's own, each under its own label.
  claim result.fallen == town.snow.fallen and result.mornings == town.mornings
  claim every row in result.snow {
    row.1 == match row.0 {
      :road => town.snow.road.sum()
      :bank => town.snow.bank.sum()
      :hauled => town.snow.hauled
    }
  }

  // The tally has each commuter once, and its headline only has those who drove in today.
  spec everyone = town.traffic.drivers
  claim result.people == everyone.count(each => each.role is :commuter(_))
  claim result.by_status.sum(row => row.1) == result.people
  claim result.at_work() == everyone.count(each => driver.is_at_work(each, town.day.number()))
  claim result.by_status.has((:cut_off, everyone.count(each => driver.is_snowed_in(each))))
  claim every row in result.by_status { row.1 == tally.count(everyone, row.0, town.day.number()) }
  claim every row in result.by_workplace {
    row.1 == tally.arrivals(everyone, row.0, town.day.number())
  }

  // The overdue cars include any ambulance.
  claim result.overdue == everyone.count(each => car.is_stuck_an_hour(each.car, town.day.minute()))

  // The desk lists today's calls and any older ones that are unanswered, oldest first.
  claim result.calls.map(row => row.call)
    == town.log.calls.filter(call => call.day() == town.day.number() or call.is_unanswered())

  (drivers, today) = (town.traffic.drivers, town.day.number())
  proof tally.adds_up(drivers, today)
  Summary {
    clock: town.day.label(),
    caption: "Day {town.day.number()} · {part_of_day(town.day.hour())}",
    people: drivers.count(each => not each.is_ambulance()),
    by_status: Status.all.map(status => (status, tally.count(drivers, status, today))),
    by_workplace: Workplace.all.map(
      workplace => (workplace, tally.arrivals(drivers, workplace, today))
    ),
    duties: town.plows.map(plow => duty_of(plow, town.board)),
    overdue: drivers.count(each => each.car.is_overdue(town.day.minute())),
    calls: town.log.calls
      .filter(call => call.day() == today or call.is_unanswered())
      .map(call => Listing(call, town.day, drivers)),
    mornings: town.mornings,
    snow: [
      (:road, town.snow.road.sum()),
      (:bank, town.snow.bank.sum()),
      (:hauled, town.snow.hauled),
    ],
    fallen: town.snow.fallen,
    priority_streets: town.board.coats.count(coat => coat != :bare),
  }
}

// A plow that has handed its street over is still clearing the one that it's on.
fn duty_of(plow: Plow, board: Board) -> Duty {
  if plow.dig is not none { return :digging }
  match board.jobs[plow.id] {
    some(street) if board.is_priority(street) => :priority
    none if plow.place.is_at_end() => :waiting
    else => :ordinary
  }
}

fn Listing.new(call: Callout, now: Day, drivers: [Driver]) -> Listing {
  claim result.call == call

  left = call.deadline() - now.minute()
  Listing {
    call,
    is_today: call.day() == now.number(),
    minutes_left: if call.is_unanswered() and left > 0 { left } else { none },
    ambulance: match call.progress {
      :waiting => :not_free
      :taken(number) if drivers[number].car.state is :stuck(_) => :stuck
      :taken(number) => if drivers[number].is_held() { :held } else { :driving }
      :answered(_) | :next_town => none
    },
  }
}

pub fn Listing.time(self) -> Text {
  (if @is_today { "" } else { "Day {@call.day()}, " }) + day.label_of(@call.minute)
}

pub type Outlook = running | in_time | late

pub fn Listing.outlook(self) -> Outlook {
  if @minutes_left is not none { :running } else if @call.is_in_time() { :in_time } else { :late }
}

pub fn Listing.standing(self) -> Text {
  if @minutes_left is some(left) { return "{left} min left" }
  if @call.is_in_time() { "In time" } else { "Late" }
}

pub fn Listing.detail(self) -> Text {
  if @ambulance is some(ambulance) { return ambulance.label }
  if @call.progress is :answered(minute) {
    "Answered at {day.label_of(minute)}"
  } else {
    "Went to the next town"
  }
}

// What the supervisor is told as the call comes.
pub fn Listing.announcement(self) -> Text {
  if @call.progress == :next_town {
    return "The {@time()} call went to the next town, since three are unanswered. It counts as late."
  }

  "Ambulance call at {@time()}. It has to be answered before {day.label_of(@call.deadline())}."
}

// The call whose deadline comes next, or else the oldest that's late and still waiting.
pub fn Summary.most_urgent(self) -> Listing? {
  @calls.first_where(row => row.minutes_left is not none)
    else try @calls.first_where(row => row.call.is_unanswered())
}

fn part_of_day(hour: F64) -> Str {
  if day.shift_starts <= hour < day.work_starts { return "work starts at nine" }
  if day.work_starts <= hour < day.work_ends { return "the working day" }
  if day.work_ends <= hour < day.evening_ends { return "the drive home" }
  "overnight"
}

pub fn Summary.at_work(self) -> Size { @by_status[Int(Status.at_work)].1 }

// What the supervisor is told at nine.
pub fn Summary.verdict(self) -> Text {
  latest = @mornings.last() else return ""
  best_before = @mornings[..@mornings.size - 1].map(morning => morning.at_work).max()
  arrivals = if latest.at_work == @people {
    "Nine o'clock, and all {@people} made it to work."
  } else if best_before is some(best) and latest.at_work > best {
    "Nine o'clock: {latest.at_work} of {@people} made it to work. That's your best morning yet."
  } else {
    "Nine o'clock: {latest.at_work} of {@people} made it to work."
  }

  "{arrivals} {latest.in_time} of {callouts.per_morning} calls were in time."
}

expect [3.9, 4.0, 9.0, 16.0, 20.0].map(hour => "{part_of_day(hour)}")
  == ["overnight", "work starts at nine", "the working day", "the drive home", "overnight"]
