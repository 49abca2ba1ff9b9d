import ./picture/pins
import ./picture/poses { Poses }
import ./session
import ./town/condition
import ./town/helpers {
  at, called_to, clock_at, commuter, commuters_of, end_of, first_ambulance, first_bay,
  northwest_home, partway_along, school, snow_on,
}
import ./town/places
import ./town/plan
import ./town/plows { Dig }
import ./town/road { Place }
import ./town/snow { Snow }
import ./town/staging {
  at_work, run_in, run_unplowed, with_cars_left, with_hospital_cut_off, with_stuck_ambulance,
}
import ./town/town { with_drivers }

test "a plow's chip says what it's doing" {
  var board = Board(), conditions = condition.all_quiet()
  driving = Plow { id: 0, place: Place { street: 20, is_forward: true } }
  waiting = Plow { ..driving, place: end_of(driving.place) }
  expect [driving, waiting].map(plow => duty_of(plow, board)) == [:ordinary, :waiting]

  conditions[20].is_blocked = true
  _ = board.assign(0, plan.streets[20].from, Snow(), conditions)
  expect duty_of(driving, board) == :ordinary
  board.paint(20, :lasting)
  expect duty_of(driving, board) == :priority
  expect duty_of(Plow { ..driving, dig: Dig { car: 7 } }, board) == :digging
}

fn violet_pins(town: Town) -> Size {
  pins.all(town, Poses(town)).count(pin => pin.kind == :snowed_in)
}

// The town's one driver is under this label, and the headline, the school's label and the pins
// agree.
fn expect_listed_as(town: Town, label: Str) {
  desk = Summary(town)
  expect desk.by_status.filter(row => row.1 > 0).map(row => "{row.0.label}") == [label]
  count = if label == "At work" { 1 } else { 0 }
  expect desk.at_work() == count and desk.by_workplace.map(row => row.1) == [0, count, 0, 0, 0]
  expect violet_pins(town) == (if label == "Snowed in" { 1 } else { 0 })
}

test "a driver who's snowed in at work overnight doesn't count until they drive in again" {
  var town = with_drivers([commuter(leaves: 7.3)])
  (clear, no_way_home) = (Snow(), snow_on([northwest_home.street], 1600))
  run_in(edit town, clear, 8.0)
  expect_listed_as(town, "At work")
  run_in(edit town, clear, 16.9)
  expect at_work(town) == [1]

  for hours in [19.0, 24.0 + 2.0] {
    run_in(edit town, no_way_home, hours)
    expect_listed_as(town, "Snowed in")
  }

  run_in(edit town, no_way_home, 24.0 + 9.0)
  expect_listed_as(town, "Slept at work")
  expect Summary(town).verdict()
    == "Nine o'clock: 0 of 1 made it to work. 0 of 3 calls were in time."

  run_in(edit town, clear, 24.0 + 20.0)
  expect_listed_as(town, "At home")
  run_in(edit town, clear, 48.0 + 9.0)
  expect_listed_as(town, "At work")
  expect at_work(town) == [1, 0, 1]
}

test "a driver at a junction is snowed in for just as long as the street they need is buried" {
  // The second is the same on the way home.
  (start, address, label) = each((6.0, school, "At work"), (17.0, northwest_home, "At home"))
  var town = with_drivers([commuter()])
  run_in(edit town, Snow(), start + 0.05)
  expect_listed_as(town, "On the road")

  buried = snow_on([address.street], 1600)
  run_in(edit town, buried, start + 0.3)
  waiting = town.traffic.drivers[0].car.state
  expect waiting is :driving(place) and place.is_at_end()
  expect_listed_as(town, "Snowed in")
  run_in(edit town, buried, start + 1.0)
  expect town.traffic.drivers[0].car.state == waiting
  expect_listed_as(town, "Snowed in")

  run_in(edit town, Snow(), start + 1.06)
  expect town.traffic.drivers[0].car.state != waiting
  expect_listed_as(town, "On the road")
  run_in(edit town, Snow(), start + 2.9)
  expect_listed_as(town, label)
}

test "with the west bank painted, each count is of the cars that pulled in since midnight" {
  set_time_limit(240s)
  var town = session.opening_town()
  for id, street in plan.streets {
    if max(street.from % plan.columns, street.to % plan.columns) <= 6 { town.paint(id, :lasting) }
  }

  expect Summary(town).priority_streets == 82
  var pulled_in: List<Size> = [
    commuters_of(town.traffic.drivers).count(each => each.is_parked_at(:work)),
    0,
    0,
  ]
  while town.mornings.size < 3 {
    before = town.traffic.drivers.map(each => each.is_parked_at(:work))
    counted = town.mornings.size
    town.run(0.1)
    for k, each in commuters_of(town.traffic.drivers) {
      has_pulled_in = each.is_parked_at(:work) and not before[k]
      if has_pulled_in and town.day.hours >= F64(counted) * 24.0 { pulled_in[counted] += 1 }
    }

    desk = Summary(town)
    expect desk.mornings.map(morning => morning.at_work) == pulled_in[..desk.mornings.size]
    expect desk.by_status.sum(row => row.1) == 200
    expect desk.by_status.has((:cut_off, violet_pins(town)))
  }
}

test "the verdict at nine gives the count, any record, and the calls that were in time" {
  (counts, words): (List<Size>, Text) = each(
    ([150], "Nine o'clock: 150 of 200 made it to work."),
    ([150, 150], "Nine o'clock: 150 of 200 made it to work."),
    ([150, 120, 151], "Nine o'clock: 151 of 200 made it to work. That's your best morning yet."),
    ([200], "Nine o'clock, and all 200 made it to work."),
    ([150, 200], "Nine o'clock, and all 200 made it to work."),
  )

  opening = Summary(Town(1))
  desk = Summary {
    ..opening,
    mornings: counts.map(count => Morning { at_work: count, in_time: 2 }),
  }

  expect desk.verdict() == "{words} 2 of 3 calls were in time." and opening.verdict() == ""
}

fn words_of(row: Listing) -> Text { "{row.time()} | {row.standing()} | {row.detail()}" }

fn calls_listed(town: Town) -> List<Text> { Summary(town).calls.map(row => words_of(row)) }

test "a call is listed with its minutes left, and then with its result" {
  (progress, now, words): (callouts.Progress, Int, Text) = each(
    (:waiting, at(6, 40), "75 min left | No ambulance is free yet"),
    (:taken(0), at(7, 54), "1 min left | Ambulance driving"),
    (:taken(0), at(7, 55), "Late | Ambulance driving"),
    (:answered(at(7, 54)), at(8, 30), "In time | Answered at 7:54 am"),
    (:answered(at(8, 10)), at(8, 30), "Late | Answered at 8:10 am"),
    (:next_town, at(6, 40), "Late | Went to the next town"),
  )

  call = Callout { minute: at(6, 40), home: 0, progress }
  row = Listing(call, clock_at(now), [called_to(northwest_home)])
  expect words_of(row) == "6:40 am | {words}"
}

test "an ambulance waits at the end of its caller's closed street, and drives on once it's cleared" {
  set_time_limit(120s)
  var town = Town(1)
  run_in(edit town, Snow(), 5.67)
  street = places.homes[town.log.calls[0].home].address.street
  run_in(edit town, snow_on([street], 1600), 6.6)
  ambulance = town.traffic.drivers[first_ambulance]
  expect ambulance.car.state is :driving(place)
    and place.is_at_end()
    and plan.streets[street].touches(place.junction_ahead())
  expect ambulance.in_lane() is none
  expect violet_pins(town) == commuters_of(town.traffic.drivers).count(each => each.is_snowed_in())
  expect town.traffic.routes().map(leg => (leg.from.street, leg.is_closed)) == [(street, true)]
  expect calls_listed(town) == ["5:40 am | 19 min left | Ambulance held by a closed street"]

  run_in(edit town, Snow(), 6.8)
  expect Summary(town).calls[0].standing() == "In time"
  expect Summary(town).most_urgent()?.time() == "6:40 am"
}

test "a stuck ambulance has a red pin and is on the desk, but isn't in the tally" {
  town = with_stuck_ambulance(partway_along(20))
  expect pins.all(town, Poses(town)).map(pin => pin.kind) == [:stuck]
  expect calls_listed(town) == ["5:40 am | 75 min left | Ambulance stuck"]
  expect Summary(town).by_status.all(row => row.1 == 0)
}

// The kind of each pin, how many cars the desk calls overdue, and the tally's Stuck.
fn overdue_shown(town: Town) -> (List<pins.Kind>, Size, Size) {
  desk = Summary(town)
  kinds = pins.all(town, Poses(town)).map(pin => pin.kind)
  (kinds, desk.overdue, desk.by_status[Int(Status.stuck)].1)
}

test "a commuter who bogs down at 5:50 is overdue at 6:50, and is in Stuck either way" {
  var town = with_cars_left([(at(5, 50), 20)], at(6, 49))
  expect Summary(town).clock == "6:49 am" and overdue_shown(town) == ([:stuck], 0, 1)
  run_unplowed(edit town, at(6, 50))
  expect Summary(town).clock == "6:50 am" and overdue_shown(town) == ([:overdue], 1, 1)
}

test "an ambulance that's been stuck for an hour is overdue, keeps its call, and isn't in Stuck" {
  var town = with_stuck_ambulance(partway_along(20))
  run_unplowed(edit town, at(6, 39))
  expect overdue_shown(town) == ([:stuck], 0, 0)
  run_unplowed(edit town, at(6, 40))
  expect overdue_shown(town) == ([:overdue], 1, 0)
  expect town.log.calls[0].progress == :taken(0) and town.traffic.conditions()[20].has_overdue
  expect calls_listed(town)[0] == "5:40 am | 15 min left | Ambulance stuck"
}

test "yesterday's calls are listed until they're answered" {
  set_time_limit(120s)
  var town = with_hospital_cut_off()
  passed_on = ["5:40", "6:40", "7:40"].map(time => "{time} am | Late | Went to the next town")
  overnight: List<Text> = [
    "Day 1, 5:40 am | Late | Ambulance held by a closed street",
    "Day 1, 6:40 am | Late | Ambulance held by a closed street",
    "Day 1, 7:40 am | Late | No ambulance is free yet",
  ]
  expect calls_listed(town) == overnight + passed_on
  desk = Summary(town)
  expect desk.most_urgent()?.time() == "Day 1, 5:40 am"
  expect desk.calls[3].announcement().starts_with("The 5:40 am call went to the next town")
  expect desk.verdict().ends_with(" 0 of 3 calls were in time.")

  run_in(edit town, Snow(), 23.9 + 24.0)
  expect calls_listed(town) == passed_on and Summary(town).most_urgent() is none
}

test "a deadline that can still be met is more urgent than one that has passed" {
  var town = Town(1)
  run_in(edit town, snow_on([first_bay.street], 1600), 7.7)
  expect Summary(town).calls.map(row => row.standing()) == ["Late", "13 min left", "73 min left"]
  expect Summary(town).most_urgent()?.time() == "6:40 am"
}

test "the desk turns to day 3 at midnight, lists its first call at 5:40, and counts at nine" {
  set_time_limit(120s)
  var town = Town(1)
  for (minute, clock, caption, calls, counts) in [
    (at(47, 59), "11:59 pm", "Day 2 · overnight", 3, 2),
    (at(48, 0), "12:00 am", "Day 3 · overnight", 0, 2),
    (at(53, 39), "5:39 am", "Day 3 · work starts at nine", 0, 2),
    (at(53, 40), "5:40 am", "Day 3 · work starts at nine", 1, 2),
    (at(56, 59), "8:59 am", "Day 3 · work starts at nine", 3, 2),
    (at(57, 0), "9:00 am", "Day 3 · the working day", 3, 3),
  ] {
    // At night, a tenth of a second is more than a minute.
    run_in(edit town, Snow(), F64(minute - 2) / 60.0)
    while town.day.minute() < minute { town.run(0.01) }

    desk = Summary(town)
    expect desk.clock == clock and desk.caption == caption
    expect desk.calls.size == calls and desk.mornings.size == counts
    if calls == 1 {
      expect calls_listed(town) == ["5:40 am | 75 min left | Ambulance driving"]
    }
  }
}
