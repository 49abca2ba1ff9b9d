import ./picture/pins
import ./picture/poses { Poses }
import ./session
import ./town/dispatch { Call }
import ./town/driver { Driver, commuter, snow_on }
import ./town/plan
import ./town/plows { Dig }
import ./town/road { Place }
import ./town/snow { Snow }
import ./town/town { at_work, run_in, town_of_one }

test "a plow's chip says what it's doing" {
  var board = Board(), calls = List.filled(plan.street_count, Call {})
  driving = Plow { id: 0, place: Place { street: 20, is_forward: true } }
  waiting = Plow { ..driving, place: driving.place.moved(999) }
  expect [driving, waiting].map(plow => duty_of(plow, board)) == [:ordinary, :waiting]

  calls[20].is_blocked = true
  _ = board.assign(0, plan.streets[20].from, Snow(), calls)
  expect duty_of(driving, board) == :ordinary
  board.paint(20, :lasting)
  expect duty_of(driving, board) == :priority
  expect duty_of(Plow { ..driving, dig: Dig { car: 7 } }, board) == :digging
}

fn violet_pins(town: Town) -> Size { pins.all(town, Poses(town)).count(pin => not pin.is_stuck) }

// The town's one driver is under this label, and the headline, the school's label and the pins
// agree.
fn expect_listed_as(town: Town, label: Str) {
  desk = Summary(town)
  expect desk.by_status.filter(row => row.1 > 0).map(row => "{row.0.label}") == [label]
  count = if label == "At work" { 1 } else { 0 }
  expect desk.at_work() == count and desk.by_workplace.map(row => row.1) == [0, count, 0, 0, 0]
  expect violet_pins(town) == (if label == "Snowed in" { 1 } else { 0 })
}

test "a driver who's snowed in at work overnight doesn't count until they drive in again" {
  var town = town_of_one(Driver { ..commuter(), role: :commuter(7.3, 17.0) })
  (clear, no_way_home) = (Snow(), snow_on(commuter().home.street, 1600))
  run_in(edit town, clear, 8.0)
  expect_listed_as(town, "At work")
  run_in(edit town, clear, 16.9)
  expect at_work(town) == [1]

  for hours in [19.0, 24.0 + 2.0] {
    run_in(edit town, no_way_home, hours)
    expect_listed_as(town, "Snowed in")
  }

  run_in(edit town, no_way_home, 24.0 + 9.0)
  expect_listed_as(town, "Slept at work")
  expect Summary(town).verdict()
    == "Nine o'clock: 0 of 1 made it to work. 0 of 3 calls were in time."

  run_in(edit town, clear, 24.0 + 20.0)
  expect_listed_as(town, "At home")
  run_in(edit town, clear, 48.0 + 9.0)
  expect_listed_as(town, "At work")
  expect at_work(town) == [1, 0, 1]
}

test "a driver at a junction is snowed in for just as long as the street they need is buried" {
  // The second is the same on the way home.
  (start, site, label) =
    each((6.0, driver.Site.work, "At work"), (17.0, driver.Site.home, "At home"))
  var town = town_of_one(commuter())
  run_in(edit town, Snow(), start + 0.05)
  expect_listed_as(town, "On the road")

  buried = snow_on(commuter().address(site).street, 1600)
  run_in(edit town, buried, start + 0.3)
  waiting = town.traffic.drivers[0].state
  expect waiting is :driving(place) and place.is_at_end()
  expect_listed_as(town, "Snowed in")
  run_in(edit town, buried, start + 1.0)
  expect town.traffic.drivers[0].state == waiting
  expect_listed_as(town, "Snowed in")

  run_in(edit town, Snow(), start + 1.06)
  expect town.traffic.drivers[0].state != waiting
  expect_listed_as(town, "On the road")
  run_in(edit town, Snow(), start + 2.9)
  expect_listed_as(town, label)
}

test "with the west bank painted, each count is of the cars that pulled in since midnight" {
  set_time_limit(240s)
  var town = session.opening_town()
  for id, street in plan.streets {
    if max(street.from % plan.columns, street.to % plan.columns) <= 6 { town.paint(id, :lasting) }
  }

  expect Summary(town).priority_streets == 82
  var pulled_in: List<Size> = [
    town.traffic.drivers[..200].count(each => each.state == :parked(:work)),
    0,
    0,
  ]
  while town.mornings.size < 3 {
    before = town.traffic.drivers.map(each => each.state)
    counted = town.mornings.size
    town.run(0.1)
    for k, each in town.traffic.drivers[..200] {
      has_pulled_in = each.state == :parked(:work) and before[k] != :parked(:work)
      if has_pulled_in and town.day.hours >= F64(counted) * 24.0 { pulled_in[counted] += 1 }
    }

    desk = Summary(town)
    expect desk.mornings.map(morning => morning.at_work) == pulled_in[..desk.mornings.size]
    expect desk.by_status.sum(row => row.1) == 200
    expect desk.by_status.has((:cut_off, violet_pins(town)))
  }
}
