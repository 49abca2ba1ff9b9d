import ./helpers { ambulances_of, at, errand_of, first_ambulance, second_ambulance }
import ./road { Place }
import ./snow { Snow }
import ./staging { run_in, with_hospital_cut_off }
import ./town { Town }

fn progress(log: Log) -> List<Progress> { log.calls.map(call => call.progress) }

// The ambulance has pulled in at its next stop by this time.
fn report_arrival(edit log: Log, edit cars: Traffic, minute: Int, number: Size) {
  traffic.arrive(edit cars, number)
  log.step(minute, edit cars)
}

test "of calls that are answered at 6:54, 8:10 and 8:50, two are in time" {
  var log = Log(1), cars = Traffic(1)
  log.step(at(5, 39), edit cars)
  expect log.calls.is_empty()
  log.step(at(6, 40), edit cars)
  expect progress(log) == [:taken(first_ambulance), :taken(second_ambulance)]
  expect errand_of(cars.drivers[second_ambulance])
    == :outbound(places.homes[log.calls[1].home].address)

  report_arrival(edit log, edit cars, at(6, 54), first_ambulance)
  report_arrival(edit log, edit cars, at(7, 40), first_ambulance)
  report_arrival(edit log, edit cars, at(8, 10), second_ambulance)
  report_arrival(edit log, edit cars, at(8, 50), first_ambulance)
  expect progress(log) == [:answered(at(6, 54)), :answered(at(8, 10)), :answered(at(8, 50))]
  expect log.calls.map(call => call.is_in_time()) == [true, false, true]
  expect [1, 2].map(day => log.in_time_on(day)) == [2, 0]
}

test "a call is late once the clock shows its 75th minute" {
  calls = [at(6, 54), at(6, 55)].map(minute => Callout {
    minute: at(5, 40),
    home: 0,
    progress: :answered(minute),
  })

  expect calls.map(call => call.is_in_time()) == [true, false]
}

test "a call waits for an ambulance to park at the hospital, even one that passes its home" {
  var log = Log(1), cars = Traffic(1)
  log.step(at(7, 40), edit cars)
  report_arrival(edit log, edit cars, at(7, 45), second_ambulance)
  caller = places.homes[log.calls[2].home].address
  passing = Place { street: caller.street, is_forward: true, traveled: caller.along }
  traffic.put_on_road(edit cars, second_ambulance, passing)
  log.step(at(7, 50), edit cars)
  expect progress(log) == [:taken(first_ambulance), :answered(at(7, 45)), :waiting]

  report_arrival(edit log, edit cars, at(8, 0), second_ambulance)
  expect progress(log) == [:taken(first_ambulance), :answered(at(7, 45)), :taken(second_ambulance)]
  expect log.calls[2].deadline() - at(8, 0) == 55
}

test "calls come from all over town, but never from a home that's still waiting" {
  var homes = Set<Int>()
  opening = Traffic(1)
  for seed in 0..600 {
    var log = Log(seed), cars = copy opening
    log.step(at(24 + 5, 40), edit cars)
    expect Set.of(log.calls.map(call => call.home)).size == 4
    expect progress(log)
      == [:taken(first_ambulance), :taken(second_ambulance), :waiting, :next_town]
    for call in log.calls { homes.add(call.home) }
  }

  expect homes.size == 200
}

test "calls wait overnight for a hospital that's cut off, and the next day's go to the next town" {
  set_time_limit(120s)
  var town = with_hospital_cut_off()
  expect town.log.calls.map(call => call.progress) == [
    :taken(first_ambulance),
    :taken(second_ambulance),
    :waiting,
    :next_town,
    :next_town,
    :next_town,
  ]
  expect ambulances_of(town.traffic.drivers)
    .all(each => each.car.state == :parked and not each.is_at_caller() and each.is_held())

  // The first one back takes the third call.
  while town.log.calls[2].progress == :waiting {
    expect not town.traffic.drivers.any(each => each.is_idle())
    run_in(edit town, Snow(), town.day.hours + 0.001)
  }

  expect town.log.calls[2].progress is :taken(number)
    and town.log.calls[number - first_ambulance].progress is :answered(_)
  run_in(edit town, Snow(), 48.0)
  expect town.log.calls[..3].all(call => call.progress is :answered(_) and not call.is_in_time())
  expect town.mornings.map(morning => morning.in_time) == [0, 0]
}

test "on clear streets, all three of a morning's calls are in time" {
  var town = Town(1)
  run_in(edit town, Snow(), 9.0)
  expect town.mornings.map(morning => morning.in_time) == [3]
}
