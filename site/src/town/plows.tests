import ./helpers { end_of, snow_everywhere }
import ./routes

test "a plow moves all of a street's snow into its banks, and then claims another" {
  var plow = Plow { id: 3, place: Place { street: 20, is_forward: false } }
  var board = Board(), lying = snow_everywhere(1450), cars = Traffic(1)
  while plow.place.street == 20 { plow.step(0.1, [], edit board, edit lying, edit cars) }
  expect lying.depth(20) == 0 and lying.banked(20) == 1450 * 16 and lying.bank.sum() == 1450 * 16
  expect board.jobs[3] == plow.place.street
}

test "a stuck car stops a plow until the crew has dug it out" {
  var board = Board(), lying = snow_everywhere(1450), cars = Traffic(1)
  while not cars.drivers.any(each => each.car.state is :stuck(_)) {
    cars.step(0.1, day.Day { hours: 6.0 }, lying, [])
  }

  number = cars.drivers.find_where(each => each.car.state is :stuck(_)) else panic("one is stuck")
  car = cars.drivers[number].in_lane() else panic("it's on the road")

  var plow = Plow { id: 0, place: Place { ..car, traveled: 0 } }, steps_stopped = 0
  while cars.drivers[number].car.state is :stuck(_) {
    plow.step(0.125, [], edit board, edit lying, edit cars)
    expect plow.place.street == car.street and plow.place.traveled < car.traveled - 17
    if plow.speed == 0 { steps_stopped += 1 }
  }

  expect steps_stopped == 28 and lying.road[car.patch()] == 0
}

// Runs the plows for ten seconds, and returns when each of the first two cars was freed.
fn freeing_times(take crews: List<Plow>, edit cars: Traffic, start: F32 = 0) -> [F32?; 2] {
  var board = Board(), lying = snow_everywhere(1450), times: [F32?; 2] = [none, none]
  for step in 1..=80 {
    step_all(edit crews, 0.125, [], edit board, edit lying, edit cars)
    for number in 0..2 {
      if times[number] is none and cars.drivers[number].car.state is not :stuck(_) {
        times[number] = start + F32(step) * 0.125
      }
    }
  }

  times
}

const eastward = Place { street: 20, is_forward: true, traveled: 30 }

test "a car takes three and a half seconds to dig out, in either lane" {
  var cars = Traffic(1)
  traffic.strand(edit cars, 0, each(eastward.moved(20), eastward.moved(20).turned()))
  expect freeing_times([Plow { id: 0, place: eastward }], edit cars)[0] == 3.5
}

test "a car that bogs down beside a crew at work waits its turn, and takes just as long" {
  var plow = Plow { id: 0, place: eastward }
  var board = Board()
  var lying = snow_everywhere(1450)
  var cars = Traffic(1)
  traffic.strand(edit cars, 1, eastward.moved(20))
  for _ in 0..24 { plow.step(0.125, [], edit board, edit lying, edit cars) }
  traffic.strand(edit cars, 0, eastward.moved(10).turned())
  expect freeing_times([plow], edit cars, start: 3) == [7, 3.5]
}

test "a crew that's beaten to one car starts afresh on the next" {
  var cars = Traffic(1)
  traffic.strand(edit cars, 0, eastward.moved(20))
  traffic.strand(edit cars, 1, eastward.moved(35).turned())
  facing = [Plow { id: 0, place: eastward }, Plow { id: 1, place: eastward.moved(40).turned() }]

  // The first crew frees car 0, and the second turns to car 1 in that same step.
  expect freeing_times(facing.list(), edit cars) == [3.5, 6.875]
}

test "a plow keeps its distance behind another" {
  var plow = Plow { id: 0, place: Place { street: 20, is_forward: true } }
  var board = Board(), lying = Snow(), cars = Traffic(1)
  ahead = plow.place.moved(70)
  for _ in 0..100 { plow.step(0.1, [ahead], edit board, edit lying, edit cars) }
  expect 39 < plow.place.traveled <= 40
}

test "a plow takes over the street in front of it from one that's across town" {
  var board = Board(), lying = Snow(), cars = Traffic(1)
  lying.fall(snow.first_patch(20), 900)
  junction = plan.streets[20].from
  way_in = plan.streets.find_where(street => street.to == junction) else panic("no way in")
  var pair = [
    Plow { id: 0, place: end_of(Place { street: 130, is_forward: true }) },
    Plow { id: 1, place: end_of(Place { street: way_in, is_forward: true }) },
  ].list()
  step_all(edit pair, 0.1, [], edit board, edit lying, edit cars)
  expect board.jobs[..2] == [none, 20] and pair[1].place.street == 20
}

test "two plows that come to a junction together cross it one at a time" {
  var board = Board(), lying = snow_everywhere(1450), cars = Traffic(1)
  (from_west, from_north) =
    (plan.nearest_street(plan.bend(3.5, 2)), plan.nearest_street(plan.bend(4, 1.5)))
  var pair: List<Plow> = [
    Plow { id: 0, place: Place { street: from_west, is_forward: false, traveled: 50 }.turned() },
    Plow { id: 1, place: Place { street: from_north, is_forward: false, traveled: 52 }.turned() },
  ]
  for _ in 0..40 {
    step_all(edit pair, 0.1, pair.map(plow => plow.place), edit board, edit lying, edit cars)

    // If one turns into the other's street, they pass side by side.
    if pair[0].place.street == pair[1].place.street { break }
    expect (pair[0].place.point() - pair[1].place.point()).length() > 20
  }
}

test "a plow drives straight to the street that it picked, however far away that is" {
  target = each(0, 37, 75, 140)
  var plow = Plow { id: 0, place: end_of(eastward) }
  var board = Board()
  var lying = Snow()
  var cars = Traffic(1)
  lying.fall(snow.first_patch(target) + 8, 900)
  costs = drives.open_lengths(cars.conditions(), drives.in_whole_paces)
  shortest = routes.toward(eastward.junction_ahead(), costs).cost_to_street(target)
  var driven = 0
  for _ in 0..1000 {
    was_at_junction = plow.place.is_at_end()
    plow.step(0.1, [], edit board, edit lying, edit cars)
    if was_at_junction and board.jobs[0] is not none and plow.place.street != target {
      driven += costs[plow.place.street] else panic("no street is closed")
    }
  }

  expect lying.depth(target) == 0 and driven == shortest
  expect board.jobs[0] is none and plow.place.is_at_end() and plow.speed == 0
}

test is_much_shorter {
  690_000, 400_000 => false
  340_000, 400_000 => false
  339_000, 400_000 => true
  690_000, none    => true
  none, 400_000    => false
  none, none       => false
}

test "a plow keeps its claim against one that's only a little nearer" {
  var board = dispatch.with_claim(0, 20)
  (chooser, conditions) = (end_of(Place { street: 130, is_forward: true }), Traffic(1).conditions())
  hand_over([Plow { id: 0, place: chooser.moved(-60) }], chooser, conditions, edit board)
  expect board.jobs[0] == 20
  hand_over([Plow { id: 0, place: chooser.moved(-61) }], chooser, conditions, edit board)
  expect board.jobs[0] is none
}

test "a plow that's on its street keeps it, even against one that's at the far end" {
  var board = dispatch.with_claim(0, eastward.street)
  hand_over(
    [Plow { id: 0, place: eastward }],
    end_of(eastward),
    Traffic(1).conditions(),
    edit board,
  )
  expect board.jobs[0] == eastward.street
}

test "in a buried town, a plow first clears a street that people are waiting for" {
  var board = Board(), lying = snow_everywhere(2000), cars = Traffic(1)
  junction = eastward.junction_ahead()
  _ = board.assign(0, junction, lying, cars.conditions())
  unprompted = board.jobs[0] else panic("every street needs clearing")

  cars.step(0.1, day.Day { hours: 8.5 }, lying, [])
  var plow = Plow { id: 0, place: end_of(eastward) }
  plow.step(0.1, [], edit board, edit lying, edit cars)
  expect board.jobs[0] is some(job)
    and cars.conditions()[job].trips > cars.conditions()[unprompted].trips
}
