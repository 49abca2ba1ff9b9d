import random
import ./helpers {
  arriving, bridges, end_of, north_bridge, partway_along, snow_everywhere, street_east_of,
}
import ./routes
import ./step_model { drive_to, expect_fair_hand_over }
import ./town { Town, longest_step, put_plow, put_truck, set_board, strand_car }

test "a plow moves all of a street's snow into its banks, and then claims another" {
  var plow = Plow { id: 3, place: Place { street: 20, is_forward: false } }
  var board = Board(), lying = snow_everywhere(1450), cars = Traffic(1)
  while plow.place.street == 20 { plow.step(0.1, [], edit board, edit lying, edit cars) }
  expect lying.depth(20) == 0 and lying.banked(20) == 1450 * 16 and lying.bank.sum() == 1450 * 16
  expect board.jobs[3] == plow.place.street
}

test "a stuck car stops a plow until the crew has dug it out" {
  var board = Board(), lying = snow_everywhere(1450), cars = Traffic(1)
  while not cars.drivers.any(each => each.car.state is :stuck(_)) {
    cars.step(0.1, day.Day { hours: 6.0 }, lying, [])
  }

  number = cars.drivers.find_where(each => each.car.state is :stuck(_)) else panic("one is stuck")
  car = cars.drivers[number].in_lane() else panic("it's on the road")

  var plow = Plow { id: 0, place: Place { ..car, traveled: 0 } }, steps_stopped = 0
  while cars.drivers[number].car.state is :stuck(_) {
    plow.step(0.125, [], edit board, edit lying, edit cars)
    expect plow.place.street == car.street and plow.place.traveled < car.traveled - 17
    if plow.speed == 0 { steps_stopped += 1 }
  }

  expect steps_stopped == 28 and lying.road[car.patch()] == 0
}

// Runs the plows for ten seconds, and returns when each of the first two cars was freed.
fn freeing_times(take crews: List<Plow>, edit cars: Traffic, start: F32 = 0) -> [F32?; 2] {
  var board = Board(), lying = snow_everywhere(1450), times: [F32?; 2] = [none, none]
  for step in 1..=80 {
    step_all(edit crews, 0.125, [], edit board, edit lying, edit cars)
    for number in 0..2 {
      if times[number] is none and cars.drivers[number].car.state is not :stuck(_) {
        times[number] = start + F32(step) * 0.125
      }
    }
  }

  times
}

const eastward = Place { street: 20, is_forward: true, traveled: 30 }

test "a car takes three and a half seconds to dig out, in either lane" {
  var cars = Traffic(1)
  traffic.strand(edit cars, 0, each(eastward.moved(20), eastward.moved(20).turned()))
  expect freeing_times([Plow { id: 0, place: eastward }], edit cars)[0] == 3.5
}

test "a car that bogs down beside a crew at work waits its turn, and takes just as long" {
  var plow = Plow { id: 0, place: eastward }
  var board = Board()
  var lying = snow_everywhere(1450)
  var cars = Traffic(1)
  traffic.strand(edit cars, 1, eastward.moved(20))
  for _ in 0..24 { plow.step(0.125, [], edit board, edit lying, edit cars) }
  traffic.strand(edit cars, 0, eastward.moved(10).turned())
  expect freeing_times([plow], edit cars, start: 3) == [7, 3.5]
}

test "a crew that's beaten to one car starts afresh on the next" {
  var cars = Traffic(1)
  traffic.strand(edit cars, 0, eastward.moved(20))
  traffic.strand(edit cars, 1, eastward.moved(35).turned())
  facing = [Plow { id: 0, place: eastward }, Plow { id: 1, place: eastward.moved(40).turned() }]

  // The first crew frees car 0, and the second turns to car 1 in that same step.
  expect freeing_times(facing.list(), edit cars) == [3.5, 6.875]
}

test "a plow keeps its distance behind another" {
  var plow = Plow { id: 0, place: Place { street: 20, is_forward: true } }
  var board = Board(), lying = Snow(), cars = Traffic(1)
  ahead = plow.place.moved(70)
  for _ in 0..100 { plow.step(0.1, [ahead], edit board, edit lying, edit cars) }
  expect 39 < plow.place.traveled <= 40
}

test "two plows that come to a junction together cross it one at a time" {
  var board = Board(), lying = snow_everywhere(1450), cars = Traffic(1)
  (from_west, from_north) = (street_east_of(3, 2), plan.nearest_street(plan.bend(4, 1.5)))
  var pair: List<Plow> = [
    Plow { id: 0, place: Place { street: from_west, is_forward: false, traveled: 50 }.turned() },
    Plow { id: 1, place: Place { street: from_north, is_forward: false, traveled: 52 }.turned() },
  ]
  for _ in 0..40 {
    step_all(edit pair, 0.1, pair.map(plow => plow.place), edit board, edit lying, edit cars)

    // If one turns into the other's street, they pass side by side.
    if pair[0].place.street == pair[1].place.street { break }
    expect (pair[0].place.point() - pair[1].place.point()).length() > 20
  }
}

test "a plow waits behind another whose crew is digging" {
  var town = Town(1)
  start = Place { street: 20, is_forward: true }
  put_plow(edit town, 0, start.moved(50))
  put_plow(edit town, 1, start)
  strand_car(edit town, 0, start.moved(70))
  town.run(3)
  expect town.plows[0].place == start.moved(50) and 19 < town.plows[1].place.traveled <= 20
}

// Those that haven't moved off yet may still be side by side.
fn expect_spaced_out(places: [Place]) {
  for k, place in places {
    for other in places[..k] {
      if place.shares_lane(other) and min(place.traveled, other.traveled) > 0 {
        expect (place.traveled - other.traveled).abs() > 20
      }
    }
  }
}

test "plows or trucks that leave any junction together keep their distance" {
  set_time_limit(120s)
  are_plows = each(true, false)
  opening = Town(1)
  for street in 0..plan.street_count by 5 {
    var town = copy opening
    waiting = end_of(Place { street, is_forward: true })
    for id in 0..5 {
      if are_plows { put_plow(edit town, id, waiting) } else { put_truck(edit town, id, waiting) }
    }

    town.run(2.5)
    places = if are_plows {
      town.plows.map(plow => plow.place)
    } else {
      town.trucks.map(truck => truck.place)
    }

    is_behind_plow = not are_plows and town.plows.any(plow => plow.place.shares_lane(places[0]))
    expect is_behind_plow or places[..5].any(place => place.traveled > 30)
    expect_spaced_out(places[..5])
  }
}

test "a plow drives straight to the street that it picked, however far away that is" {
  target = each(0, 37, 75, 140)
  var plow = Plow { id: 0, place: end_of(eastward) }
  var board = Board()
  var lying = Snow()
  var cars = Traffic(1)
  lying.fall(snow.first_patch(target) + 8, 900)
  costs = drives.open_lengths(cars.conditions(), drives.in_whole_paces)
  shortest = routes.toward(eastward.junction_ahead(), costs).cost_to_street(target)
  var driven = 0
  for _ in 0..1000 {
    was_at_junction = plow.place.is_at_end()
    plow.step(0.1, [], edit board, edit lying, edit cars)
    if was_at_junction and board.jobs[0] is not none and plow.place.street != target {
      driven += costs[plow.place.street] else panic("no street is closed")
    }
  }

  expect lying.depth(target) == 0 and driven == shortest
  expect board.jobs[0] is none and plow.place.is_at_end() and plow.speed == 0
}

test "in a buried town, a plow first clears a street that people are waiting for" {
  var board = Board(), lying = snow_everywhere(2000), cars = Traffic(1)
  junction = eastward.junction_ahead()
  _ = board.assign(0, junction, lying, cars.conditions())
  unprompted = board.jobs[0] else panic("every street needs clearing")

  cars.step(0.1, day.Day { hours: 8.5 }, lying, [])
  var plow = Plow { id: 0, place: end_of(eastward) }
  plow.step(0.1, [], edit board, edit lying, edit cars)
  expect board.jobs[0] is some(job)
    and cars.conditions()[job].trips > cars.conditions()[unprompted].trips
}

// ## Handing over a claim

test "a plow takes over the street in front of it from one that's across town" {
  var board = Board(), lying = Snow(), cars = Traffic(1)
  lying.fall(snow.first_patch(20), 900)
  junction = plan.streets[20].from
  way_in = plan.streets.find_where(street => street.to == junction) else panic("no way in")
  var pair = [
    Plow { id: 0, place: end_of(Place { street: 130, is_forward: true }) },
    Plow { id: 1, place: end_of(Place { street: way_in, is_forward: true }) },
  ].list()
  step_all(edit pair, 0.1, [], edit board, edit lying, edit cars)
  expect board.jobs[..2] == [none, 20] and pair[1].place.street == 20
}

test is_much_shorter {
  690_000, 400_000 => false
  340_000, 400_000 => false
  339_000, 400_000 => true
  690_000, none    => true
  none, 400_000    => false
  none, none       => false
}

test "a plow keeps its claim against one that's only a little nearer" {
  var board = dispatch.with_claim(0, 20)
  (chooser, conditions) = (end_of(Place { street: 130, is_forward: true }), Traffic(1).conditions())
  hand_over([Plow { id: 0, place: chooser.moved(-60) }], chooser, conditions, edit board)
  expect board.jobs[0] == 20
  hand_over([Plow { id: 0, place: chooser.moved(-61) }], chooser, conditions, edit board)
  expect board.jobs[0] is none
}

test "a plow that's on its street keeps it, even against one that's at the far end" {
  var board = dispatch.with_claim(0, eastward.street)
  hand_over(
    [Plow { id: 0, place: eastward }],
    end_of(eastward),
    Traffic(1).conditions(),
    edit board,
  )
  expect board.jobs[0] == eastward.street
}

// The place in the same lane from which the drive to a street is this long.
fn backed_up(town: Town, place: Place, street: StreetId, paces: F32) -> Place {
  backed = place.moved((drive_to(town, street, place) else panic("there's no way")) - paces)
  expect 0 < backed.traveled < backed.length()
  backed
}

fn keeps_claim(take town: Town, street: StreetId, holder: Place, chooser: Place) -> Bool {
  put_plow(edit town, 0, chooser)
  put_plow(edit town, 1, holder)
  set_board(edit town, dispatch.with_claim(1, street))
  town.run(longest_step)
  town.board.jobs[1] == street
}

fn with_cars_stuck_on(streets: [StreetId]) -> Town {
  var town = Town(1)
  for number, street in streets { strand_car(edit town, number, partway_along(street)) }

  town
}

fn as_crow_flies(street: StreetId, from: Place) -> F32 {
  plan.streets[street].distance_to(from.point())
}

test "a plow keeps its claim against one that's just across the river, but far off by road" {
  (town, street) = (with_cars_stuck_on([north_bridge]), street_east_of(7, 1))
  (holder, chooser) =
    (backed_up(town, arriving((7, 5), (7, 4)), street, 400), arriving((5, 2), (6, 2)))
  expect as_crow_flies(street, chooser) + 60 < as_crow_flies(street, holder)
  expect drive_to(town, street, chooser) is some(paces) and 685 < paces < 700
  expect keeps_claim(town, street, holder, chooser)
}

test "a plow hands over to one whose drive is over 60 paces shorter, even if that one looks farther" {
  (town, street, chooser) = (Town(1), street_east_of(7, 1), arriving((11, 2), (11, 1)))
  shorter = drive_to(town, street, chooser) else panic("no car is stuck")
  for (lead, keeps) in [(F32(59.95), true), (F32(60.05), false), (F32(61), false)] {
    holder = backed_up(town, arriving((10, 3), (9, 3)), street, shorter + lead)
    expect as_crow_flies(street, holder) < as_crow_flies(street, chooser)
    expect keeps_claim(town, street, holder, chooser) == keeps
  }
}

test "with a car stuck on each bridge, a claim stays on its own side of the river, or goes there" {
  (town, street) = (with_cars_stuck_on(bridges), street_east_of(7, 0))
  (opposite, far_east) = (arriving((5, 0), (6, 0)), arriving((9, 7), (10, 7)))
  expect keeps_claim(town, street, far_east.moved(-50), opposite)
  expect not keeps_claim(town, street, opposite.moved(-5), far_east)

  // Neither of these has a way there.
  expect keeps_claim(town, street, arriving((2, 7), (1, 7)).moved(-50), opposite)
}

test "wherever the plows and the stuck cars are, claims are handed over by the drive" (seed: u32) {
  var luck = random.new(seed)
  blocked = bridges.filter(_ => luck.chance(0.7))
    + List.filled_by(luck.below(40), _ => luck.below(plan.street_count))
  var town = with_cars_stuck_on(blocked)
  street = luck.below(plan.street_count)
  set_board(edit town, dispatch.with_claim(1, street))
  for id in 0..3 {
    lane = Place {
      street: if luck.chance(0.15) { street } else { luck.below(plan.street_count) },
      is_forward: luck.chance(0.5),
    }

    put_plow(edit town, id, if id == 1 { lane.moved(F32(luck.below(100))) } else { end_of(lane) })
  }

  before = copy town
  town.run(longest_step)
  expect_fair_hand_over(before, town, before.plows[1])
}
