import ./condition { all_quiet }
import ./helpers { arriving, at, bridges, drifts_on, north_bridge, snow_on, street_east_of }
import ./plows { Plow }
import ./road { Place }
import ./staging { with_cars_left }
import ./step_model { drive_to }
import ./town { Town, longest_step, set_plows, set_snow, set_trips }

const corner = plan.junction(1, 2)

pub fn with_claim(plow: PlowId, street: StreetId) -> Board {
  var board = Board()
  board.jobs[plow] = street
  board
}

const west = street_east_of(0, 2)
const east = street_east_of(1, 2)
const far = street_east_of(9, 6)

test "the deeper street goes first, and the next plow takes the other" {
  var board = Board()
  lying = drifts_on([(west, 600), (east, 900)])
  expect [0, 1, 2].map(plow => board.assign(plow, corner, lying, all_quiet())) == [east, west, none]
  expect board.jobs[..3] == [east, west, none]
}

test "a shallower street goes first if it would free more trips" {
  var board = Board(), conditions = all_quiet()
  conditions[west].trips = 8
  expect board.assign(0, corner, drifts_on([(west, 600), (east, 900)]), conditions) == west
}

test "of two streets that are as deep and as busy, the nearer goes first" {
  for (start, nearer) in [(corner, west), (plan.junction(9, 5), far)] {
    var board = Board()
    _ = board.assign(0, start, drifts_on([(west, 900), (far, 900)]), all_quiet())
    expect board.jobs[0] == nearer
  }
}

test "a street with a stuck car goes before one that's only deep" {
  var board = Board(), conditions = all_quiet()
  conditions[east].is_blocked = true
  expect board.assign(0, corner, drifts_on([(west, 2000)]), conditions) == east
}

test "a far, shallow priority street goes before a near, deep and busy one" {
  var board = Board(), conditions = all_quiet()
  conditions[west] = Condition { is_blocked: true, trips: 200 }
  board.paint(far, each(Coat.lasting, Coat.once))
  first = board.assign(0, corner, drifts_on([(west, 9000), (far, 500)]), conditions)
  expect board.jobs[0] == far
  expect first is some(street) and street != west and plan.streets[street].touches(corner)
}

test "plows rank the two kinds of paint alike" {
  (nearer, farther) = each((Coat.once, Coat.lasting), (Coat.lasting, Coat.once))
  var board = Board()
  board.paint(east, nearer)
  board.paint(far, farther)
  _ = board.assign(0, corner, drifts_on([(east, 900), (far, 900)]), all_quiet())
  expect board.jobs[0] == east
}

test "a priority street with only a dusting can wait" {
  var board = Board()
  board.paint(east, :lasting)
  expect board.assign(0, corner, drifts_on([(west, 500), (east, 499)]), all_quiet()) == west
}

test "with stuck cars on every bridge, a plow clears a bridge and not the priority street beyond" {
  var board = Board(), conditions = all_quiet()
  for bridge in bridges { conditions[bridge].is_blocked = true }
  board.paint(far, :lasting)
  _ = board.assign(0, corner, drifts_on([(far, 2000)]), conditions)
  expect board.jobs[0] == north_bridge
}

const overdue = Condition { is_blocked: true, has_overdue: true }

test "a far overdue car goes before a near, deep and busy street that has a stuck car" {
  var board = Board(), conditions = all_quiet()
  (conditions[west], conditions[far]) = (Condition { is_blocked: true, trips: 200 }, overdue)
  for plow in 0..2 {
    _ = board.assign(plow, corner, drifts_on([(west, 9000)]), conditions)
  }

  expect board.jobs[..2] == [far, west]
}

test "the paint goes before an overdue car, and an overdue car on the paint before both" {
  var board = Board(), conditions = all_quiet()
  (conditions[west], conditions[far]) = (overdue, overdue)
  conditions[east].trips = 200
  coat = each(Coat.lasting, Coat.once)
  for street in [east, far] { board.paint(street, coat) }
  for plow in 0..3 {
    _ = board.assign(plow, corner, drifts_on([(east, 9000)]), conditions)
  }

  expect board.jobs[..3] == [far, east, west]
}

test "an overdue car that no drive leads to is passed over" {
  var board = Board(), conditions = all_quiet()
  for bridge in bridges { conditions[bridge].is_blocked = true }
  conditions[far] = overdue
  _ = board.assign(0, corner, Snow(), conditions)
  expect board.jobs[0] == north_bridge
}

// What each plow picks, if these are the only ones out and they're all about to.
fn picks(take town: Town, choosers: [Place]) -> List<StreetId?> {
  set_plows(edit town, List.filled_by(choosers.size, id => Plow { id, place: choosers[id] }))
  town.run(longest_step)
  town.board.jobs[..choosers.size]
}

test "a plow leaves a deep, busy street for a car eight blocks off, once the car is overdue" {
  (deep, quiet) = (street_east_of(1, 1), street_east_of(9, 1))
  for (minute, pick) in [(at(6, 49), deep), (at(6, 50), quiet)] {
    var town = with_cars_left([(at(5, 50), quiet)], minute)
    set_snow(edit town, snow_on([deep], 3000))
    set_trips(edit town, deep, 40)
    expect picks(town, [arriving((0, 1), (1, 1))]) == [pick]
  }
}

test "of two overdue cars, the nearer goes first, and the next plow takes the older" {
  (near, older) = (street_east_of(3, 1), street_east_of(7, 1))
  var town = with_cars_left([(at(5, 0), older), (at(6, 50), near)], at(8, 0))
  set_snow(edit town, snow_on([older], 3000))
  set_trips(edit town, older, 40)
  second = each(arriving((1, 0), (1, 1)), arriving((1, 1), (0, 1)))
  expect picks(town, [arriving((0, 1), (1, 1)), second]) == [near, older]
}

test "of two overdue cars, a plow takes the one with the shorter drive, however close it is" {
  set_time_limit(120s)
  chooser = arriving((4, 4), (5, 4))
  opening = Town(1)

  // Streets that are next to each other in this order are often within a pace of a tie.
  by_drive = List
    .filled_by(plan.street_count, id => id)
    .sorted_by(id => drive_to(opening, id, chooser) else 0)
  for k in 1..by_drive.size {
    pair = [by_drive[k - 1], by_drive[k]]
    town = with_cars_left(pair.map(street => (at(4, 1), street)), at(5, 1))
    shortest =
      pair.filter_map(street => drive_to(town, street, chooser)).min() else panic("one is in reach")
    expect picks(town, [chooser])[0] is some(job)
      and drive_to(town, job, chooser) is some(paces)
      and paces < shortest + 0.02
  }
}
