import random
import shading { vec2 }
import ./helpers {
  ambulances_of, arriving, at, bridges, commuter, commuters_of, end_of, first_ambulance, first_bay,
  north_bridge, partway_along, second_ambulance, snow_on, street_east_of,
}
import ./legs { Leg }
import ./places
import ./plows { Dig }
import ./road { Place }

// The junctions that a plow can get to, found without the search that plows use.
fn within_reach(town: Town, start: plan.JunctionId) -> Set<plan.JunctionId> {
  var reached = Set.of([start]), size_before = 0
  while reached.size > size_before {
    size_before = reached.size
    for id, street in plan.streets {
      if (reached.has(street.from) or reached.has(street.to)) and not is_blocked(town, id) {
        reached.add(street.from)
        reached.add(street.to)
      }
    }
  }

  reached
}

fn is_blocked(town: Town, street: StreetId) -> Bool {
  town.traffic.drivers.any(each => each.car.state is :stuck(place) and place.street == street)
}

// If a plow has just picked an ordinary street, no priority street was left waiting for it. Plows
// pick one after another in a step, so this only blames a street that waited all through it.
fn expect_fair_pick(before: Town, after: Town, plow: Plow) {
  job = after.board.jobs[plow.id] else return
  if before.board.is_priority(job) or not plow.place.is_at_end() { return }
  if after.plows[plow.id].place.is_at_end() { return }
  reached = within_reach(before, plow.place.junction_ahead())
  for id, street in plan.streets {
    if not before.board.is_priority(id)
        or not (reached.has(street.from) or reached.has(street.to)) {
      continue
    }

    is_claimed =
      after.board.jobs.has(id) or (before.board.jobs.has(id) and before.board.jobs[plow.id] != id)
    expect is_claimed
      or [before, after].any(town => town.snow.depth(id) < 500 and not is_blocked(town, id))
  }
}

// The paces from each junction to the nearer end of a street, by streets that have no stuck car.
fn paces_to(town: Town, goal: plan.Street) -> List<F32> {
  var paces =
    List.filled_by(plan.junction_count, id => F32(if goal.touches(id) { 0 } else { 99_999 }))
  open = List.filled_by(plan.street_count, id => not is_blocked(town, id))
  loop {
    before = copy paces
    for id, street in plan.streets {
      if not open[id] { continue }
      paces[street.from] = min(paces[street.from], paces[street.to] + street.length)
      paces[street.to] = min(paces[street.to], paces[street.from] + street.length)
    }

    if paces == before { return paces }
  }
}

fn drive_to(town: Town, street: StreetId, from: Place) -> F32? {
  onward = paces_to(town, plan.streets[street])[from.junction_ahead()]
  if onward < 99_999 { from.length() - from.traveled + onward } else { none }
}

// If a plow freed a car in this step, there's no telling whether another went before it or after.
fn has_freed_a_car(before: Town, after: Town) -> Bool {
  for k, each in before.traffic.drivers {
    if each.car.state is :stuck(_) and after.traffic.drivers[k].car.state is not :stuck(_) {
      return true
    }
  }

  false
}

// Whether a car on this street has been stuck for an hour. `since` is the test's own record.
fn has_overdue(town: Town, since: Map<Size, Int>, street: StreetId) -> Bool {
  since.any(
    (number, minute) => town.traffic.drivers[number].car.is_stuck_on(street)
      and town.day.minute() - minute >= 60
  )
}

// Keeps the minute since which each stuck car has been stuck.
fn note_stuck(town: Town, edit since: Map<Size, Int>) {
  for number, each in town.traffic.drivers {
    if each.car.state is :stuck(_) {
      _ = since.get_or_insert(number, town.day.minute())
    } else {
      _ = since.swap_remove(number)
    }

    expect each.car.is_overdue(town.day.minute())
      == (since.get(number) is some(minute) and town.day.minute() - minute >= 60)
  }
}

// If an overdue car was left waiting for a plow that has just picked, then the plow took better
// paint, or a nearer overdue car.
fn expect_overdue_first(before: Town, after: Town, plow: Plow, since: Map<Size, Int>) {
  if not plow.place.is_at_end() or has_freed_a_car(before, after) { return }
  if after.plows[plow.id].dig is not none { return }
  for street in 0..plan.street_count {
    is_claimed = after.board.jobs.has(street)
      or (before.board.jobs.has(street) and before.board.jobs[plow.id] != street)
    if is_claimed or not has_overdue(before, since, street) { continue }
    drive = drive_to(before, street, plow.place) else continue

    // A later plow may have taken the claim off this one.
    expect not after.plows[plow.id].place.is_at_end()
    job = after.board.jobs[plow.id] else continue
    if before.board.is_priority(job) and not before.board.is_priority(street) { continue }
    expect has_overdue(before, since, job)
    expect drive_to(before, job, plow.place) is some(paces) and paces < drive + 0.02
  }
}

// A plow that has just picked a street turns into it, or else takes a shortest way there.
fn expect_heading_for_pick(before: Town, after: Town, plow: Plow) {
  job = after.board.jobs[plow.id] else return
  now = after.plows[plow.id].place
  if not plow.place.is_at_end() or now.is_at_end() or has_freed_a_car(before, after) { return }
  (junction, paces) = (plow.place.junction_ahead(), paces_to(before, plan.streets[job]))
  if paces[junction] == 0 {
    expect now.street == job
  } else {
    // Plows round each street down to whole paces, and no way has as many as twenty streets.
    expect now.length() + paces[now.junction_ahead()] < paces[junction] + 20
  }
}

// Between junctions, a plow loses its claim just when one that picks has over 60 paces less to
// drive.
fn expect_fair_hand_over(before: Town, after: Town, holder: Plow) {
  street = before.board.jobs[holder.id] else return
  if holder.place.is_at_end() or has_freed_a_car(before, after) { return }
  has_kept = after.board.jobs[holder.id] == street
  var lead: F32 = 0
  for chooser in before.plows {
    if not chooser.place.is_at_end() or holder.place.street == street { continue }
    rival = drive_to(before, street, chooser.place) else continue

    // Plows take turns, so the holder may have moved by the time that this one picks.
    place = if holder.id < chooser.id { after.plows[holder.id].place } else { holder.place }
    lead = max(lead, (drive_to(before, street, place) else 99_999) - rival)
  }

  // Within a fiftieth of a pace, it's down to rounding.
  expect if has_kept { lead < 60.02 } else { lead > 59.98 }
}

fn has_passed(car: Place, was: Place, now: Place) -> Bool {
  was.street == car.street
    and now.shares_lane(was)
    and now.distance_to(car.along()) < 0 <= was.distance_to(car.along())
}

// Only a car in the other lane can get by.
fn expect_nothing_passed_a_stuck_car(before: Town, after: Town) {
  for each in before.traffic.drivers {
    :stuck(car) = each.car.state else continue
    for k, plow in before.plows { expect not has_passed(car, plow.place, after.plows[k].place) }
    for k, truck in before.trucks {
      expect not has_passed(car, truck.place, after.trucks[k].place)
    }

    for k, other in before.traffic.drivers {
      if other.car.state is :driving(was) and after.traffic.drivers[k].car.state is :driving(now) {
        expect not (was.shares_lane(car) and has_passed(car, was, now))
      }
    }
  }
}

fn expect_still_behind(was: [Place], now: [Place], was_ahead: [Place], now_ahead: [Place]) {
  for k, follower in was {
    for j, leader in was_ahead {
      if [leader, now[k], now_ahead[j]].all(place => place.shares_lane(follower))
          and follower.traveled < leader.traveled {
        expect now[k].traveled <= now_ahead[j].traveled
      }
    }
  }
}

// Cars queue behind plows and trucks, trucks behind plows, and plows behind each other.
fn expect_no_overtaking(before: Town, after: Town) {
  (blades, blades_now) = (before.plows.map(plow => plow.place), after.plows.map(plow => plow.place))
  (beds, beds_now) =
    (before.trucks.map(truck => truck.place), after.trucks.map(truck => truck.place))
  var cars = List<Place>(), cars_now = List<Place>()
  for k, each in before.traffic.drivers {
    if each.car.state is :driving(was) and after.traffic.drivers[k].car.state is :driving(now) {
      cars.push(was)
      cars_now.push(now)
    }
  }

  expect_still_behind(cars, cars_now, blades + beds, blades_now + beds_now)
  expect_still_behind(beds + blades, beds_now + blades_now, blades, blades_now)
}

fn expect_only_finished_paint_gone(before: Town, after: Town) {
  var coats = copy before.board.coats
  for plow in before.plows {
    (street, now) = (plow.place.street, after.plows[plow.id].place)
    has_arrived = plow.place.traveled < now.traveled and now.traveled == plan.streets[street].length
    if has_arrived and coats[street] == :once and not is_blocked(after, street) {
      coats[street] = :bare
    }
  }

  expect after.board.coats == coats
}

// A call is answered just when its ambulance goes from the street by that home into the driveway.
fn expect_calls_answered_in_person(before: Town, after: Town) {
  for k, call in before.log.calls {
    :taken(number) = call.progress else continue
    (was, now) = (before.traffic.drivers[number].car.state, after.traffic.drivers[number].car.state)
    if now is :parked and was is :driving(place) | :stuck(place) {
      expect (place.point() - places.homes[call.home].at).length() < 55
      expect after.log.calls[k].progress == :answered(after.day.minute())
    } else {
      expect after.log.calls[k] == call
    }
  }
}

fn watch(edit town: Town, edit since: Map<Size, Int>, steps: Size) {
  for _ in 0..steps {
    before = copy town
    town.step(longest_step)
    for plow in before.plows {
      expect_fair_pick(before, town, plow)
      expect_overdue_first(before, town, plow, since)
      expect_heading_for_pick(before, town, plow)
      expect_fair_hand_over(before, town, plow)
    }

    note_stuck(town, edit since)
    expect_nothing_passed_a_stuck_car(before, town)
    expect_no_overtaking(before, town)
    expect_only_finished_paint_gone(before, town)
    expect_calls_answered_in_person(before, town)
    expect town.snow.hauled == town.dumped + town.trucks.sum(truck => truck.load)
  }
}

test "the rules hold all morning, while the supervisor paints and drags at random" {
  set_time_limit(120s)
  seed = each(1, 2, 3)
  var town = Town(seed), luck = random.new(seed), since = Map<Size, Int>()
  for _ in 0..90 {
    town.paint(luck.below(plan.street_count), Coat.all[luck.below(3)])
    (x, y) = luck.float32_pair()
    if luck.chance(0.2) { town.put_cloud(luck.below(4), vec2(x, y).times(plan.size)) }
    watch(edit town, edit since, 20)
  }

  expect town.snow.fallen == town.snow.road.sum() + town.snow.bank.sum() + town.snow.hauled
  expect town.dumped > 0 and town.log.calls.size == 3
}

pub fn at_work(town: Town) -> List<Size> { town.mornings.map(morning => morning.at_work) }

test "left alone for three days, the town neither seizes up nor beats the storm" {
  set_time_limit(120s)
  var town = Town(3)
  town.run(900)
  expect town.mornings.size == 3 and at_work(town).all(arrived => 120 < arrived < 200)
  expect town.snow.bank.sum() < town.snow.hauled
}

test "left alone for twenty nights, the town averages at least 160 at work" {
  set_time_limit(480s)
  var town = Town(1)
  while town.mornings.size < 20 { town.run(10) }
  expect at_work(town).sum() >= 160 * 20
}

test "dragging the clouds out of town gets more people to work" {
  set_time_limit(120s)
  var left_alone = Town(1), tended = Town(1)
  left_alone.run(181)
  for _ in 0..19 {
    for id in 0..weather.cloud_count { tended.put_cloud(id, vec2(-40, 0)) }
    tended.run(10)
  }

  expect at_work(tended) == [200] and at_work(left_alone)[0] < 195
}

test "a buried street in a far corner is cleared sooner for being painted" {
  corner = plan.nearest_street(plan.bend(9.5, 7))
  var painted = Town(1), plain = Town(1)
  painted.paint(corner, :lasting)
  for _ in 0..600 {
    if painted.snow.depth(corner) < 900 { break }
    painted.run(0.1)
    plain.run(0.1)
  }

  expect painted.snow.depth(corner) < 900 <= plain.snow.depth(corner)
}

test "each day's count is taken at nine, of the cars that have parked at work that day" {
  set_time_limit(120s)
  var town = Town(2), counts = List<Size>()
  for nine in [9.0, 33.0] {
    var been_away = Set<Size>()
    while town.day.hours < nine {
      expect at_work(town) == counts
      town.step(longest_step)
      if town.day.hours < nine - 9.0 { continue }
      for k, each in commuters_of(town.traffic.drivers) {
        if not each.is_parked_at(:work) { been_away.add(k) }
      }
    }

    drivers = town.traffic.drivers
    counts.push(been_away.count(k => drivers[k].is_parked_at(:work)))
    expect at_work(town) == counts

    // Some are still on their way, so a count that took them in would be different.
    expect drivers.any(each => each.car.state is :driving(_))
  }
}

test "left alone for two days, no car is freed before a crew has spent its time on that car" {
  set_time_limit(120s)
  var town = Town(each(5, 13)), steps_at_blade = List.filled(second_ambulance + 1, 0), freed = 0
  for _ in 0..5000 {
    before = copy town
    town.step(longest_step)
    for number, each in before.traffic.drivers {
      if before.plows.any(plow => each.car.blocks(plow.place)) { steps_at_blade[number] += 1 }
      if each.car.state is :stuck(_) and town.traffic.drivers[number].car.state is not :stuck(_) {
        expect steps_at_blade[number] >= 35
        (steps_at_blade[number], freed) = (0, freed + 1)
      }
    }
  }

  expect freed > 20
}

test "a frame of any length is cut into short steps, and none of it is lost" {
  seconds: F32 = each(0, 1e-30, 0.016, 0.1, 0.100001, 0.19, 0.75)
  var town = Town(1)
  town.run(seconds)
  expect ((town.day.hours - 4.0) * 36.0 - F64(seconds)).abs() < 1e-6
}

test "a plow waits behind another whose crew is digging" {
  var town = Town(1)
  start = Place { street: 20, is_forward: true }
  (town.plows[0].place, town.plows[1].place) = (start.moved(50), start)
  traffic.strand(edit town.traffic, 0, start.moved(70))
  town.run(3)
  expect town.plows[0].place == start.moved(50) and 19 < town.plows[1].place.traveled <= 20
}

// Two crews face each other across a stuck car, and have been digging for this many seconds.
pub fn with_two_crews(first: F32, second: F32) -> Town {
  var town = Town(1)
  car = partway_along(20)
  traffic.strand(edit town.traffic, 0, car)
  town.plows[0] = Plow { id: 0, place: car.moved(-20), dig: Dig { car: 0, seconds: first } }
  town.plows[1] = Plow {
    id: 1,
    place: car.moved(20).turned(),
    dig: Dig { car: 0, seconds: second },
  }

  town
}

test "two trucks that leave a junction together go one behind the other" {
  var town = Town(1)
  for id in 0..2 {
    town.trucks[id].place = end_of(Place { street: 20, is_forward: true })
  }

  town.run(2)
  (first, second) = (town.trucks[0].place, town.trucks[1].place)
  expect first.shares_lane(second) and first.traveled - second.traveled > 20
}

// Those that haven't moved off yet may still be side by side.
fn expect_spaced_out(places: [Place]) {
  for k, place in places {
    for other in places[..k] {
      if place.shares_lane(other) and min(place.traveled, other.traveled) > 0 {
        expect (place.traveled - other.traveled).abs() > 20
      }
    }
  }
}

test "plows or trucks that leave any junction together keep their distance" {
  set_time_limit(120s)
  are_plows = each(true, false)
  opening = Town(1)
  for street in 0..plan.street_count by 5 {
    var town = copy opening
    waiting = end_of(Place { street, is_forward: true })
    for id in 0..5 {
      if are_plows { town.plows[id].place = waiting } else { town.trucks[id].place = waiting }
    }

    town.run(2.5)
    places = if are_plows {
      town.plows.map(plow => plow.place)
    } else {
      town.trucks.map(truck => truck.place)
    }

    is_behind_plow = not are_plows and town.plows.any(plow => plow.place.shares_lane(places[0]))
    expect is_behind_plow or places[..5].any(place => place.traveled > 30)
    expect_spaced_out(places[..5])
  }
}

// The town's ambulance has bogged down here, on its way to the first call.
pub fn with_stuck_ambulance(place: Place) -> Town {
  var town = Town { ..Town(1), day: Day { hours: 5.66 }, traffic: traffic.with_only_ambulances() }
  run_in(edit town, Snow(), 5.67)
  traffic.strand(edit town.traffic, 0, place)
  town
}

pub fn town_of_one(lone: driver.Driver) -> Town {
  Town { ..Town(1), traffic: traffic.with_only(lone) }
}

// Runs until this many hours after the first midnight, and puts the same snow back at every step.
pub fn run_in(edit town: Town, lying: Snow, until: F64) {
  while town.day.hours < until {
    town.snow = lying
    town.step(longest_step)
  }
}

// The place in the same lane from which the drive to a street is this long.
fn backed_up(town: Town, place: Place, street: StreetId, paces: F32) -> Place {
  backed = place.moved((drive_to(town, street, place) else panic("there's no way")) - paces)
  expect 0 < backed.traveled < backed.length()
  backed
}

fn keeps_claim(take town: Town, street: StreetId, holder: Place, chooser: Place) -> Bool {
  (town.plows[0].place, town.plows[1].place) = (chooser, holder)
  town.board = dispatch.with_claim(1, street)
  town.step(longest_step)
  town.board.jobs[1] == street
}

fn with_cars_stuck_on(streets: [StreetId]) -> Town {
  var town = Town(1)
  for number, street in streets {
    traffic.strand(edit town.traffic, number, partway_along(street))
  }

  town
}

fn as_crow_flies(street: StreetId, from: Place) -> F32 {
  plan.streets[street].distance_to(from.point())
}

test "a plow keeps its claim against one that's just across the river, but far off by road" {
  (town, street) = (with_cars_stuck_on([north_bridge]), street_east_of(7, 1))
  (holder, chooser) =
    (backed_up(town, arriving((7, 5), (7, 4)), street, 400), arriving((5, 2), (6, 2)))
  expect as_crow_flies(street, chooser) + 60 < as_crow_flies(street, holder)
  expect drive_to(town, street, chooser) is some(paces) and 685 < paces < 700
  expect keeps_claim(town, street, holder, chooser)
}

test "a plow hands over to one whose drive is over 60 paces shorter, even if that one looks farther" {
  (town, street, chooser) = (Town(1), street_east_of(7, 1), arriving((11, 2), (11, 1)))
  shorter = drive_to(town, street, chooser) else panic("no car is stuck")
  for (lead, keeps) in [(F32(59.95), true), (F32(60.05), false), (F32(61), false)] {
    holder = backed_up(town, arriving((10, 3), (9, 3)), street, shorter + lead)
    expect as_crow_flies(street, holder) < as_crow_flies(street, chooser)
    expect keeps_claim(town, street, holder, chooser) == keeps
  }
}

test "with a car stuck on each bridge, a claim stays on its own side of the river, or goes there" {
  (town, street) = (with_cars_stuck_on(bridges), street_east_of(7, 0))
  (opposite, far_east) = (arriving((5, 0), (6, 0)), arriving((9, 7), (10, 7)))
  expect keeps_claim(town, street, far_east.moved(-50), opposite)
  expect not keeps_claim(town, street, opposite.moved(-5), far_east)

  // Neither of these has a way there.
  expect keeps_claim(town, street, arriving((2, 7), (1, 7)).moved(-50), opposite)
}

test "wherever the plows and the stuck cars are, claims are handed over by the drive" (seed: u32) {
  var luck = random.new(seed)
  blocked = bridges.filter(_ => luck.chance(0.7))
    + List.filled_by(luck.below(40), _ => luck.below(plan.street_count))
  var town = with_cars_stuck_on(blocked)
  street = luck.below(plan.street_count)
  town.board = dispatch.with_claim(1, street)
  for id in 0..3 {
    lane = Place {
      street: if luck.chance(0.15) { street } else { luck.below(plan.street_count) },
      is_forward: luck.chance(0.5),
    }

    town.plows[id].place = if id == 1 { lane.moved(F32(luck.below(100))) } else { end_of(lane) }
  }

  before = copy town
  town.step(longest_step)
  expect_fair_hand_over(before, town, before.plows[1])
}

test "Once comes off as a plow arrives at the end, unless a car is stuck behind it" {
  (coat, has_stuck_car, left) = each(
    (Coat.lasting, false, Coat.lasting),
    (Coat.once, false, Coat.bare),
    (Coat.once, true, Coat.once),
  )

  // The plow hasn't claimed this street, and is only on its way.
  var town = Town(1)
  start = Place { street: 20, is_forward: each(true, false) }
  town.plows[0].place = start.moved(70)
  if has_stuck_car { traffic.strand(edit town.traffic, 0, start.moved(30)) }
  town.paint(20, coat)
  while not town.plows[0].place.is_at_end() {
    expect town.board.coats[20] == coat
    town.step(longest_step)
  }

  expect town.board.coats[20] == left
}

test "Once stays on a street whose end a plow was already waiting at" {
  var town = Town(1)
  town.plows[0].place = end_of(Place { street: 20, is_forward: true })
  town.paint(20, :once)
  run_in(edit town, Snow(), 4.01)
  expect town.plows[0].place.street == 20 and town.board.coats[20] == :once
}

// The hospital's street has been closed until just after nine on the second day.
pub fn with_hospital_cut_off() -> Town {
  var town = Town(1)
  run_in(edit town, snow_on([first_bay.street], 1600), 33.05)
  town
}

test "calls wait overnight for a hospital that's cut off, and the next day's go to the next town" {
  set_time_limit(120s)
  var town = with_hospital_cut_off()
  expect town.log.calls.map(call => call.progress) == [
    :taken(first_ambulance),
    :taken(second_ambulance),
    :waiting,
    :next_town,
    :next_town,
    :next_town,
  ]
  expect ambulances_of(town.traffic.drivers)
    .all(each => each.car.state == :parked and not each.is_at_caller() and each.is_held())

  // The first one back takes the third call.
  while town.log.calls[2].progress == :waiting {
    expect not town.traffic.drivers.any(each => each.is_idle())
    run_in(edit town, Snow(), town.day.hours + 0.001)
  }

  expect town.log.calls[2].progress is :taken(number)
    and town.log.calls[number - first_ambulance].progress is :answered(_)
  run_in(edit town, Snow(), 48.0)
  expect town.log.calls[..3].all(call => call.progress is :answered(_) and not call.is_in_time())
  expect town.mornings.map(morning => morning.in_time) == [0, 0]
}

test "on clear streets, all three of a morning's calls are in time" {
  var town = Town(1)
  run_in(edit town, Snow(), 9.0)
  expect town.mornings.map(morning => morning.in_time) == [3]
}

// The totals of forty mornings. An attentive supervisor paints the routes' closed streets with
// Once.
fn forty_mornings(is_attentive: Bool) -> Morning {
  var town = Town(1)
  while town.mornings.size < 40 {
    town.run(5)
    for leg in town.traffic.routes() {
      if is_attentive and leg.is_closed { town.paint(leg.from.street, :once) }
    }
  }

  Morning { at_work: at_work(town).sum(), in_time: town.mornings.sum(morning => morning.in_time) }
}

test "over forty mornings, Once on the routes' closed streets gets ten more calls in time" {
  set_time_limit(900s)
  (alone, tended) = (forty_mornings(false), forty_mornings(true))
  expect tended.in_time >= alone.in_time + 10
  expect tended.at_work > alone.at_work - 10 * 40 and alone.at_work >= 160 * 40
}

test "a stuck ambulance waits behind the paint, and keeps its place and its call until it's dug out" {
  (drift, painted) = (partway_along(street_east_of(3, 2)), street_east_of(9, 6))
  var town = with_stuck_ambulance(drift)
  town.plows[0].place = arriving((2, 2), (3, 2))
  (town.board, town.snow) = (Board(), snow_on([painted], 600))
  town.paint(painted, :once)
  town.step(longest_step)
  expect town.board.jobs[0] == painted

  var steps_dug = 0
  while town.traffic.drivers[0].car.state == :stuck(drift) {
    town.step(longest_step)
    expect town.log.calls[0].progress == :taken(0)
    if town.plows.any(plow => plow.dig is not none) {
      steps_dug += 1
      expect town.traffic.routes()[0] is Leg { is_closed: true, .. }
    }
  }

  // In the last step, the dig is over.
  expect 35 <= steps_dug + 1 <= 36
}

// Runs a town on clear streets, with no plows out, until its clock first shows this minute.
pub fn run_unplowed(edit town: Town, until: Int) {
  fleet = replace(edit town.plows, [])
  while town.day.minute() < until {
    town.snow = Snow()
    town.step(longest_step)
  }

  town.plows = fleet
}

// Each of these cars bogs down on its street at its minute, and no other car is out.
pub fn with_cars_left(strandings: [(Int, StreetId)], until: Int) -> Town {
  sleeper = commuter(leaves: 23.0, returns: 23.5)
  var town = Town { ..Town(1), traffic: traffic.with_all(List.filled(strandings.size, sleeper)) }
  for number, (minute, street) in strandings {
    run_unplowed(edit town, minute)
    traffic.strand(edit town.traffic, number, partway_along(street))
  }

  run_unplowed(edit town, until)
  town
}

// What each plow picks, if these are the only ones out and they're all about to.
fn picks(take town: Town, choosers: [Place]) -> List<StreetId?> {
  town.plows = List.filled_by(choosers.size, id => Plow { id, place: choosers[id] })
  town.step(longest_step)
  town.board.jobs[..choosers.size]
}

test "a plow leaves a deep, busy street for a car eight blocks off, once the car is overdue" {
  (deep, quiet) = (street_east_of(1, 1), street_east_of(9, 1))
  for (minute, pick) in [(at(6, 49), deep), (at(6, 50), quiet)] {
    var town = with_cars_left([(at(5, 50), quiet)], minute)
    town.snow = snow_on([deep], 3000)
    traffic.set_trips(edit town.traffic, deep, 40)
    expect picks(town, [arriving((0, 1), (1, 1))]) == [pick]
  }
}

test "of two overdue cars, the nearer goes first, and the next plow takes the older" {
  (near, far) = (street_east_of(3, 1), street_east_of(7, 1))
  var town = with_cars_left([(at(5, 0), far), (at(6, 50), near)], at(8, 0))
  town.snow = snow_on([far], 3000)
  traffic.set_trips(edit town.traffic, far, 40)
  second = each(arriving((1, 0), (1, 1)), arriving((1, 1), (0, 1)))
  expect picks(town, [arriving((0, 1), (1, 1)), second]) == [near, far]
}

test "of two overdue cars, a plow takes the one with the shorter drive, however close it is" {
  set_time_limit(120s)
  chooser = arriving((4, 4), (5, 4))
  opening = Town(1)

  // Streets that are next to each other in this order are often within a pace of a tie.
  by_drive = List
    .filled_by(plan.street_count, id => id)
    .sorted_by(id => drive_to(opening, id, chooser) else 0)
  for k in 1..by_drive.size {
    pair = [by_drive[k - 1], by_drive[k]]
    town = with_cars_left(pair.map(street => (at(4, 1), street)), at(5, 1))
    shortest =
      pair.filter_map(street => drive_to(town, street, chooser)).min() else panic("one is in reach")
    expect picks(town, [chooser])[0] is some(job)
      and drive_to(town, job, chooser) is some(paces)
      and paces < shortest + 0.02
  }
}

// For how many seconds each car was stuck, with those that still are at the end.
fn waits_over(edit town: Town, mornings: Size) -> List<F32> {
  var waits = List<F32>(), steps = List.filled(town.traffic.drivers.size, 0)
  while town.mornings.size < mornings {
    town.step(longest_step)
    for number, each in town.traffic.drivers {
      if each.car.state is :stuck(_) {
        steps[number] += 1
      } else if steps[number] > 0 {
        waits.push(F32(replace(edit steps[number], 0)) * longest_step)
      }
    }
  }

  waits + steps.filter(count => count > 0).map(count => F32(count) * longest_step)
}

test "left alone for forty mornings, under one stuck car in a hundred waits over 72 seconds" {
  set_time_limit(600s)
  var town = Town(1)
  waits = waits_over(edit town, 40)
  expect waits.count(seconds => seconds > 72) * 100 < waits.size
  expect at_work(town).sum() >= 160 * 40
}
