// A slow, plain model of the town's rules, which judges each step by the town before it and after.
// It finds its own ways, and not by the search that it checks.
import random
import shading { vec2 }
import ./dispatch { Coat }
import ./places
import ./plan { StreetId }
import ./plows { Plow }
import ./road { Place }
import ./town { Town, longest_step }

// The junctions that a plow can get to, found without the search that plows use.
fn within_reach(town: Town, start: plan.JunctionId) -> Set<plan.JunctionId> {
  var reached = Set.of([start]), size_before = 0
  while reached.size > size_before {
    size_before = reached.size
    for id, street in plan.streets {
      if (reached.has(street.from) or reached.has(street.to)) and not is_blocked(town, id) {
        reached.add(street.from)
        reached.add(street.to)
      }
    }
  }

  reached
}

fn is_blocked(town: Town, street: StreetId) -> Bool {
  town.traffic.drivers.any(each => each.car.state is :stuck(place) and place.street == street)
}

// If a plow has just picked an ordinary street, no priority street was left waiting for it. Plows
// pick one after another in a step, so this only blames a street that waited all through it.
fn expect_fair_pick(before: Town, after: Town, plow: Plow) {
  job = after.board.jobs[plow.id] else return
  if before.board.is_priority(job) or not plow.place.is_at_end() { return }
  if after.plows[plow.id].place.is_at_end() { return }
  reached = within_reach(before, plow.place.junction_ahead())
  for id, street in plan.streets {
    if not before.board.is_priority(id)
        or not (reached.has(street.from) or reached.has(street.to)) {
      continue
    }

    is_claimed =
      after.board.jobs.has(id) or (before.board.jobs.has(id) and before.board.jobs[plow.id] != id)
    expect is_claimed
      or [before, after].any(town => town.snow.depth(id) < 500 and not is_blocked(town, id))
  }
}

// The paces from each junction to the nearer end of a street, by streets that have no stuck car.
fn paces_to(town: Town, goal: plan.Street) -> List<F32> {
  var paces =
    List.filled_by(plan.junction_count, id => F32(if goal.touches(id) { 0 } else { 99_999 }))
  open = List.filled_by(plan.street_count, id => not is_blocked(town, id))
  loop {
    before = copy paces
    for id, street in plan.streets {
      if not open[id] { continue }
      paces[street.from] = min(paces[street.from], paces[street.to] + street.length)
      paces[street.to] = min(paces[street.to], paces[street.from] + street.length)
    }

    if paces == before { return paces }
  }
}

pub fn drive_to(town: Town, street: StreetId, from: Place) -> F32? {
  onward = paces_to(town, plan.streets[street])[from.junction_ahead()]
  if onward < 99_999 { from.length() - from.traveled + onward } else { none }
}

// If a plow freed a car in this step, there's no telling whether another went before it or after.
fn has_freed_a_car(before: Town, after: Town) -> Bool {
  for k, each in before.traffic.drivers {
    if each.car.state is :stuck(_) and after.traffic.drivers[k].car.state is not :stuck(_) {
      return true
    }
  }

  false
}

// Whether a car on this street has been stuck for an hour. `since` is the test's own record.
fn has_overdue(town: Town, since: Map<Size, Int>, street: StreetId) -> Bool {
  since.any(
    (number, minute) => town.traffic.drivers[number].car.is_stuck_on(street)
      and town.day.minute() - minute >= 60
  )
}

// Keeps the minute since which each stuck car has been stuck.
fn note_stuck(town: Town, edit since: Map<Size, Int>) {
  for number, each in town.traffic.drivers {
    if each.car.state is :stuck(_) {
      _ = since.get_or_insert(number, town.day.minute())
    } else {
      _ = since.swap_remove(number)
    }

    expect each.car.is_overdue(town.day.minute())
      == (since.get(number) is some(minute) and town.day.minute() - minute >= 60)
  }
}

// If an overdue car was left waiting for a plow that has just picked, then the plow took better
// paint, or a nearer overdue car.
fn expect_overdue_first(before: Town, after: Town, plow: Plow, since: Map<Size, Int>) {
  if not plow.place.is_at_end() or has_freed_a_car(before, after) { return }
  if after.plows[plow.id].dig is not none { return }
  for street in 0..plan.street_count {
    is_claimed = after.board.jobs.has(street)
      or (before.board.jobs.has(street) and before.board.jobs[plow.id] != street)
    if is_claimed or not has_overdue(before, since, street) { continue }
    drive = drive_to(before, street, plow.place) else continue

    // A later plow may have taken the claim off this one.
    expect not after.plows[plow.id].place.is_at_end()
    job = after.board.jobs[plow.id] else continue
    if before.board.is_priority(job) and not before.board.is_priority(street) { continue }
    expect has_overdue(before, since, job)
    expect drive_to(before, job, plow.place) is some(paces) and paces < drive + 0.02
  }
}

// A plow that has just picked a street turns into it, or else takes a shortest way there.
fn expect_heading_for_pick(before: Town, after: Town, plow: Plow) {
  job = after.board.jobs[plow.id] else return
  now = after.plows[plow.id].place
  if not plow.place.is_at_end() or now.is_at_end() or has_freed_a_car(before, after) { return }
  (junction, paces) = (plow.place.junction_ahead(), paces_to(before, plan.streets[job]))
  if paces[junction] == 0 {
    expect now.street == job
  } else {
    // Plows round each street down to whole paces, and no way has as many as twenty streets.
    expect now.length() + paces[now.junction_ahead()] < paces[junction] + 20
  }
}

// Between junctions, a plow loses its claim just when one that picks has over 60 paces less to
// drive.
pub fn expect_fair_hand_over(before: Town, after: Town, holder: Plow) {
  street = before.board.jobs[holder.id] else return
  if holder.place.is_at_end() or has_freed_a_car(before, after) { return }
  has_kept = after.board.jobs[holder.id] == street
  var lead: F32 = 0
  for chooser in before.plows {
    if not chooser.place.is_at_end() or holder.place.street == street { continue }
    rival = drive_to(before, street, chooser.place) else continue

    // Plows take turns, so the holder may have moved by the time that this one picks.
    place = if holder.id < chooser.id { after.plows[holder.id].place } else { holder.place }
    lead = max(lead, (drive_to(before, street, place) else 99_999) - rival)
  }

  // Within a fiftieth of a pace, it's down to rounding.
  expect if has_kept { lead < 60.02 } else { lead > 59.98 }
}

fn has_passed(car: Place, was: Place, now: Place) -> Bool {
  was.street == car.street
    and now.shares_lane(was)
    and now.distance_to(car.along()) < 0 <= was.distance_to(car.along())
}

// Only a car in the other lane can get by.
fn expect_nothing_passed_a_stuck_car(before: Town, after: Town) {
  for each in before.traffic.drivers {
    :stuck(car) = each.car.state else continue
    for k, plow in before.plows { expect not has_passed(car, plow.place, after.plows[k].place) }
    for k, truck in before.trucks {
      expect not has_passed(car, truck.place, after.trucks[k].place)
    }

    for k, other in before.traffic.drivers {
      if other.car.state is :driving(was) and after.traffic.drivers[k].car.state is :driving(now) {
        expect not (was.shares_lane(car) and has_passed(car, was, now))
      }
    }
  }
}

fn expect_still_behind(was: [Place], now: [Place], was_ahead: [Place], now_ahead: [Place]) {
  for k, follower in was {
    for j, leader in was_ahead {
      if [leader, now[k], now_ahead[j]].all(place => place.shares_lane(follower))
          and follower.traveled < leader.traveled {
        expect now[k].traveled <= now_ahead[j].traveled
      }
    }
  }
}

// Cars queue behind plows and trucks, trucks behind plows, and plows behind each other.
fn expect_no_overtaking(before: Town, after: Town) {
  (blades, blades_now) = (before.plows.map(plow => plow.place), after.plows.map(plow => plow.place))
  (beds, beds_now) =
    (before.trucks.map(truck => truck.place), after.trucks.map(truck => truck.place))
  var cars = List<Place>(), cars_now = List<Place>()
  for k, each in before.traffic.drivers {
    if each.car.state is :driving(was) and after.traffic.drivers[k].car.state is :driving(now) {
      cars.push(was)
      cars_now.push(now)
    }
  }

  expect_still_behind(cars, cars_now, blades + beds, blades_now + beds_now)
  expect_still_behind(beds + blades, beds_now + blades_now, blades, blades_now)
}

fn expect_only_finished_paint_gone(before: Town, after: Town) {
  var coats = copy before.board.coats
  for plow in before.plows {
    (street, now) = (plow.place.street, after.plows[plow.id].place)
    has_arrived = plow.place.traveled < now.traveled and now.traveled == plan.streets[street].length
    if has_arrived and coats[street] == :once and not is_blocked(after, street) {
      coats[street] = :bare
    }
  }

  expect after.board.coats == coats
}

// A call is answered just when its ambulance goes from the street by that home into the driveway.
fn expect_calls_answered_in_person(before: Town, after: Town) {
  for k, call in before.log.calls {
    :taken(number) = call.progress else continue
    (was, now) = (before.traffic.drivers[number].car.state, after.traffic.drivers[number].car.state)
    if now is :parked and was is :driving(place) | :stuck(place) {
      expect (place.point() - places.homes[call.home].at).length() < 55
      expect after.log.calls[k].progress == :answered(after.day.minute())
    } else {
      expect after.log.calls[k] == call
    }
  }
}

fn watch(edit town: Town, edit since: Map<Size, Int>, steps: Size) {
  for _ in 0..steps {
    before = copy town
    town.run(longest_step)
    for plow in before.plows {
      expect_fair_pick(before, town, plow)
      expect_overdue_first(before, town, plow, since)
      expect_heading_for_pick(before, town, plow)
      expect_fair_hand_over(before, town, plow)
    }

    note_stuck(town, edit since)
    expect_nothing_passed_a_stuck_car(before, town)
    expect_no_overtaking(before, town)
    expect_only_finished_paint_gone(before, town)
    expect_calls_answered_in_person(before, town)
    expect town.snow.hauled == town.dumped + town.trucks.sum(truck => truck.load)
  }
}

test "the rules hold all morning, while the supervisor paints and drags at random" {
  set_time_limit(120s)
  seed = each(1, 2, 3)
  var town = Town(seed), luck = random.new(seed), since = Map<Size, Int>()
  for _ in 0..90 {
    town.paint(luck.below(plan.street_count), Coat.all[luck.below(3)])
    (x, y) = luck.float32_pair()
    if luck.chance(0.2) { town.put_cloud(luck.below(4), vec2(x, y).times(plan.size)) }
    watch(edit town, edit since, 20)
  }

  expect town.snow.fallen == town.snow.road.sum() + town.snow.bank.sum() + town.snow.hauled
  expect town.dumped > 0 and town.log.calls.size == 3
}
