// The twelve plows. A blade is always down, so a plow also clears the streets on its way.
import shading { mix, saturate }
import ./car { Car, is_at_blade }
import ./condition { Conditions }
import ./day { Tick }
import ./dispatch { Board, Coat, PlowId }
import ./driver { Driver, is_freed }
import ./drives { Drives }
import ./plan { StreetId }
import ./road { Place }
import ./snow { Snow }
import ./traffic { Traffic }

const top_speed: F32 = 38
const speed_in_drifts: F32 = 20
const crawl: F32 = 2
const following_gap: F32 = 30
pub const seconds_to_dig: F32 = 3.5

// The number of the car that a crew is digging out, and how long it has spent on that car.
pub data Dig { car: Size, seconds: F32 = 0 }

pub data Plow { id: PlowId, place: Place, speed: F32 = 0, dig: Dig? = none }

// The night shift is already out, and spread over the town.
pub fn fleet() -> List<Plow> {
  claim result.size == 12 and every id, plow in result { plow.id == id and plow.dig is none }

  List.filled_by(dispatch.plow_count, id => Plow {
    id,
    place: Place {
      street: id * plan.street_count / dispatch.plow_count + 4,
      is_forward: id % 2 == 0,
    },
  })
}

// `others` are the plows that one could run into.
pub fn step_all(
  edit plows: List<Plow>,
  seconds: Tick,
  others: [Place],
  edit board: Board,
  edit lying: Snow,
  edit cars: Traffic,
) {
  claim plows.size == old plows.size and cars.drivers.size == old cars.drivers.size
  claim every number, before in old cars.drivers {
    identical(cars.drivers[number], before)
      or (is_dug_out(old plows, number, before.car, seconds)
        and is_freed(before, cars.drivers[number]))
  }

  claim every id, before in old plows { keeps_time(before, plows[id], old cars.drivers, seconds) }
  claim every id, before in old plows { keeps_clear(before.place, plows[id].place, cars.drivers) }
  claim is_only_banked(old lying, lying)
  claim dispatch.has_same_paint(old board, board)
  claim every id, before in old plows { plows[id].id == before.id }

  for id in 0..plows.size {
    if plows[id].place.is_at_end() {
      hand_over(plows, plows[id].place, cars.conditions(), edit board)
    }

    // Of two plows that were level, the second has to see that the first has moved off.
    in_lane = road.in_lanes(
      plows.map(plow => plow.place).filter(place => place.shares_lane(plows[id].place))
    )
    plows[id].step(seconds, others + in_lane, edit board, edit lying, edit cars)
  }
}

// Takes Once off the streets that plows have finished, in a step from `before` to `after`.
pub fn finish_passes(before: [Plow], after: [Plow], cars: [Driver], edit board: Board) {
  require before.size == after.size
  claim wears_fairly(old board, board, before, after, cars) and board.jobs == old board.jobs

  for id, plow in after {
    if before[id].place.is_at_end() or not plow.place.is_at_end() { continue }
    street = plow.place.street
    if not cars.any(each => each.car.is_stuck_on(street)) { board.finish_pass(street) }
  }
}

// A plow gives up its claim when another, which is about to choose, has a much shorter drive to the
// street. Otherwise they'd drive past each other's work all night.
fn hand_over(plows: [Plow], chooser: Place, conditions: Conditions, edit board: Board) {
  claim every id, job in old board.jobs {
    if job is some(street)
        and plows.any(
          plow => plow.id == id and is_outdone(plow.place, chooser, street, conditions)
        ) {
      board.jobs[id] is none
    } else {
      board.jobs[id] == job
    }
  }

  // No claim is given up for a plow that has farther to drive, or has no way there.
  claim every id, job in old board.jobs {
    if job is some(street) and board.jobs[id] != job {
      Drives(chooser, conditions).to(street) is some(drive)
        and plows.any(
          plow => plow.id == id and drive <= (Drives(plow.place, conditions).to(street) else drive)
        )
    }
  }

  rival = Drives(chooser, conditions)
  for plow in plows {
    street = board.jobs[plow.id] else continue
    if plow.place.street == street { continue }
    if is_much_shorter(rival.to(street), Drives(plow.place, conditions).to(street)) {
      board.release(plow.id)
    }
  }
}

fn is_much_shorter(drive: Int?, other: Int?) -> Bool {
  length = drive else return false
  length + 60 * drives.pace < (other else return true)
}

fn Plow.step(
  edit self,
  seconds: Tick,
  others: [Place],
  edit board: Board,
  edit lying: Snow,
  edit cars: Traffic,
) {
  // It only frees a car that its crew has finished digging out, and it doesn't move while one is
  // at its blade.
  claim cars.drivers.size == old cars.drivers.size
  claim every number, before in old cars.drivers {
    identical(cars.drivers[number], before)
      or (finishes(old self, number, before.car, seconds)
        and is_freed(before, cars.drivers[number]))
  }

  spec is_blocked = (old cars.drivers).any(each => is_at_blade(each.car, old @place))
  claim if is_blocked { identical(@place, old @place) }
  claim road.is_short_move(old @place, @place)
  claim keeps_time(old self, self, old cars.drivers, seconds)

  // The crew never stands idle by a stuck car, and keeps to the one that it has begun on.
  claim if is_blocked {
    @dig is not none or not identical(cars.drivers, old cars.drivers)
  }

  claim if (old @dig) is some(dig)
      and dig.car < cars.drivers.size
      and is_at_blade((old cars.drivers)[dig.car].car, old @place) {
    if dig.seconds + seconds >= 3.5 {
      cars.drivers[dig.car].car.state is :driving(_)
    } else {
      @dig is some(next) and next.car == dig.car
    }
  }

  // It picks at every junction, by the snow and the stuck cars as they are at that moment.
  claim if (old @place).is_at_end() and not is_blocked {
    dispatch.is_fair_pick(
      old board,
      board,
      @id,
      (old @place).junction_ahead(),
      lying,
      cars.conditions(),
    )
      and dispatch.puts_overdue_first(
        old board,
        board,
        @id,
        (old @place).junction_ahead(),
        lying,
        cars.conditions(),
      )
  } else {
    identical(board, old board)
  }

  claim @id == old @id and is_only_banked(old lying, lying)

  // It clears no street but the one that it's on.
  claim every patch in 0..snow.patch_count {
    patch / snow.patches_per_street == old @place.street
      or lying.road[patch] == (old lying.road)[patch]
  }

  @dig = @next_dig(cars)
  if @dig is some(dig) {
    @dig_out(dig, seconds, edit lying, edit cars)
  } else if @place.is_at_end() {
    @choose_street(edit board, lying, cars)
  } else {
    @push_on(seconds, others, edit lying)
  }
}

// A crew keeps to one car until it's free, and the time that it spent counts for no other.
fn Plow.next_dig(self, cars: Traffic) -> Dig? {
  if @dig is some(dig) and cars.drivers[dig.car].car.blocks(@place) { return dig }
  Dig { car: try cars.stuck_ahead_of(@place) }
}

// The crew shovels the stretch from the plow to just past the car into the bank.
fn Plow.dig_out(edit self, dig: Dig, seconds: F32, edit lying: Snow, edit cars: Traffic) {
  spent = dig.seconds + seconds
  (@speed, @dig) = (0, Dig { car: dig.car, seconds: spent })
  if spent >= seconds_to_dig {
    for paces in 0..=36 by 4 { lying.scrape(@place.moved(F32(paces)).patch()) }
    cars.free(dig.car)
    @dig = none
  }
}

// With nothing to clear, the plow waits at the junction.
fn Plow.choose_street(edit self, edit board: Board, lying: Snow, cars: Traffic) {
  junction = @place.junction_ahead()
  match board.assign(@id, junction, lying, cars.conditions()) {
    some(street) => @place = Place.entering(street, junction)
    none => @speed = 0
  }
}

fn Plow.push_on(edit self, seconds: Tick, others: [Place], edit lying: Snow) {
  claim not (@place.traveled > old @place.traveled + 5)

  drag = saturate(F32(@snow_at_blade(lying)) / 1500)
  prove 0 <= drag <= 1
  prove mix(top_speed, speed_in_drifts, drag) <= 39
  room = max(@place.gap_to(others) - following_gap, 0)
  @speed = min(min(@speed + 30 * seconds, mix(top_speed, speed_in_drifts, drag)), room * 3)
  if must_yield(@place, others) { @speed = min(@speed, crawl) }
  prove not (@speed > 39)
  prove not (@speed * seconds > 5)
  prove not (@place.traveled + @speed * seconds > @place.traveled + 5)
  lying.scrape(@place.patch())
  @place = @place.moved(@speed * seconds)
}

// A plow that's coming to a junction holds back for one that's nearer to it. It crawls and doesn't
// stop, so plows can never all be waiting for each other.
fn must_yield(place: Place, others: [Place]) -> Bool {
  remaining = place.length() - place.traveled
  junction = place.moved(remaining).point()
  20 < remaining < 36
    and others.any(
      other => other.street != place.street and (other.point() - junction).length() < remaining
    )
}

pub fn Plow.snow_at_blade(self, lying: Snow) -> Int { lying.road[@place.moved(10).patch()] }

// ## The words of the rules, which the code above doesn't use

// A plow doesn't move at all while one of these cars is at its blade.
pub spec fn keeps_clear(from: Place, to: Place, cars: [Driver]) -> Bool {
  road.is_short_move(from, to)
    and (identical(to, from) or not cars.any(each => is_at_blade(each.car, from)))
}

// The paint is as it was, except that each Once street that a plow has just finished is bare.
pub spec fn wears_fairly(
  was: Board,
  now: Board,
  before: [Plow],
  after: [Plow],
  cars: [Driver],
) -> Bool {
  now.erased == was.erased and every street in 0..plan.street_count {
    is_finished = (any id, plow in before { id < after.size and arrives(plow, after[id], street) })
      and not cars.any(each => each.car.state is :stuck(place) and place.street == street)
    now.coats[street]
      == (if was.coats[street] == :once and is_finished { Coat.bare } else { was.coats[street] })
  }
}

// The plow was on its way along a street, and is now at the end of this one.
spec fn arrives(before: Plow, after: Plow, street: StreetId) -> Bool {
  not before.place.is_at_end() and after.place.is_at_end() and after.place.street == street
}

// The holder isn't on the street yet. The chooser has a way there, and the holder has none or has
// over 60 paces more to drive.
spec fn is_outdone(
  holder: Place,
  chooser: Place,
  street: StreetId,
  conditions: Conditions,
) -> Bool {
  holder.street != street
    and match (Drives(holder, conditions).to(street), Drives(chooser, conditions).to(street)) {
      (some(own), some(rival)) => own - rival > 60 * drives.pace
      (none, some(_)) => true
      (_, none) => false
    }
}

spec fn time_spent_on(plow: Plow, number: Int) -> F32 {
  if plow.dig is some(dig) and dig.car == number { dig.seconds } else { 0 }
}

// A crew's time on a car runs as fast as the clock, and only while that car is at its blade.
pub spec fn keeps_time(before: Plow, after: Plow, cars: [Driver], seconds: F32) -> Bool {
  dig = after.dig else return true
  dig.car < cars.size
    and is_at_blade(cars[dig.car].car, before.place)
    and identical(dig.seconds, time_spent_on(before, dig.car) + seconds)
}

// The car is at the plow's blade, and this step brings the crew's time on it to 3.5 seconds.
spec fn finishes(plow: Plow, number: Int, car: Car, seconds: F32) -> Bool {
  is_at_blade(car, plow.place) and time_spent_on(plow, number) + seconds >= 3.5
}

pub spec fn is_dug_out(plows: [Plow], number: Int, car: Car, seconds: F32) -> Bool {
  plows.any(plow => finishes(plow, number, car, seconds))
}

// Whatever snow has left a patch is in that patch's bank.
spec fn is_only_banked(before: Snow, after: Snow) -> Bool {
  after.fallen == before.fallen
    and after.hauled == before.hauled
    and every patch in 0..snow.patch_count {
      after.road[patch] <= before.road[patch]
        and after.road[patch] + after.bank[patch] == before.road[patch] + before.bank[patch]
    }
}
