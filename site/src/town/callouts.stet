// The calls for an ambulance, and what has become of each. Times are minutes since the first
// midnight.
import random { Rng }
import ./ambulances { Ambulance }
import ./day { minutes_per_day }
import ./driver { Driver, has_reached_caller, is_on_standby }
import ./places { Address, HomeId }
import ./traffic { Traffic }

pub const per_morning = 3
const first_of_morning = 5 * 60 + 40
const minutes_allowed = 75
const most_unanswered = 3

// `ambulance` is that driver's number.
pub type Progress = waiting | taken(ambulance: Size) | answered(minute: Int) | next_town

pub data Callout { minute: Int, home: HomeId, progress: Progress }

pub fn Callout.day(self) -> Int { @minute / minutes_per_day + 1 }

// It's late from the moment that the clock shows this minute.
pub fn Callout.deadline(self) -> Int { @minute + minutes_allowed }

pub fn Callout.is_unanswered(self) -> Bool { @progress is :waiting | :taken(_) }

pub fn Callout.is_in_time(self) -> Bool {
  claim result == (@progress is :answered(minute) and minute - @minute < 75)

  @progress is :answered(minute) and minute < @deadline()
}

// `calls` has every call that has ever come, oldest first.
pub type Log { pub readonly calls: List<Callout> = [], luck: Rng }
  // They come at 5:40, 6:40 and 7:40, and none is skipped.
  claim every k, call in @calls { call.minute == k / 3 * 1440 + 340 + k % 3 * 60 }
  // No home has two unanswered calls.
  claim every k, call in @calls {
    every j, other in @calls {
      j == k or call.home != other.home or not (call.is_unanswered() and other.is_unanswered())
    }
  }
  // No call gets an ambulance while an older one has none.
  claim every k, call in @calls {
    every j in 0..k {
      @calls[j].progress != :waiting or call.progress is :waiting | :next_town
    }
  }

// The callers have their own luck, so that they're the same whatever the traffic does.
pub fn Log.new(seed: Int) -> Log {
  claim result.calls.is_empty()

  Log { luck: random.stream(seed, 1) }
}

fn time_of(number: Size) -> Int {
  number / per_morning * minutes_per_day + first_of_morning + number % per_morning * 60
}

pub fn Log.in_time_on(self, day: Int) -> Size {
  @calls.count(call => call.day() == day and call.is_in_time())
}

pub fn Log.step(edit self, now: Int, edit cars: Traffic) {
  proved require is_paired(@calls, cars.drivers)
  claim is_matched(@calls, cars.drivers) and is_kept_up(old @calls, @calls, old cars.drivers, now)
  claim leaves_none_idle(@calls, cars.drivers) and is_only_sent(old cars.drivers, cars.drivers)

  @note_answers(now, cars.drivers)
  while time_of(@calls.size) <= now { @ring() }
  @hand_out(edit cars)
}

fn Log.note_answers(edit self, now: Int, drivers: [Driver]) {
  claim @calls.size == old @calls.size and every k, call in old @calls {
    has_arrived = call.progress is :taken(number)
      and number < drivers.size
      and has_reached_caller(drivers[number])
    @calls[k] == (if has_arrived { Callout { ..call, progress: :answered(now) } } else { call })
  }

  for edit call in @calls {
    if call.progress is :taken(number) and drivers[number].is_at_caller() {
      call.progress = :answered(now)
    }
  }
}

fn Log.ring(edit self) {
  // One call is added, and it goes to the next town just when three are unanswered.
  claim @calls.size == old @calls.size + 1 and @calls[..old @calls.size] == old @calls
  claim @calls[old @calls.size].progress
    == (if (old @calls).count(call => call.is_unanswered()) >= 3 {
      Progress.next_town
    } else {
      :waiting
    })

  is_busy = @calls.count(call => call.is_unanswered()) >= most_unanswered
  home = @draw_home()
  @calls.push(Callout {
    minute: time_of(@calls.size),
    home,
    progress: if is_busy { :next_town } else { :waiting },
  })
}

fn Log.draw_home(edit self) -> HomeId {
  claim @calls == old @calls
    and not @calls.any(call => call.is_unanswered() and call.home == result)

  loop {
    home = @luck.below(places.homes.size)
    if not @calls.any(call => call.is_unanswered() and call.home == home) { return home }
  }
}

fn Log.hand_out(edit self, edit cars: Traffic) {
  proved require is_matched(@calls, cars.drivers)
  claim is_matched(@calls, cars.drivers) and leaves_none_idle(@calls, cars.drivers)
  claim is_only_sent(old cars.drivers, cars.drivers)
  claim @calls.size == old @calls.size
    and every k, call in old @calls { is_same_or_taken(call, @calls[k]) }

  for edit call in @calls {
    if call.progress != :waiting { continue }
    number = cars.drivers.find_where(each => each.is_idle()) else return
    cars.send(number, places.homes[call.home].address)
    call.progress = :taken(number)
  }
}

// ## The words of the rules, which the code above doesn't use

// A call that has been taken has an ambulance to itself, which is still on its way to that home.
pub spec fn is_matched(calls: [Callout], cars: [Driver]) -> Bool {
  is_paired(calls, cars) and every call in calls {
    if call.progress is :taken(number) { not has_reached_caller(cars[number]) }
  }
}

// The same, except that the ambulance may have just pulled in there.
spec fn is_paired(calls: [Callout], cars: [Driver]) -> Bool {
  every k, call in calls {
    if call.progress is :taken(number) {
      number < cars.size
        and is_on_call(cars[number], places.homes[call.home].address)
        and every j, other in calls { j == k or other.progress != call.progress }
    }
  }
}

// The driver is an ambulance that's bound for this home, or is parked there.
spec fn is_on_call(each: Driver, home: Address) -> Bool {
  :ambulance(ambulance) = each.role else return false
  match ambulance.errand {
    :standby => false
    :outbound(caller) => identical(caller, home)
    :returning(caller) => identical(caller, home) and each.car.state is :parked
  }
}

// No call is lost, and those that are due by now have come, and no others. A call keeps its
// ambulance, and is answered just when that's parked at a home. After that it never changes.
pub spec fn is_kept_up(before: [Callout], after: [Callout], cars: [Driver], now: Int) -> Bool {
  next = after.size / 3 * 1440 + 340 + after.size % 3 * 60
  after.size >= before.size and now < next and every k, call in after {
    if k >= before.size {
      call.minute <= now and call.progress is not :answered(_)
    } else if before[k].progress is :taken(number)
        and number < cars.size
        and has_reached_caller(cars[number]) {
      call == Callout { ..before[k], progress: :answered(now) }
    } else {
      is_same_or_taken(before[k], call)
    }
  }
}

spec fn is_same_or_taken(before: Callout, after: Callout) -> Bool {
  after == before
    or (before.progress == :waiting
      and after.progress is :taken(_)
      and after == Callout { ..before, progress: after.progress })
}

// No ambulance stands idle at the hospital while a call has none.
pub spec fn leaves_none_idle(calls: [Callout], cars: [Driver]) -> Bool {
  calls.all(call => call.progress != :waiting) or not cars.any(each => is_on_standby(each))
}

// The cars are as they were, except that an ambulance that was idle may have a caller.
spec fn is_only_sent(before: [Driver], after: [Driver]) -> Bool {
  after.size == before.size and every number, each in before {
    identical(after[number], each)
      or (is_on_standby(each)
        and after[number].role is :ambulance(Ambulance { errand: :outbound(caller), .. })
        and driver.is_sent(each, after[number], caller))
  }
}

// An ambulance was driving on the caller's street, within seven paces of the driveway, and has
// pulled in.
pub spec fn has_pulled_in(call: Callout, before: Driver, after: Driver) -> Bool {
  address = places.homes[call.home].address
  before.role is :ambulance(_)
    and has_reached_caller(after)
    and before.car.state is :driving(from) | :stuck(from)
    and from.street == address.street
    and 0 <= from.distance_to(address.along) <= 7
}
