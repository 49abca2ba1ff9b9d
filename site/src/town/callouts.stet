// The calls for an ambulance, and what has become of each. Times are minutes since the first
// midnight.
import random { Rng }
import ./day { minutes_per_day }
import ./driver { Driver }
import ./places { HomeId }
import ./traffic { Traffic }

pub const per_morning = 3
const first_of_morning = 5 * 60 + 40
const minutes_allowed = 75
const most_unanswered = 3

// `ambulance` is that driver's number.
pub type Progress = waiting | taken(ambulance: Size) | answered(minute: Int) | next_town

pub data Callout { minute: Int, home: HomeId, progress: Progress }

pub fn Callout.day(self) -> Int { @minute / minutes_per_day + 1 }

// It's late from the moment that the clock shows this minute.
pub fn Callout.deadline(self) -> Int { @minute + minutes_allowed }

pub fn Callout.is_unanswered(self) -> Bool { @progress is :waiting | :taken(_) }

pub fn Callout.is_in_time(self) -> Bool {
  claim result == (@progress is :answered(minute) and minute - @minute < 75)

  @progress is :answered(minute) and minute < @deadline()
}

// `calls` has every call that has ever come, oldest first.
pub type Log { pub readonly calls: List<Callout> = [], luck: Rng }
  // They come at 5:40, 6:40 and 7:40, and none is skipped.
  claim every k, call in @calls { call.minute == k / 3 * 1440 + 340 + k % 3 * 60 }
  // No home has two unanswered calls, and no ambulance has two either.
  claim every k, call in @calls {
    every j, other in @calls {
      if j != k and call.is_unanswered() and other.is_unanswered() {
        call.home != other.home and (call.progress == :waiting or call.progress != other.progress)
      }
    }
  }

// The callers have their own luck, so that they're the same whatever the traffic does.
pub fn Log.new(seed: Int) -> Log {
  claim result.calls.is_empty()

  Log { luck: random.stream(seed, 1) }
}

fn time_of(number: Size) -> Int {
  number / per_morning * minutes_per_day + first_of_morning + number % per_morning * 60
}

pub fn Log.in_time_on(self, day: Int) -> Size {
  @calls.count(call => call.day() == day and call.is_in_time())
}

pub fn Log.step(edit self, now: Int, edit cars: Traffic) {
  @note_answers(now, cars.drivers)
  while time_of(@calls.size) <= now { @ring() }
  @hand_out(edit cars)
}

fn Log.note_answers(edit self, now: Int, drivers: [Driver]) {
  for edit call in @calls {
    if call.progress is :taken(number) and drivers[number].state is :parked(:home) {
      call.progress = :answered(now)
    }
  }
}

fn Log.ring(edit self) {
  // One call is added, and it goes to the next town just when three are unanswered.
  claim @calls.size == old @calls.size + 1 and @calls[..old @calls.size] == old @calls
  claim @calls[old @calls.size].progress
    == (if (old @calls).count(call => call.is_unanswered()) >= 3 {
      Progress.next_town
    } else {
      :waiting
    })

  is_busy = @calls.count(call => call.is_unanswered()) >= most_unanswered
  home = @draw_home()
  @calls.push(Callout {
    minute: time_of(@calls.size),
    home,
    progress: if is_busy { :next_town } else { :waiting },
  })
}

fn Log.draw_home(edit self) -> HomeId {
  claim @calls == old @calls
    and not @calls.any(call => call.is_unanswered() and call.home == result)

  loop {
    home = @luck.below(places.homes.size)
    if not @calls.any(call => call.is_unanswered() and call.home == home) { return home }
  }
}

fn Log.hand_out(edit self, edit cars: Traffic) {
  for edit call in @calls {
    if call.progress != :waiting { continue }
    number = cars.drivers.find_where(each => each.is_idle()) else return
    cars.send(number, places.homes[call.home].address)
    call.progress = :taken(number)
  }
}
