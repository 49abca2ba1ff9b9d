// Who has reached work, and what has become of everyone else.
import ./driver { Driver }
import ./places { Workplace }

pub table Status | label: Str {
  at_work        | "At work"
  on_the_road    | "On the road"
  stuck          | "Stuck"
  cut_off        | "Snowed in"
  at_home        | "At home"
}

pub fn status_of(each: Driver) -> Status {
  claim (result == :at_work) == (each.state is :parked(:work))
  claim (result == :stuck) == (each.state is :stuck(_))
  claim (result == :on_the_road) == (each.state is :driving(_) and not each.is_cut_off)
  claim (result == :at_home) == (each.state is :parked(:home) and not each.is_cut_off)

  match each.state {
    :parked(:work) => :at_work
    :stuck(_) => :stuck
    _ if each.is_cut_off => :cut_off
    :driving(_) => :on_the_road
    :parked(:home) => :at_home
  }
}

pub fn count(drivers: [Driver], status: Status) -> Size {
  claim if status == :at_work {
    result == drivers.count(each => each.state is :parked(:work))
  }

  drivers.count(each => status_of(each) == status)
}

pub fn arrivals(drivers: [Driver], workplace: Workplace) -> Size {
  claim result
    == drivers.count(each => each.workplace == workplace and each.state is :parked(:work))

  drivers.count(each => each.workplace == workplace and status_of(each) == :at_work)
}

// The tally counts each driver exactly once.
pub proof fn adds_up(drivers: [Driver]) {
  claim drivers.size
    == count(drivers, :at_work)
      + count(drivers, :on_the_road)
      + count(drivers, :stuck)
      + count(drivers, :cut_off)
      + count(drivers, :at_home)

  if not drivers.is_empty() { adds_up(drivers[1..]) }
}
