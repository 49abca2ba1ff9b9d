// Who has reached work, and what has become of everyone else.
import ./commuters { Commuter }
import ./driver { Driver, is_at_work, is_snowed_in }
import ./places { Workplace }

pub table Status | label: Str {
  at_work        | "At work"
  slept_at_work  | "Slept at work"
  on_the_road    | "On the road"
  stuck          | "Stuck"
  cut_off        | "Snowed in"
  at_home        | "At home"
}

// `today` is the day's number, which changes at midnight. An ambulance isn't in the tally.
pub fn status_of(each: Driver, today: Int) -> Status? {
  spec is_commuter = each.role is :commuter(_)
  claim (result is not none) == is_commuter
  claim (result == :at_work) == is_at_work(each, today)
  claim (result == :cut_off) == is_snowed_in(each)
  claim (result == :stuck) == (is_commuter and each.car.state is :stuck(_))
  claim (result == :on_the_road)
    == (is_commuter and each.car.state is :driving(_) and not is_snowed_in(each))
  claim (result == :at_home)
    == (each.role is :commuter(Commuter { last_stop: :home, is_snowed_in: false, .. })
      and each.car.state is :parked)

  :commuter(commuter) = each.role else return none
  match each.car.state {
    :stuck(_) => :stuck
    _ if commuter.is_snowed_in => :cut_off
    :driving(_) => :on_the_road
    :parked if commuter.last_stop == :home => :at_home
    :parked => if commuter.drove_in_on == today { :at_work } else { :slept_at_work }
  }
}

pub fn count(drivers: [Driver], status: Status, today: Int) -> Size {
  claim if status == :at_work { result == drivers.count(each => is_at_work(each, today)) }
  claim if status == :cut_off { result == drivers.count(each => is_snowed_in(each)) }

  drivers.count(each => status_of(each, today) == status)
}

pub fn arrivals(drivers: [Driver], workplace: Workplace, today: Int) -> Size {
  claim result == drivers.count(
    each => each.role is :commuter(commuter)
      and commuter.workplace == workplace
      and is_at_work(each, today)
  )

  drivers.count(
    each => each.role is :commuter(commuter)
      and commuter.workplace == workplace
      and status_of(each, today) == :at_work
  )
}

// The tally counts each commuter exactly once.
pub proof fn adds_up(drivers: [Driver], today: Int) {
  claim drivers.count(each => not each.is_ambulance())
    == count(drivers, :at_work, today)
      + count(drivers, :slept_at_work, today)
      + count(drivers, :on_the_road, today)
      + count(drivers, :stuck, today)
      + count(drivers, :cut_off, today)
      + count(drivers, :at_home, today)

  if not drivers.is_empty() { adds_up(drivers[1..], today) }
}
