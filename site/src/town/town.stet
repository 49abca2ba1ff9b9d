// The whole town, and the order in which its parts move.
import shading { Vec2 }
import ./callouts { Log }
import ./car
import ./day { Day, Tick }
import ./dispatch { Board, Coat }
import ./driver
import ./plan { StreetId }
import ./plows { Plow }
import ./road
import ./snow { Amount, Snow }
import ./tally
import ./traffic { Traffic }
import ./trucks { Truck }
import ./weather { CloudId, Weather }

// In a longer step, a plow could skip a patch.
pub const longest_step: F32 = 0.1

// This much lies on every patch before the clouds arrive.
const evening_depth = 900

// How many people were at work by nine, and how many of that morning's calls were in time.
pub data Morning { at_work: Size, in_time: Size }

// `dumped` is how much the trucks have tipped.
pub type Town {
  pub readonly day: Day = Day {},
  pub readonly weather: Weather,
  pub readonly snow: Snow,
  pub readonly board: Board,
  pub readonly traffic: Traffic,
  pub readonly plows: List<Plow>,
  pub readonly trucks: List<Truck>,
  pub readonly log: Log,
  pub readonly dumped: Amount = 0,
  pub readonly mornings: List<Morning> = [],
}
  // The ledger agrees with the storm about what has fallen, and with the trucks about what's gone.
  claim @snow.fallen == evening_depth * snow.patch_count + @weather.dropped
  claim @snow.hauled == @dumped + @trucks.sum(truck => truck.load)
  // Nothing that has fallen is forgotten, and nothing that's hauled away comes back.
  claim every method {
    @snow.fallen >= old @snow.fallen and @snow.hauled >= old @snow.hauled and @dumped >= old @dumped
  }
  // There are twelve plows, and each has its own line on the board.
  claim @plows.size == 12 and every id, plow in @plows { plow.id == id }
  // The supervisor's paint, and any offer to bring it back, stays until the supervisor changes it,
  // except that Once can come off. The step says just when it does.
  claim every method except [paint, erase_all, undo] { dispatch.is_only_worn(old @board, @board) }
  // No call is lost: each one that has been taken has its own ambulance, bound for that home.
  claim callouts.is_matched(@log.calls, @traffic.drivers)
  // The plows hear of overdue cars by the same clock as the pins and the desk.
  claim @traffic.minute() == @day.minute()
  // A morning's count is never changed afterward.
  claim every method {
    @mornings.size >= old @mornings.size and @mornings[..old @mornings.size] == old @mornings
  }

// It has been snowing since the evening, and the plows have only just come out.
pub fn Town.new(seed: Int) -> Town {
  var lying = Snow(), storm = Weather()
  for patch in 0..snow.patch_count { lying.fall(patch, evening_depth) }
  storm.step(8, edit lying)
  Town {
    weather: storm,
    snow: lying,
    board: Board(),
    traffic: Traffic(seed),
    plows: plows.fleet(),
    trucks: trucks.fleet(),
    log: Log(seed),
  }
}

pub fn Town.paint(edit self, street: StreetId, coat: Coat) {
  claim dispatch.is_painted(old @board, @board, street, coat)
  claim identical(self, Town { ..old self, board: @board })

  @board.paint(street, coat)
}

pub fn Town.erase_all(edit self) {
  claim dispatch.is_erased(old @board, @board)
  claim identical(self, Town { ..old self, board: @board })

  @board.erase_all()
}

pub fn Town.undo(edit self) {
  claim dispatch.is_undone(old @board, @board)
  claim identical(self, Town { ..old self, board: @board })

  @board.undo()
}

pub fn Town.put_cloud(edit self, id: CloudId, at: Vec2) {
  claim identical(self, Town { ..old self, weather: @weather })

  @weather.put(id, at)
}

pub fn Town.run(edit self, seconds: F32) {
  steps = (seconds / longest_step).ceil().to_int_clamped()
  for _ in 0..steps { @step(seconds / F32(steps)) }
}

fn Town.step(edit self, seconds: Tick) {
  // A stuck car stays just as it is, until a crew has finished digging it out. Then it drives on
  // from where it stood.
  claim @traffic.drivers.size == old @traffic.drivers.size
  claim every number, before in old @traffic.drivers {
    if before.car.state is :stuck(place) and not identical(@traffic.drivers[number], before) {
      plows.is_dug_out(old @plows, number, before.car, seconds)
        and driver.has_pulled_away(@traffic.drivers[number], place)
    }
  }

  // A car's hour starts when it bogs down, and at no other time.
  claim every number, before in old @traffic.drivers {
    car.is_timed_fairly(before.car, @traffic.drivers[number].car, @day.minute())
  }

  claim @plows.size == old @plows.size
  claim every id, before in old @plows {
    plows.keeps_time(before, @plows[id], old @traffic.drivers, seconds)
  }

  // No plow or truck drives through a stuck car.
  claim every id, before in old @plows { road.is_short_move(before.place, @plows[id].place) }

  claim every id, plow in old @plows {
    every number, each in old @traffic.drivers {
      if car.is_at_blade(each.car, plow.place) and @traffic.drivers[number].car.state is :stuck(_) {
        identical(@plows[id].place, plow.place)
      }
    }
  }

  claim @trucks.size == old @trucks.size
  claim every id, before in old @trucks {
    trucks.keeps_clear(before.place, @trucks[id].place, @traffic.drivers)
  }

  // Each plow picks by the supervisor's paint, and by the clock as the step began.
  claim before Plow.step(_, _, _, board, _, _) { board.coats == old @board.coats }
  claim before Plow.step(_, _, _, _, _, cars) { cars.minute() == old @day.minute() }

  // Once comes off just when a plow arrives at the end of its street, with no car stuck on it.
  claim plows.wears_fairly(old @board, @board, old @plows, @plows, @traffic.drivers)

  // A car only parks from beside its own driveway, and only that puts it down as having driven in.
  claim every number, before in old @traffic.drivers {
    driver.parks_fairly(before, @traffic.drivers[number])
      and driver.clocks_in_fairly(before, @traffic.drivers[number], @day.number())
  }

  // Calls come when they're due, and are taken as soon as an ambulance is at the hospital.
  claim callouts.is_kept_up(old @log.calls, @log.calls, @traffic.drivers, @day.minute())
  claim callouts.leaves_none_idle(@log.calls, @traffic.drivers)

  // A call is only answered in the step in which its own ambulance drives into that driveway.
  claim every k, call in old @log.calls {
    if @log.calls[k].progress is :answered(minute) and @log.calls[k] != call {
      minute == @day.minute()
        and call.progress is :taken(number)
        and callouts.has_pulled_in(call, (old @traffic.drivers)[number], @traffic.drivers[number])
    }
  }

  // Each morning is counted once, in the step that passes nine, and only that day's arrivals count.
  claim if old @mornings.size < @day.mornings_over() {
    @mornings
      == old @mornings + [
        Morning {
          at_work: @traffic.drivers.count(each => driver.is_at_work(each, @day.number())),
          in_time: @log.calls.count(call => call.day() == @day.number() and call.is_in_time()),
        },
      ]
  } else {
    @mornings == old @mornings
  }

  @day.step(seconds)
  @weather.step(seconds, edit @snow)

  crews = copy @plows
  plowing = road.in_lanes(@plows.map(plow => plow.place))
  hauling = road.in_lanes(@trucks.map(truck => truck.place))
  plows.step_all(edit @plows, seconds, plowing, edit @board, edit @snow, edit @traffic)
  @traffic.step(seconds, @day, @snow, plowing + hauling)

  // Freeing a car doesn't move it, so the drivers' own turns are all that parks one.
  prove every number, before in old @traffic.drivers {
    driver.parks_fairly(before, @traffic.drivers[number])
  }

  // So an ambulance that's now at its caller's has just driven there.
  prove every call in @log.calls {
    if call.progress is :taken(number) and driver.has_reached_caller(@traffic.drivers[number]) {
      callouts.has_pulled_in(call, (old @traffic.drivers)[number], @traffic.drivers[number])
    }
  }

  @log.step(@day.minute(), edit @traffic)
  plows.finish_passes(crews, @plows, @traffic.drivers, edit @board)
  for id in 0..@trucks.size {
    others = road.in_lanes(@trucks.map(truck => truck.place))
    @dumped += @trucks[id].step(seconds, others, edit @snow, @traffic)
  }

  if @mornings.size < @day.mornings_over() {
    today = @day.number()
    @mornings.push(Morning {
      at_work: tally.count(@traffic.drivers, :at_work, today),
      in_time: @log.in_time_on(today),
    })
  }
}
