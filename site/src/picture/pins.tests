import /site/src/town/helpers { at, commuters_of, partway_along }
import /site/src/town/plows { Dig, Plow }
import /site/src/town/staging { with_cars_left }
import /site/src/town/town { set_plows, strand_car }

test "a pin fills up only while a crew is digging out its own car" {
  var town = Town(1)
  while not town.plows.any(plow => plow.dig is some(dig) and dig.seconds > 1.75) { town.run(0.1) }
  (poses, digs) = (Poses(town), town.plows.filter_map(plow => plow.dig))
  filling = all(town, poses).filter(pin => pin.dug > 0)
  expect filling.all(pin => digs.any(dig => poses.cars[dig.car].at == pin.car))
  expect filling.any(pin => 0.5 < pin.dug < 0.53)
}

test "a driver who's snowed in at work has a violet pin" {
  var town = Town(1)
  while not commuters_of(town.traffic.drivers)
      .any(each => each.is_snowed_in() and each.is_parked_at(:work)) {
    town.run(1)
  }

  poses = Poses(town)
  for k, each in commuters_of(town.traffic.drivers) {
    if each.is_snowed_in() {
      expect all(town, poses).has(Pin { car: poses.cars[k].at, kind: :snowed_in })
    }
  }
}

test "with two crews on one car, its pin shows the one that's further along" {
  (first, second) = each((F32(0.875), F32(2.625)), (F32(2.625), F32(0.875)))
  var crowded = Town(1)
  drift = partway_along(20)
  strand_car(edit crowded, 0, drift)
  set_plows(edit crowded, [
    Plow { id: 0, place: drift.moved(-20), dig: Dig { car: 0, seconds: first } },
    Plow { id: 1, place: drift.moved(20).turned(), dig: Dig { car: 0, seconds: second } },
  ])
  expect all(crowded, Poses(crowded)).map(pin => pin.dug) == [0.75]
}

test "a pin stands out from the minute when its own car has been stuck for an hour" {
  (now, kinds): (Int, [Kind; 2]) = each(
    (at(6, 49), [:stuck, :stuck]),
    (at(6, 50), [:overdue, :stuck]),
    (at(6, 51), [:overdue, :overdue]),
  )

  left = with_cars_left([(at(5, 50), 20), (at(5, 51), 40)], now)
  poses = Poses(left)
  expect all(left, poses) == List.filled_by(2, k => Pin { car: poses.cars[k].at, kind: kinds[k] })
}
