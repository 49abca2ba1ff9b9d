import ./helpers { north_bridge, partway_along, snow_on, south_bridge }

test "the risk of bogging down begins just past seven centimeters, and grows with the depth" {
  risks = [700, 701, 1000, 1500].map(
    depth => Car {}.risk_of_bogging(partway_along(north_bridge), snow_on([north_bridge], depth))
  )

  expect 0 == risks[0] < risks[1] < risks[2] < risks[3]
}

test "a stuck car is in a blade's way from 24 paces off, whichever way each of them faces" {
  (car_is_forward, blade_is_forward) = (each(true, false), each(true, false))
  drift = Place { street: north_bridge, is_forward: car_is_forward, traveled: 40 }
  car = Car { state: :stuck(drift) }
  level = if blade_is_forward == car_is_forward { drift } else { drift.turned() }
  expect [F32(-24.1), -23.9, -0.1, 0.1].map(paces => car.blocks(level.moved(paces)))
    == [false, true, true, false]
  expect not car.blocks(Place { ..level.moved(-10), street: south_bridge })
}
