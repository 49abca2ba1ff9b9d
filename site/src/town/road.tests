import ./helpers { end_of }

test "turning around keeps the point, and swaps what's ahead" {
  place = Place.entering(7, plan.streets[7].from).moved(30)
  back = place.turned()
  expect (back.point() - place.point()).length() < 0.01
  expect (place.junction_ahead(), back.junction_ahead())
    == (plan.streets[7].to, plan.streets[7].from)
  expect place.distance_to(40) == 10 and -10.01 < back.distance_to(40) < -9.99
  expect place.moved(place.length()) == end_of(place)
  expect end_of(place).is_at_end() and not place.is_at_end()
}

test "only a vehicle that's ahead in the same lane is in the way" {
  place = Place { street: 7, is_forward: true, traveled: 30 }
  others = [
    Place { ..place, traveled: 20 },
    Place { ..place, traveled: 35, is_forward: false },
    Place { ..place, traveled: 36, street: 8 },
    Place { ..place, traveled: 55 },
  ]
  expect place.gap_to(others) == 25
}
