test "a truck fills up from the banks, and tips its load at the dump" {
  var lying = Snow(), truck = fleet()[0], tipped = 0
  for patch in 0..snow.patch_count {
    lying.fall(patch, 9000)
    lying.scrape(patch)
  }

  cars = Traffic(1)
  for _ in 0..1000 {
    tipped = truck.step(0.1, [], edit lying, cars)
    if tipped > 0 { break }
  }

  expect tipped == capacity and lying.hauled == capacity and truck.load == 0
  expect (truck.place.point() - places.dump).length() < 65
}

test "a truck stops short of a car that's stuck in either lane, and then turns back" {
  var truck = Truck { place: Place { street: 20, is_forward: true } }
  var lying = Snow()
  var cars = Traffic(1)
  car = truck.place.moved(70)
  traffic.strand(edit cars, 0, each(car, car.turned()))
  while truck.place.is_forward {
    expect truck.place.street == 20 and truck.place.traveled < 50
    _ = truck.step(0.1, [], edit lying, cars)
  }

  expect truck.place.street == 20 and 45 < truck.place.along() < 50
}
