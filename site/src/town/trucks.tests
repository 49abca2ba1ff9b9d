import ./helpers { end_of }
import ./town { Town, put_truck }

test "a truck fills up from the banks, and tips its load at the dump" {
  var lying = Snow(), truck = fleet()[0], tipped = 0
  for patch in 0..snow.patch_count {
    lying.fall(patch, 9000)
    lying.scrape(patch)
  }

  cars = Traffic(1)
  for _ in 0..1000 {
    tipped = truck.step(0.1, [], edit lying, cars)
    if tipped > 0 { break }
  }

  expect tipped == capacity and lying.hauled == capacity and truck.load == 0
  expect (truck.place.point() - places.dump).length() < 65
}

test "a truck stops short of a car that's stuck in either lane, and then turns back" {
  var truck = Truck { place: Place { street: 20, is_forward: true } }
  var lying = Snow()
  var cars = Traffic(1)
  car = truck.place.moved(70)
  traffic.strand(edit cars, 0, each(car, car.turned()))
  while truck.place.is_forward {
    expect truck.place.street == 20 and truck.place.traveled < 50
    _ = truck.step(0.1, [], edit lying, cars)
  }

  expect truck.place.street == 20 and 45 < truck.place.along() < 50
}

test "two trucks that leave a junction together go one behind the other" {
  var town = Town(1)
  for id in 0..2 {
    put_truck(edit town, id, end_of(Place { street: 20, is_forward: true }))
  }

  town.run(2)
  (first, second) = (town.trucks[0].place, town.trucks[1].place)
  expect first.shares_lane(second) and first.traveled - second.traveled > 20
}
