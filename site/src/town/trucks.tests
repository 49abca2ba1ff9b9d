test "a truck fills up from the banks, and tips its load at the dump" {
  var lying = Snow(), truck = fleet()[0], tipped = 0
  for patch in 0..snow.patch_count {
    lying.fall(patch, 9000)
    lying.scrape(patch)
  }

  cars = Traffic(1)
  for _ in 0..1000 {
    tipped = truck.step(0.1, edit lying, cars)
    if tipped > 0 { break }
  }

  expect tipped == capacity and lying.hauled == capacity and truck.load == 0
  expect (truck.place.point() - places.dump).length() < 65
}
