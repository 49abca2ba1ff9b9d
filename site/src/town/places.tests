test "there's one home for each job" {
  expect homes.size == 200 and Workplace.all.size * staff_size == 200
}

test "every car parks off the road, but near the street where it turns in" {
  stalls = Workplace.all.flat_map(place => List.filled_by(staff_size, k => place.stall(k)))
  for address in stalls + homes.map(home => home.address) {
    expect plan.streets.all(street => street.distance_to(address.spot) > 14)
    expect plan.streets[address.street].distance_to(address.spot) < 100
    expect 15 < address.along < plan.streets[address.street].length - 15
  }
}
