// These are all the depths at which a street is open.
test "each centimeter makes a street dearer, and five make it worse than twice the distance" {
  var lying = Snow()
  cleared = List.filled_by(plan.street_count, street => cost_of(street, lying))
  for street in 0..plan.street_count {
    expect (F32(cleared[street]) - plan.streets[street].length).abs() < 1
    for centimeters in 1..=15 {
      shallower = cost_of(street, lying)
      lying.fall(snow.first_patch(street) + 3, 100)
      expect cost_of(street, lying) > shallower
      expect centimeters < 5 or cost_of(street, lying) > cleared[street] * 2
    }
  }
}

test "a car is slowed by the snow on the road, and less so by a tall bank" {
  var lying = Snow()
  lying.fall(1, 1500)
  lying.fall(2, 10_000)
  lying.scrape(2)
  expect [0, 1, 2].map(patch => grip(lying, patch).to_fixed(2)) == ["1.00", "0.40", "0.70"]
}
