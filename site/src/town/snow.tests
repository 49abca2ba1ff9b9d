test "snow goes from the sky to the road, to the bank and away" {
  var snow = Snow()
  snow.fall(first_patch(3) + 15, 700)
  snow.fall(first_patch(3), 200)
  expect (snow.depth(2), snow.depth(3), snow.depth(4)) == (0, 700, 0)

  snow.scrape(first_patch(3) + 15)
  expect (snow.depth(3), snow.banked(3), snow.banked(4)) == (200, 700, 0)

  expect snow.haul(first_patch(3) + 15, 500) == 500
  expect snow.haul(first_patch(3) + 15, 500) == 200
  expect (snow.fallen, snow.road.sum(), snow.bank.sum(), snow.hauled) == (900, 200, 0, 700)
}

test "a distance along a street is on one of its own patches" {
  length = plan.streets[5].length
  expect [-9, 0, length * 0.51, length, length + 9].map(along => patch_at(5, along))
    == [80, 80, 88, 95, 95]
}
