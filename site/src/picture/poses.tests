import /site/src/town/helpers { partway_along, street_east_of }

test "a car keeps to the right, and onto the bank while a plow passes" {
  east = partway_along(street_east_of(2, 2))
  expect 4 < giving_way(east, []).at.y - east.point().y < 5
  expect 12 < giving_way(east, [east.moved(20).turned()]).at.y - east.point().y < 13
}

test "poses never jump, and never fall far behind their plows" {
  var town = Town(1)
  var poses = Poses(town)
  for _ in 0..1000 {
    before = copy poses
    town.run(0.1)
    poses.follow(town, 0.1)
    for k, car in poses.cars { expect (car.at - before.cars[k].at).length() < 8.1 }
    for k, plow in poses.plows { expect (plow.at - town.plows[k].place.point()).length() < 12 }
  }
}
