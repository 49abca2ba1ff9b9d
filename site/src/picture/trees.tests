import /site/src/town/town { Town }
import ./architecture

test "there's a forest, and none of it stands in a street or in the river" {
  forest = plant(architecture.skyline(Town(1).traffic.drivers, 0.0), yards.all())
  expect forest.size > 3000
  for tree in forest {
    expect ground.shore_distance(tree.foot) > 0
    expect plan.streets.all(street => street.distance_to(tree.foot) > 11)
  }
}
