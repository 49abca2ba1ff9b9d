import ./helpers { bridges }

test "no street is a dead end, so a plow never has to reverse" {
  for street in streets {
    expect streets.count(other => other.touches(street.from)) >= 2
    expect streets.count(other => other.touches(street.to)) >= 2
  }
}

test "three bridges cross the river" {
  for id, street in streets {
    expect bridges.has(id) == (street.from % columns == 6 and street.to % columns == 7)
  }

  expect Set.of(bridges).size == 3
}

test "a point beside a street is nearest to that street" {
  for id, street in streets {
    beside = street.point_at(street.length / 2) + street.direction().perpendicular() * 10
    expect nearest_street(beside) == id
    expect 9.9 < street.distance_to(beside) < 10.1
  }
}

test "two streets share a junction just when their ends meet on the ground" {
  ends = streets.flat_map(street => [(street.from, street.start), (street.to, street.end)])
  for (id, point) in ends {
    expect ends.all(((other, at)) => (other == id) == ((at - point).length() < 1))
  }
}
