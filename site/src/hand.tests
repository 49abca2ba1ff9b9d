import shading { vec2 }

fn painted(town: Town) -> List<Int> {
  List.filled_by(plan.street_count, id => id).filter(id => town.board.is_priority[id])
}

fn street_at(column: F32, row: F32) -> Int { plan.nearest_street(plan.bend(column, row)) }

test "one quick stroke paints the streets along it and none across it, and the eraser undoes that" {
  var town = Town(1), hand = Hand {}
  hand.press(plan.bend(1, 6), town)
  hand.drag(plan.bend(4, 6), edit town)
  expect painted(town) == [street_at(1.5, 6), street_at(2.5, 6), street_at(3.5, 6)]

  hand.tool = :erase
  hand.drag(plan.bend(3, 6), edit town)
  expect painted(town) == [street_at(1.5, 6), street_at(2.5, 6)]
}

test "a tap switches a street on and off, and misses in a garden" {
  var town = Town(1), hand = Hand {}
  hand.press(plan.bend(1.15, 6), town)
  hand.tap(edit town)
  expect painted(town) == [street_at(1.5, 6)]
  hand.tap(edit town)
  hand.press(plan.bend(1.5, 6.5), town)
  hand.tap(edit town)
  expect painted(town).is_empty()
}

test "a tap with the eraser takes paint off, and never puts any on" {
  var town = Town(1), hand = Hand { tool: :erase }
  town.paint(street_at(1.5, 6), true)
  hand.press(plan.bend(1.5, 6), town)
  for _ in 0..2 {
    hand.tap(edit town)
    expect painted(town).is_empty()
  }
}

test "a cloud follows the hand without painting, and stays for as long as it's held" {
  var town = Town(1), hand = Hand {}
  cloud = town.weather.clouds[1]
  hand.press(cloud.middle() + vec2(20, 0), town)
  hand.drag(cloud.middle() + vec2(-80, 200), edit town)
  for _ in 0..20 {
    hand.hold(edit town)
    town.run(1)
  }

  expect (town.weather.clouds[1].at - cloud.at - vec2(-100, 200)).length() < 0.01
  expect painted(town).is_empty() and hand.cloud(town) == 1
}

test "switching to Move with the button down leaves the paint alone" {
  var town = Town(1), hand = Hand {}
  town.paint(street_at(1.5, 6), true)
  hand.press(plan.bend(1.5, 6), town)
  hand.tool = :pan
  if each(true, false) { hand.drag(plan.bend(4, 6), edit town) } else { hand.tap(edit town) }
  expect painted(town) == [street_at(1.5, 6)]
}
