import shading { sign }
import ./town/helpers { street_east_of }
import ./town/weather

const whole_town = Camera2d { top_left: vec2(-50, -50), size: plan.size + vec2(100, 100) }

fn painted(town: Town) -> List<Int> {
  List.filled_by(plan.street_count, id => id).filter(id => town.board.is_priority(id))
}

test "one quick stroke paints the streets along it and none across it, and the eraser undoes that" {
  var town = Town(1), hand = Hand {}
  hand.press(plan.bend(1, 6), town)
  hand.drag(plan.bend(4, 6), whole_town, edit town)
  expect painted(town) == [street_east_of(1, 6), street_east_of(2, 6), street_east_of(3, 6)]

  hand.tool = :erase
  hand.drag(plan.bend(3, 6), whole_town, edit town)
  expect painted(town) == [street_east_of(1, 6), street_east_of(2, 6)]
}

test "a tap switches a street on and off, and misses in a garden" {
  var town = Town(1), hand = Hand {}
  hand.press(plan.bend(1.15, 6), town)
  hand.tap(edit town)
  expect painted(town) == [street_east_of(1, 6)]
  hand.tap(edit town)
  hand.press(plan.bend(1.5, 6.5), town)
  hand.tap(edit town)
  expect painted(town).is_empty()
}

test "a tap with the eraser takes paint off, and never puts any on" {
  var town = Town(1), hand = Hand { tool: :erase }
  town.paint(street_east_of(1, 6), :lasting)
  hand.press(plan.bend(1.5, 6), town)
  for _ in 0..2 {
    hand.tap(edit town)
    expect painted(town).is_empty()
  }
}

test "Once goes around lasting paint, and both kinds come back after Erase all" {
  var town = Town(1), hand = Hand {}
  streets = [1, 2, 3].map(column => street_east_of(column, 6))
  hand.press(plan.bend(1.5, 6), town)
  hand.tap(edit town)
  hand.tool = :once
  hand.press(plan.bend(1, 6), town)
  hand.drag(plan.bend(4, 6), whole_town, edit town)
  expect streets.map(id => town.board.coats[id]) == [:lasting, :once, :once]
  town.erase_all()
  expect painted(town).is_empty()
  town.undo()
  expect streets.map(id => town.board.coats[id]) == [:lasting, :once, :once]
}

test "what each tool's tap and drag do to each kind of paint" {
  (tool, before, tapped, dragged): (Tool, Coat, Coat, Coat) = each(
    (:paint, :bare, :lasting, :lasting),
    (:paint, :once, :lasting, :lasting),
    (:paint, :lasting, :bare, :lasting),
    (:once, :bare, :once, :once),
    (:once, :once, :bare, :once),
    (:once, :lasting, :lasting, :lasting),
    (:erase, :once, :bare, :bare),
    (:erase, :lasting, :bare, :bare),
    (:pan, :once, :once, :once),
  )

  var town = Town(1), hand = Hand { tool }
  (street, is_tap) = (street_east_of(1, 6), each(true, false))
  town.paint(street, before)
  hand.press(plan.bend(1.4, 6), town)
  if is_tap { hand.tap(edit town) } else { hand.drag(plan.bend(1.6, 6), whole_town, edit town) }
  expect town.board.coats[street] == (if is_tap { tapped } else { dragged })
}

test "a cloud follows the hand without painting, and stays for as long as it's held" {
  var town = Town(1), hand = Hand {}
  cloud = town.weather.clouds[1]
  hand.press(cloud.middle() + vec2(20, 0), town)
  hand.drag(cloud.middle() + vec2(-80, 200), whole_town, edit town)
  for _ in 0..20 {
    hand.hold(edit town)
    town.run(1)
  }

  expect (town.weather.clouds[1].at - cloud.at - vec2(-100, 200)).length() < 0.01
  expect painted(town).is_empty() and hand.cloud(town) == 1
}

// The middle of a street that's behind a cloud.
fn under_a_cloud(town: Town) -> Vec2 {
  middles = plan.streets.map(street => street.point_at(street.length / 2))
  middles.min_by(at => (at - town.weather.clouds[0].middle()).length().to_int_clamped())
    else panic("there are streets")
}

test "a tap goes through a cloud and leaves it drifting, but a drag takes it" {
  var town = Town(1), untouched = Town(1)
  at = under_a_cloud(town)
  street = plan.nearest_street(at)
  taps: [(Tool, Coat); _] = [
    (:once, :once), (:once, :bare), (:once, :once), (:paint, :lasting), (:pan, :lasting),
  ]
  for (tool, coat) in taps {
    var hand = Hand { tool }
    hand.press(at, town)
    expect hand.cloud(town) == 0 and (hand.street(town) == street) == (tool != :pan)
    hand.hold(edit town)
    hand.tap(edit town)
    town.run(0.1)
    untouched.run(0.1)
    expect town.board.coats[street] == coat and town.weather == untouched.weather
  }

  var dragging = Hand { tool: :once }
  dragging.press(at, town)
  dragging.drag(at + vec2(-224, 0), whole_town, edit town)
  expect (town.weather.clouds[0].at - untouched.weather.clouds[0].at - vec2(-224, 0)).length()
    < 0.01
  expect painted(town) == [street]
}

test "the crosshair still lifts a cloud that's over a street" {
  var town = Town(1)
  var hand = Hand { at: under_a_cloud(town), is_crosshair: true }
  expect hand.street(town) is none
  hand.act(whole_town, edit town)
  expect hand.grip is :cloud(0, _) and painted(town).is_empty()
}

test "a finger's paint goes on at 30 pixels or as it lifts, unless a second finger lands first" {
  (pixels, is_second_finger, on_map, is_painted): (F32, Bool, Size, Bool) = each(
    (29, false, 1, true),
    (29, true, 1, false),
    (29, true, 2, false),
    (30, true, 1, true),
    (30, true, 2, true),
  )

  var town = Town(1), hand = Hand {}
  hand.press(plan.bend(1.4, 6), town, pointer: :finger(vec2(0, 0)))
  hand.move(plan.bend(1.6, 6), vec2(pixels, 0), whole_town, edit town)
  expect painted(town).is_empty() == (pixels < 30)

  // After a longer stroke, only a finger on the map ends it.
  hand.notice_pinch(is_second_finger, on_map)
  expect (hand.grip == :map) == (on_map == 2 or not is_painted)
  hand.let_go(true, 0, edit town)
  expect painted(town) == (if is_painted { [street_east_of(1, 6)].list() } else { [] })
  expect hand.grip == :nothing and hand.at is none
}

test "switching to Move with the button down leaves the paint alone" {
  var town = Town(1), hand = Hand {}
  town.paint(street_east_of(1, 6), :lasting)
  hand.press(plan.bend(1.5, 6), town)
  hand.tool = :pan
  if each(true, false) {
    hand.drag(plan.bend(4, 6), whole_town, edit town)
  } else {
    hand.tap(edit town)
  }

  expect painted(town) == [street_east_of(1, 6)]
}

test "a stroke from anywhere to anywhere only paints streets that are in view" (x: u8, y: u8) {
  view = Camera2d { top_left: plan.bend(2.5, 1.5), size: vec2(400, 300) }
  var town = Town(1), hand = Hand { grip: :brush, at: plan.bend(4.5, 2) }
  hand.drag(vec2(F32(x), F32(y)).times(plan.size / 255), view, edit town)
  expect painted(town).has(street_east_of(4, 2))

  // The brush reaches a little way past the pointer.
  (low, high) = (view.top_left, view.top_left + view.size)
  for id in painted(town) {
    points = List.filled_by(21, k => plan.streets[id].start.mix(plan.streets[id].end, F32(k) / 20))
    expect points.any(point => (point - point.max(low).min(high)).length() < 32)
  }
}

// Presses the arrow keys until the hand is as near to a point as they can take it.
fn steer_to(edit hand: Hand, goal: Vec2, edit town: Town) {
  for _ in 0..60 {
    gap = (goal - hand.aim(whole_town)).over(stride)
    if gap.x.abs() > 0.5 { hand.nudge(vec2(sign(gap.x), 0), whole_town, edit town) }
    if gap.y.abs() > 0.5 { hand.nudge(vec2(0, sign(gap.y)), whole_town, edit town) }
  }
}

test "the keys can paint every street, one at a time" {
  var town = Town(1), hand = Hand {}
  for id in 0..weather.cloud_count { town.put_cloud(id, vec2(-40, 0)) }
  for id, street in plan.streets {
    steer_to(edit hand, street.point_at(street.length / 2), edit town)
    hand.act(whole_town, edit town)
    expect painted(town) == List.filled_by(id + 1, k => k)
  }
}

test "T does to the crosshair's street what a tap with each tool would, and changes no other" {
  var town = Town(1), hand = Hand { at: plan.bend(1.5, 6) }
  street = street_east_of(1, 6)
  presses: [(Tool, Coat); _] = [
    (:once, :once), (:once, :bare), (:paint, :lasting), (:once, :lasting), (:pan, :lasting),
    (:erase, :bare), (:pan, :bare),
  ]
  for (tool, coat) in presses {
    hand.tool = tool
    hand.act(whole_town, edit town)
    expect town.board.coats[street] == coat and painted(town).all(id => id == street)
  }
}

test "the keys pick up a cloud, carry it and put it down, without painting" {
  var town = Town(1), hand = Hand {}
  cloud = town.weather.clouds[1]
  steer_to(edit hand, cloud.middle(), edit town)
  hand.act(whole_town, edit town)
  for _ in 0..8 { hand.nudge(vec2(0, 1), whole_town, edit town) }
  hand.act(whole_town, edit town)
  hand.nudge(vec2(-1, 0), whole_town, edit town)
  expect (town.weather.clouds[1].at - cloud.at - vec2(0, 232)).length() < 0.01
  expect painted(town).is_empty()
}
