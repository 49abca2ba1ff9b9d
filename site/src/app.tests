import shading { Vec2, direction, vec2 }
import test_tabs { BrowserTab, TestColor, becomes_true, css, open_tab, wait }
import ./lens { Lens }
import ./looking {
  brightness, color_of, is_behind_cloud, is_behind_pin, is_in_storm, is_warm, open_page,
}
import ./picture/poses { Poses }
import ./picture/vehicles
import ./town/helpers { errand_of, first_ambulance, second_ambulance }
import ./town/places { Workplace }
import ./town/plan
import ./town/snow
import ./town/tally
import ./town/town { Town }
import ./town/traffic { route_of }

with test_tabs

test "a browser without a GPU is told what's missing" {
  expect open_tab("/").is_visible("This page needs WebGPU.")
}

test "cleared streets are dark, buried ones are pale, and the river is blue" {
  set_time_limit(480s)
  (tab, town) = (open_page(:drawn), session.opening_town())
  moving = vehicles.all(town, Poses(town)).filter(each => each.is_running)
  var cleared = List<Int>(), buried = List<Int>()
  for id, street in plan.streets {
    mid_patch = street.length * 8.5 / snow.patches_per_street
    beside_line = street.point_at(mid_patch) + street.direction().perpendicular() * 4
    if moving.any(each => (each.pose.to_ground(vec2(15, 0)) - beside_line).length() < 32) {
      continue
    }

    if is_in_storm(town, beside_line) { continue }
    depth = town.snow.road[snow.patch_at(id, mid_patch)]
    if depth < 250 { cleared.push(brightness(color_of(tab, beside_line))) }
    if depth > 1500 { buried.push(brightness(color_of(tab, beside_line))) }
  }

  expect cleared.size > 10 and cleared.all(level => level < 80)
  expect buried.size > 10 and buried.all(level => level > 100)
  water = color_of(tab, plan.bend(6.5, 2.5))
  expect water.r < 60 and water.b > 80
}

test "the hospital shows its red cross, the houses their windows, and the forest its pines" {
  set_time_limit(480s)
  tab = open_page(:drawn)
  cross = color_of(tab, Workplace.hospital.site() + vec2(6, -18))
  expect cross.r > 200 and cross.g < 90

  // A row of points across the front of each of ten houses should find some windows.
  fronts =
    places.homes[..10].flat_map(home => List.filled_by(8, k => home.at + vec2(F32(k) * 2 - 7, 8)))
  expect fronts.count(point => is_warm(color_of(tab, point))) >= 5

  lamp = color_of(tab, plan.bend(3, 2) - vec2(13, 14))
  expect brightness(lamp) > 220
  forest = List.filled_by(20, k => color_of(tab, vec2(1180 + F32(k) * 3, 10)))
  expect forest.any(color => brightness(color) < 45) and forest.any(color => brightness(color) > 80)
}

test "plows, trucks and cars are drawn where the town has them" {
  set_time_limit(480s)
  (tab, town) = (open_page(:drawn), session.opening_town())
  poses = Poses(town)
  for plow in poses.plows.filter(pose => not is_behind_cloud(town, pose.at)) {
    // A flake or a puff of spray may cover part of the cab.
    cab = [vec2(3, 2.5), vec2(3, -2.5), vec2(0, 3), vec2(0, -3)]
    expect cab.count(point => is_warm(color_of(tab, plow.to_ground(point)))) >= 2
  }

  for truck in poses.trucks.filter(pose => not is_behind_cloud(town, pose.at)) {
    cab = List.filled_by(5, k => color_of(tab, truck.to_ground(vec2(6 + F32(k) * 2, 0))))
    expect cab.any(color => color.b > 190 and color.r < 150)
  }

  // Every eighth car is red.
  var seen = 0
  for number in 0..first_ambulance by 8 {
    if town.traffic.drivers[number].is_parked_at(:home) { continue }
    if is_behind_cloud(town, poses.cars[number].at) { continue }
    roof =
      List.filled_by(6, k => color_of(tab, poses.cars[number].to_ground(vec2(F32(k) * 2 - 2, 0))))
    expect roof.any(color => Int(color.r) > Int(color.b) + 50)
    seen += 1
  }

  expect seen >= 2
}

test "each cloud is drawn above its patch of town, with flakes falling under it" {
  set_time_limit(480s)
  (tab, town) = (open_page(:drawn), session.opening_town())
  fleet = vehicles.all(town, Poses(town))
  for cloud in town.weather.clouds {
    // Vehicles show through it.
    crown = List.filled_by(5, k => cloud.middle() + vec2(F32(k) * 8 - 16, -16))
    solid = crown.filter(
      point => fleet.all(
        each => (each.pose.at - point).length()
          > each.half_length() * (if each.is_running { 1.7 } else { 1.1 })
      )
    )
    wider = List.filled_by(9, k => cloud.middle() + vec2(F32(k) * 8 - 32, -16))
    expect wider.count(point => brightness(color_of(tab, point)) > 160) >= 2
    expect solid.all(point => is_behind_pin(town, point) or brightness(color_of(tab, point)) > 160)
  }

  // A flake is the only bright thing that's in one frame and gone from the next.
  below = List.filled_by(60, k => town.weather.clouds[3].at + vec2(F32(k) * 1.5 - 45, 0))
  before = below.map(point => brightness(color_of(tab, point)))
  tab.click("Play")
  looking.draw(tab)
  after = below.map(point => brightness(color_of(tab, point)))
  expect List.filled_by(60, k => before[k] - after[k]).count(change => change.abs() > 40) >= 4
}

fn is_green(color: TestColor) -> Bool { color.r < 90 and color.g > 190 }

fn is_red(color: TestColor) -> Bool { color.r > 220 and color.g < 110 }

fn is_violet(color: TestColor) -> Bool { color.b > 220 and Int(color.r) > Int(color.g) + 20 }

// A point on the north curb of the street that runs east from a junction.
fn curb(column: F32, row: F32) -> Vec2 {
  street = plan.streets[plan.nearest_street(plan.bend(column + 0.5, row))]
  street.point_at(street.length / 2) - street.direction().perpendicular() * 10.1
}

test "a drag paints the streets that it follows, and another carries a cloud away" {
  set_time_limit(480s)
  (tab, town) = (open_page(:drawn), session.opening_town())
  curbs = [curb(1, 0), curb(2, 0), curb(3, 0)]
  expect not curbs.any(point => is_green(color_of(tab, point)))
  looking.drag(tab, plan.bend(1, 0), plan.bend(3, 0))

  (cloud, woods) = (town.weather.clouds[0].middle(), vec2(10, 760))
  expect brightness(color_of(tab, woods - vec2(0, 16))) < 130
  looking.drag(tab, cloud, woods)
  looking.draw(tab)
  expect curbs.map(point => is_green(color_of(tab, point))) == [true, true, false]
  expect brightness(color_of(tab, woods - vec2(0, 16))) > 160
}

// Which of the first four streets along the top of the town are painted.
fn top_streets(tab: BrowserTab) -> List<Bool> {
  looking.draw(tab)
  List.filled_by(4, k => is_green(color_of(tab, curb(F32(k + 1), 0))))
}

test "Z brings back the paint a minute after C, and turns nothing else back" {
  set_time_limit(480s)
  tab = open_page(:paused)
  looking.drag(tab, plan.bend(1, 0), plan.bend(4, 0))
  for _ in 0..2 { tab.press("c") }
  expect top_streets(tab) == [false, false, false, false]
  tab.click("Play")
  wait(1m)
  tab.click("Pause")
  wait(300ms)

  figures = css("time, #tally dd, #ledger dd")
  before = tab.texts(figures)
  for _ in 0..2 {
    tab.press("z")
    wait(300ms)
    expect top_streets(tab) == [true, true, true, false]
    expect tab.texts(figures) == before and before[0] == "7:13 am"
  }
}

fn is_lime(color: TestColor) -> Bool { color.r > 150 and color.g > 200 and color.b < 110 }

test "Once is a broken lime line beside lasting paint's green one, before C and after Z" {
  set_time_limit(480s)
  tab = open_page(:paused)
  looking.drag(tab, plan.bend(1, 0), plan.bend(2, 0))
  tab.press("o")
  looking.drag(tab, plan.bend(1, 0), plan.bend(4, 0))
  for keys in [List<Text>(), ["c", "z"]] {
    for key in keys { tab.press(key) }
    expect top_streets(tab) == [true, false, false, false]
    for column in [F32(2), 3] {
      expect is_lime(color_of(tab, curb(column, 0)))
      expect not is_lime(color_of(tab, curb(column, 0) + vec2(9, 0)))
    }
  }
}

test "once another street is painted, Undo is no longer on offer" {
  set_time_limit(480s)
  tab = open_page(:paused)
  looking.drag(tab, plan.bend(1, 0), plan.bend(4, 0))
  tab.press("c")
  expect tab.is_enabled("Undo")
  looking.drag(tab, plan.bend(4, 0), plan.bend(5, 0))
  expect tab.is_disabled("Undo")
  tab.press("z")
  expect top_streets(tab) == [false, false, false, true]
}

fn is_blue(color: TestColor) -> Bool { color.b > 230 and color.r < 90 }

fn is_pink(color: TestColor) -> Bool { color.r > 230 and color.g < 100 and color.b > 130 }

// Whether the middle of a street has this color, between any stripes, cars and flakes.
fn shows(tab: BrowserTab, id: plan.StreetId, is_color: fn(TestColor) -> Bool) -> Bool {
  street = plan.streets[id]
  for k in 0..4 {
    if is_color(color_of(tab, street.point_at(street.length / 2 + F32(k) * 5))) { return true }
  }

  false
}

// Moves the town on as the page does, at ten frames a second.
fn play(edit town: Town, edit poses: Poses, frames: Size) {
  for _ in 0..frames {
    town.run(0.1)
    poses.follow(town, 0.1)
  }
}

// The colors across one side of the first ambulance's ring.
fn ring_colors(tab: BrowserTab, poses: Poses, side: F32) -> List<TestColor> {
  List.filled_by(
    5,
    k => color_of(tab, poses.cars[first_ambulance].to_ground(vec2(0, side * (15 + F32(k) * 2)))),
  )
}

test "both ambulances start at the hospital, and at 5:40 one flashes and has a route" {
  set_time_limit(480s)
  tab = open_page(:drawn)
  var town = session.opening_town()
  var poses = Poses(town)
  for bay in poses.cars[first_ambulance..] {
    expect (bay.at - Workplace.hospital.site()).length() < 65
    cross = color_of(tab, bay.to_ground(vec2(-4.4, 0)))
    expect Int(cross.r) > Int(cross.b) + 40
      and brightness(color_of(tab, bay.to_ground(vec2(2, 0)))) > 120
  }

  play(edit town, edit poses, 43)
  route = town.traffic.routes()[1..].map(leg => leg.from.street)
  in_view =
    route[..route.size - 1].filter(id => not is_in_storm(town, plan.streets[id].point_at(60)))
  expect in_view.size >= 3 and not in_view.any(id => shows(tab, id, is_blue))
  looking.play_to_first_call(tab)
  looking.draw(tab)
  expect in_view.all(id => shows(tab, id, is_blue))

  // Half a second later, the ring's two sides have traded colors.
  for red_side in [F32(-1), 1] {
    (red, blue) = (ring_colors(tab, poses, red_side), ring_colors(tab, poses, -red_side))
    expect red.any(is_red) and blue.any(is_blue) and not blue.any(is_red)
    tab.click("Play")
    wait(500ms)
    tab.click("Pause")
    looking.draw(tab)
    play(edit town, edit poses, 5)
  }
}

test "a closed street that holds an ambulance stands out, with or without paint" {
  set_time_limit(480s)
  tab = open_page(:paused)
  tab.click("Play")
  expect becomes_true(120s, () => tab.is_visible("Ambulance held by a closed street"))
  tab.click("Pause")
  looking.draw(tab)
  closed = List.filled_by(plan.street_count, id => id).first_where(id => shows(tab, id, is_pink))
    else panic("no street stands out")

  (street, middle) =
    (plan.streets[closed], plan.streets[closed].point_at(plan.streets[closed].length / 2))
  tab.press("o")
  looking.tap(tab, middle)
  looking.point_to(tab, Vec2.zero())
  looking.draw(tab)
  expect shows(tab, closed, is_pink)
  expect [F32(-10.1), 10.1].any(
    side => is_lime(color_of(tab, middle + street.direction().perpendicular() * side))
  )
}

test "a closed street stands out on an ambulance's way back to the hospital too" {
  set_time_limit(480s)
  tab = open_page(:paused)
  var town = session.opening_town()
  var poses = Poses(town)
  tab.click("Play")
  wait(75s)
  tab.click("Pause")
  play(edit town, edit poses, 750)
  looking.draw(tab)

  // The first ambulance has answered its call, and the second's route doesn't use these streets.
  expect errand_of(town.traffic.drivers[first_ambulance]) is :returning(_)
  outbound = route_of(town.traffic, second_ambulance).map(leg => leg.from.street)
  closed = route_of(town.traffic, first_ambulance)
    .filter(leg => leg.is_closed and not outbound.has(leg.from.street))
  expect not closed.is_empty() and closed.all(leg => shows(tab, leg.from.street, is_pink))
}

test "a tap paints through a cloud, and the paint, a plow and a route all show through one" {
  set_time_limit(480s)
  tab = open_page(:paused)
  var town = session.opening_town()
  var poses = Poses(town)
  cloud = town.weather.clouds[0].middle()
  tab.press("o")

  // The drag takes the cloud to the top street, and paints nothing.
  looking.drag(tab, cloud, curb(2, 0))
  town.put_cloud(0, town.weather.clouds[0].at + curb(2, 0) - cloud)
  wait(300ms)
  expect tab.is_disabled("Erase all")
  looking.tap(tab, curb(2, 0))
  looking.point_to(tab, Vec2.zero())
  looking.draw(tab)
  expect brightness(color_of(tab, curb(2, 0) - vec2(0, 22))) > 160
  (street, edge) = (color_of(tab, curb(2, 0) + vec2(0, 14)), color_of(tab, curb(2, 0)))
  expect brightness(street) < 110 and edge.g > 200 and Int(edge.g) > Int(edge.b) + 80

  looking.play_to_first_call(tab)
  play(edit town, edit poses, 43)
  leg = town.traffic.routes()[1].from
  (on_route, plow) = (leg.moved(leg.length() / 2).point(), poses.plows[0])
  looking.drag(tab, curb(2, 0), on_route)
  looking.drag(tab, town.weather.clouds[1].middle(), plow.at)
  looking.draw(tab)
  expect shows(tab, leg.street, color => color.b > 220 and color.r < 130)
  cab = [vec2(3, 2.5), vec2(3, -2.5), vec2(0, 3), vec2(0, -3)]
  expect cab.count(point => is_warm(color_of(tab, plow.to_ground(point)))) >= 2
}

test "zooming in enlarges the town hall's clock, which tells the time" {
  set_time_limit(480s)
  tab = open_page(:drawn)
  box = tab.bounding_box(looking.canvas())
  var closer = Lens { width: box.width, height: box.height }
  closer.zoom_by(4.0)
  (x, y) = closer.on_canvas(Workplace.town_hall.site() + vec2(8.2, -14))
  expect brightness(tab.color_at(looking.canvas(), x, y)) < 200
  for _ in 0..2 { tab.click("Zoom in") }
  looking.draw(tab)
  expect brightness(tab.color_at(looking.canvas(), x, y)) > 220

  // At 5:33 both hands point down, and at nine they wouldn't.
  dial = Workplace.town_hall.site() + vec2(6, -16)
  is_dark = [vec2(0.55, 2.2), vec2(-1.05, 3.1), vec2(0, -3), vec2(-2.2, 0)].map(offset => {
    (across, down) = closer.on_canvas(dial + offset)
    brightness(tab.color_at(looking.canvas(), across, down)) < 150
  })

  expect is_dark == [true, true, false, false]
}

test "stuck cars have red pins, snowed-in drivers violet ones, and blades throw snow" {
  set_time_limit(480s)
  (tab, town) = (open_page(:drawn), session.opening_town())
  (poses, drivers) = (Poses(town), town.traffic.drivers)
  expect tally.count(drivers, :stuck, 1) > 0 and tally.count(drivers, :cut_off, 1) > 0
  for k, each in drivers {
    status = tally.status_of(each, 1)
    if status is not :stuck | :cut_off { continue }
    above = List.filled_by(8, step => color_of(tab, poses.cars[k].at - vec2(0, 7 + F32(step))))
    expect above.any(color => if status == :stuck { is_red(color) } else { is_violet(color) })
  }

  // Under a beacon the ground is orange, so only flying snow is this blue.
  throwing = town.plows.filter(plow => plow.speed > 10 and plow.snow_at_blade(town.snow) > 1000)
  in_view =
    throwing.map(plow => poses.plows[plow.id]).filter(pose => not is_behind_cloud(town, pose.at))
  expect in_view.size >= 3
  for pose in in_view {
    spray =
      List.filled_by(6, k => color_of(tab, pose.to_ground(vec2(8 - F32(k) * 2, 10 + F32(k) * 1.6))))
    expect spray.any(color => color.b > 210)
  }
}

test "an overdue car's red pin is over twenty pixels tall, on a phone too, and no other is" {
  set_time_limit(480s)
  (width, height, pixel_ratio) = each((1280, 800, 1.0), (700, 360, 2.0))
  tab = open_page(:paused, width: width, height: height, pixel_ratio: pixel_ratio)
  var town = session.opening_town()
  var poses = Poses(town)

  // By 6:28, both kinds of pin are in a phone's view.
  tab.click("Play")
  wait(33s)
  tab.click("Pause")
  play(edit town, edit poses, 330)
  looking.draw(tab)

  var seen = Set<Bool>()
  for k, each in town.traffic.drivers {
    (x, y) = looking.on_canvas(tab, poses.cars[k].at)
    if each.car.state is not :stuck(_)
        or not (0.0 < x < tab.bounding_box(looking.canvas()).width and y > 26.0) {
      continue
    }

    // As a crew digs, the left of a pin is the last part to turn orange.
    above = List.filled_by(6, step => tab.color_at(looking.canvas(), x - 2.0, y - 20.5 - F64(step)))
    expect above.any(is_red) == each.car.is_overdue(town.day.minute())
    seen.add(above.any(is_red))
  }

  expect seen.size == 2
}

test "by nine it's light, the dump has a heap, and the morning's count is announced and listed" {
  set_time_limit(480s)
  tab = open_page(:drawn)
  tab.click("Play")
  tab.set_frame_rate(4)
  expect becomes_true(130s, () => tab.count(css("#mornings li")) == 1)
  tab.click("Pause")
  tab.set_frame_rate(10)
  wait(300ms)
  looking.draw(tab)

  arrived = tab.texts(css("#mornings b"))[0].to_int() else panic("it isn't a number")
  expect 120 < arrived < 200
  expect tab.has_text(
    css(".toast", showing: "Nine"),
    "Nine o'clock: {arrived} of 200 made it to work.",
  )
  labels = tab.texts(css(".label b")).filter_map(label => label.cut('/').0.to_int())
  expect labels.size == 5 and tab.texts(css(".headline strong")) == ["{labels.sum()}"]

  // The heap is brighter than level snow on its sunny side, and casts a shadow.
  across_heap =
    List.filled_by(20, k => brightness(color_of(tab, places.dump + vec2(F32(k) * 2 - 34, 6))))
  expect across_heap.any(level => level > 235) and across_heap.any(level => level < 205)
}

test "the town survives the loss of the GPU" {
  set_time_limit(480s)
  tab = open_page(:drawn)
  looking.drag(tab, plan.bend(1, 0), plan.bend(2, 0))
  tab.lose_gpu(missing_for: 1s)
  wait(5s)
  looking.draw(tab)
  expect is_green(color_of(tab, curb(1, 0)))
}

test "a claimed street has orange dots, and a cloud under the pointer has a ring" {
  set_time_limit(480s)
  (tab, town) = (open_page(:drawn), session.opening_town())
  moving = vehicles.all(town, Poses(town)).filter(each => each.is_running)
  claimed = town.board.jobs.filter_map(job => job)
  dots =
    claimed.flat_map(id => [F32(22.5), 49.5, 85.5].map(along => plan.streets[id].point_at(along)))
  in_view = dots.filter(
    dot => not is_in_storm(town, dot)
      and not is_behind_pin(town, dot)
      and moving.all(each => (each.pose.at - dot).length() > 22)
  )
  expect in_view.size >= 2
  for dot in in_view {
    color = color_of(tab, dot)
    expect Int(color.r) > Int(color.b) + 30
  }

  cloud = town.weather.clouds[1]
  arc = List.filled_by(10, k => cloud.at + direction(1 + F32(k) * 0.04) * cloud.radius)
  before = arc.count(point => color_of(tab, point).b > 240)
  looking.point_to(tab, cloud.middle())
  looking.draw(tab)
  expect arc.count(point => color_of(tab, point).b > 240) >= before + 3
}

// How much brighter the ridge beside the middle of a street is than the ground just beyond it.
fn ridge_of(tab: BrowserTab, street: plan.Street) -> Int {
  (middle, outward) = (street.point_at(street.length / 2), street.direction().perpendicular())
  levels = [F32(12), 18].map(offset => brightness(color_of(tab, middle + outward * offset)))
  levels[0] - levels[1]
}

test "tall banks stand out beside their streets" {
  set_time_limit(480s)
  (tab, town) = (open_page(:drawn), session.opening_town())
  var tall = List<Int>(), none_yet = List<Int>()
  for id, street in plan.streets {
    bank = town.snow.bank[snow.patch_at(id, street.length / 2)]
    if is_in_storm(town, street.point_at(street.length / 2)) { continue }
    if bank > 1500 { tall.push(ridge_of(tab, street)) }
    if town.snow.banked(id) == 0 and none_yet.size < 12 { none_yet.push(ridge_of(tab, street)) }
  }

  expect tall.sorted()[tall.size / 2] > none_yet.sorted()[none_yet.size / 2] + 4
}
