// The rule for callers' markers, read back from the page as a browser lays it out.
import math { tau }
import random { Rng }
import shading { Vec2, direction, vec2 }
import sim { always }
import test_tabs { BoundingBox, BrowserTab, becomes_true, css, wait }
import ./looking { is_inside, open_page }
import ./town/callouts { Log }
import ./town/day
import ./town/places { Workplace }
import ./town/traffic { Traffic }

with test_tabs

// Plays until the clock has reached this minute of the day, and pauses.
fn pause_at(tab: BrowserTab, hour: Int, minute: Int) {
  readings = List.filled_by(2, late => day.label_of(hour * 60 + minute + late))
  expect becomes_true(300s, () => readings.has(tab.texts(css("time"))[0]))
  tab.press("k")
  wait(300ms)
}

fn middle(box: BoundingBox) -> Vec2 {
  vec2(F32(box.x + box.width / 2.0), F32(box.y + box.height / 2.0))
}

// Where a point of the ground is in the window, going by two of the map's labels.
fn in_window(tab: BrowserTab, ground: Vec2) -> Vec2 {
  sites = [Workplace.bakery, :school].map(workplace => workplace.site() + vec2(6, 45))
  labels = ["Bakery", "School"].map(name => {
    box = tab.bounding_box(css(".label", showing: name))
    middle(box) + vec2(0, F32(box.height / 2.0))
  })

  scale = (labels[1] - labels[0]).length() / (sites[1] - sites[0]).length()
  labels[0].mix(labels[1], 0.5) + (ground - sites[0].mix(sites[1], 0.5)) * scale
}

// The homes of the first four callers.
fn first_homes() -> List<Vec2> {
  var log = Log(1), cars = Traffic(1)
  log.step(day.minutes_per_day + 6 * 60, edit cars)
  log.calls.map(call => places.homes[call.home].at)
}

// The way that a marker's arrow points, if it has one.
fn arrow_of(tab: BrowserTab, marker: Str) -> Vec2? {
  if tab.count(css("{marker} .arrow")) == 0 { return none }
  style = tab.attribute(css("{marker} .arrow"), "style") else panic("it has no style")
  turns = style.replace("rotate: ", "").replace("turn;", "").to_float() else panic("it's no angle")
  direction(F32(turns * tau))
}

// Each of these homes has a marker and a time that are on the map with nothing over them, and the
// marker is on the home or points to it.
fn expect_in_sight(tab: BrowserTab, homes: [Vec2]) {
  canvas = tab.bounding_box(looking.canvas())

  // Whatever comes after the markers is drawn over them. `.zoom` only holds its buttons.
  var taken =
    tab.bounding_boxes(css(".caller ~ :not(.caller, .zoom), .zoom button, .map ~ .toasts"))
  expect tab.count(css(".caller")) == homes.size
  for k, home in homes {
    marker = ":nth-child({k + 1} of .caller)"
    parts = tab.bounding_boxes(css("{marker}, {marker} .arrow, {marker} small"))
    for part in parts {
      expect is_inside(part, canvas) and not taken.any(cover => cover.overlaps(part))
    }

    time = parts[parts.size - 1]
    expect parts.count(part => part.overlaps(time)) == 1
    taken.extend(parts)

    // The labels are placed to the nearest pixel, so the home is only known to about two.
    gap = in_window(tab, home) - middle(parts[0])
    expect (gap - (arrow_of(tab, marker) else Vec2.zero()) * gap.length()).length() < 3
  }
}

test "a large phone that's held sideways shows both callers at 6:42" {
  set_time_limit(480s)
  (width, height) = each((915, 412), (874, 402), (932, 430), (915, 360))
  tab = open_page(:playing, width: width, height: height, has_touch: true)
  pause_at(tab, 6, 42)
  expect tab.texts(css(".caller small")) == ["5:40 am", "6:40 am"]
  expect_in_sight(tab, first_homes()[..2])
}

test "both callers stay in sight when a phone is turned, and turned back" {
  set_time_limit(480s)
  tab = open_page(:playing, width: 412, height: 915, has_touch: true)
  pause_at(tab, 6, 41)
  for (width, height) in [(915, 412), (412, 915)] {
    tab.resize(width, height)
    wait(100ms)
    expect_in_sight(tab, first_homes()[..2])
  }
}

test "in a large window a marker is on its home, and waits at the edge once that's out of view" {
  set_time_limit(480s)
  tab = open_page(:playing)
  pause_at(tab, 5, 41)
  expect_in_sight(tab, first_homes()[..1])
  expect tab.count(css(".arrow")) == 0

  for key in ["+", "+", "left", "left"] { tab.press(key) }
  expect in_window(tab, first_homes()[0]).x > 1280
  expect_in_sight(tab, first_homes()[..1])
  expect tab.count(css(".arrow")) == 1 and middle(tab.bounding_box(css(".caller"))).x > 1250
}

test "a marker's time turns late at its deadline, and the marker goes once the call is answered" {
  set_time_limit(480s)
  tab = open_page(:playing)
  for (minute, late, deadline) in [
    (54, 0, "5:40 am call: 1 min left"),
    (55, 1, "6:40 am call: 60 min left"),
  ] {
    pause_at(tab, 6, minute)
    expect tab.texts(css("time")) == ["6:{minute} am"] and tab.texts(css("#deadline")) == [deadline]

    // A time gets its color from its marker's class.
    both: List<Text> = ["5:40 am", "6:40 am"]
    expect tab.texts(css(".caller.is-late small")) == both[..late]
    expect tab.texts(css(".caller.is-running small")) == both[late..]
    tab.press("k")
  }

  expect becomes_true(60s, () => tab.texts(css("#calls small"))[0].starts_with("Answered"))
  expect tab.texts(css(".caller small")) == ["6:40 am"]
  expect tab.texts(css("#calls li > *"))[..2] == ["5:40 am", "Late"]
}

// The homes of the first morning's calls that the desk lists as unanswered.
fn waiting_homes(tab: BrowserTab) -> List<Vec2> {
  var homes = List<Vec2>()
  for k, detail in tab.texts(css("#calls small")) {
    if not detail.starts_with("Answered") { homes.push(first_homes()[k]) }
  }

  homes
}

// A window that the rule covers. Small ones are the likeliest, since they're the most crowded.
fn draw_window(edit luck: Rng) -> (Int, Int) {
  (long, short) = (640 + luck.below(1 + luck.below(1400)), 360 + luck.below(1 + luck.below(800)))
  if luck.chance(0.6) { (long, short) } else { (short, long) }
}

// Resizes the window, or zooms or moves the map, in ways that leave the hint up.
fn wander(tab: BrowserTab, edit luck: Rng) {
  if luck.chance(0.4) {
    (width, height) = draw_window(edit luck)
    tab.resize(width, height)
    wait(100ms)
    return
  }

  key = luck.choice(["+", "+", "-", "0", "up", "down", "left", "right"])
    else panic("there are keys")
  for _ in 0..=luck.below(4) { tab.press(key) }
}

// No message goes away while one has the focus.
fn keep_messages_up(tab: BrowserTab) {
  expect becomes_true(5s, () => tab.count(css(".toast")) == 1)
  tab.focus("Dismiss")
}

test "every caller is in sight in any window, at any zoom, wherever the map is moved" {
  set_time_limit(480s)
  has_touch = each(true, false)
  tab = open_page(:playing, width: 844, height: 390, has_touch: has_touch)
  keep_messages_up(tab)
  var luck = random.new(if has_touch { 1 } else { 2 })

  // The first caller lives in the north of town, and the other two in the south.
  for hour in [6, 7] {
    pause_at(tab, hour, 41)
    homes = waiting_homes(tab)
    expect homes.size >= 2
    for _ in 0..80 {
      wander(tab, edit luck)
      expect_in_sight(tab, homes)
    }

    tab.press("k")
  }

  expect tab.count(css(".toast")) == 3 and tab.count(css(".hint")) == 1
}

test "the keys' crosshair hides no part of a marker or its time" {
  set_time_limit(480s)
  tab = open_page(:playing)
  pause_at(tab, 5, 41)
  tab.press("shift+up")
  for _ in 0..40 {
    gap = middle(tab.bounding_box(css(".caller"))) - middle(tab.bounding_box(css(".crosshair")))
    if gap.length() < 20 { break }
    tab.press(if gap.x > 12 { "shift+right" } else { "shift+up" })
  }

  expect tab.bounding_box(css(".crosshair")).overlaps(tab.bounding_box(css(".caller")))
  expect_in_sight(tab, first_homes()[..1])
}

test "however many messages pile up, they stay off the map, and the newest shows in full" {
  set_time_limit(480s)
  tab = open_page(:playing, width: 360, height: 640, has_touch: true)
  tab.set_frame_rate(4)
  keep_messages_up(tab)
  tab.press("f")
  expect becomes_true(120s, () => tab.count(css(".toast")) == 5)
  var luck = random.new(3)
  for (width, height) in [(360, 640), (640, 360)]
      + List.filled_by(20, _ => draw_window(edit luck)) {
    tab.resize(width, height)
    pile = tab.bounding_box(css(".toasts"))
    expect not pile.overlaps(tab.bounding_box(looking.canvas()))
    expect is_inside(tab.bounding_boxes(css(".toast"))[0], pile)
    expect is_inside(pile, tab.bounding_box(css("main")))
  }
}

// The one message is in the window, and is over neither the map nor the line under the clock.
fn expect_message_in_sight(tab: BrowserTab, width: Int, height: Int) {
  message = tab.bounding_box(css(".toast"))
  expect is_inside(message, BoundingBox { x: 0.0, y: 0.0, width: F64(width), height: F64(height) })
  expect not tab.bounding_boxes(css("canvas, #deadline")).any(box => box.overlaps(message))
}

test "on an untouched phone, a call's message, its marker and all of its time are in sight" {
  set_time_limit(480s)
  (width, height, arrows) = each((700, 360, 0), (360, 700, 1), (844, 390, 0), (390, 800, 1))
  tab = open_page(:playing, width: width, height: height, has_touch: true)
  expect becomes_true(5s, () => tab.count(css(".toast")) == 1)
  wait(300ms)
  expect tab.texts(css(".caller small")) == ["5:40 am"]
    and tab.count(css(".caller .arrow")) == arrows
  expect_message_in_sight(tab, width, height)
  expect_in_sight(tab, first_homes()[..1])

  // The second caller lives on the bottom street, by the toolbar.
  expect becomes_true(40s, () => tab.count(css(".toast", showing: "6:40 am")) == 1)
  wait(300ms)
  expect tab.texts(css(".caller small")) == ["5:40 am", "6:40 am"]
  expect_message_in_sight(tab, width, height)
  expect_in_sight(tab, first_homes()[..2])
}

test "in a short window, the first call's message hides neither its marker nor its time" {
  set_time_limit(480s)
  (width, height, has_touch) = each((854, 480, true), (1280, 560, false))
  tab = open_page(:playing, width: width, height: height, has_touch: has_touch)
  pause_at(tab, 5, 41)
  message = tab.bounding_box(css(".toast", showing: "Ambulance call at 5:40 am"))
  expect is_inside(message, tab.bounding_box(css("main")))
  expect not tab.bounding_boxes(css(".caller, .caller small")).any(part => part.overlaps(message))
  expect_in_sight(tab, first_homes()[..1])
}

test "the hint doesn't hide the second morning's first caller" {
  set_time_limit(480s)
  (width, height) = each((700, 360), (360, 700))
  tab = open_page(:playing, width: width, height: height, has_touch: true)
  tab.set_frame_rate(4)
  wait(290s)
  pause_at(tab, 5, 42)

  // One of yesterday's calls is still waiting, so a long time is tried too.
  expect tab.texts(css(".caller small")) == ["Day 1, 7:40 am", "5:40 am"]
  hint = tab.bounding_box(css(".hint"))
  expect not tab.bounding_boxes(css(".caller, .caller small")).any(part => part.overlaps(hint))
  expect_in_sight(tab, first_homes()[2..])
}

test "two callers who are out of view both show, from each corner of a zoomed map" {
  set_time_limit(480s)
  tab = open_page(:playing, width: 390, height: 800, has_touch: true)
  pause_at(tab, 7, 41)
  for _ in 0..2 { tab.tap("Zoom in") }
  for _ in 0..60 { tab.press("left") }

  // It goes clockwise from the northwest. From the southeast, the 7:40 caller's home is in view.
  for (key, arrows) in [("up", 2), ("right", 2), ("down", 1), ("left", 2)] {
    for _ in 0..60 { tab.press(key) }
    expect tab.texts(css(".caller small")) == ["6:40 am", "7:40 am"]
    expect tab.count(css(".arrow")) == arrows
    expect_in_sight(tab, first_homes()[1..3])
  }
}

test "a caller who's out of view has an arrow from the moment that their marker appears" {
  set_time_limit(480s)
  tab = open_page(:playing, width: 390, height: 800, has_touch: true)
  always(() => tab.count(css(".caller")) == tab.count(css(".caller .arrow")), () => wait(5s))
  expect_in_sight(tab, first_homes()[..1])
}
