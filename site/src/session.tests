// What fingers do to the paint.
import test_tabs { BrowserTab, css, wait }
import ./looking { canvas }
import ./town/plan

with test_tabs

fn open_paused_phone() -> BrowserTab {
  tab = looking.open_playing(390, 800)
  tab.click("Pause")
  wait(300ms)
  tab
}

// Where the middle of the street that runs east from a junction is, as the page opens.
fn mid_street(tab: BrowserTab, column: F32, row: F32) -> (F64, F64) {
  looking.on_canvas(tab, plan.bend(column + 0.5, row))
}

fn tap_at(tab: BrowserTab, at: (F64, F64)) {
  tab.finger_down(canvas(), at.0, at.1)
  tab.finger_up()
}

fn slide(tab: BrowserTab, from: (F64, F64), pixels: F64) {
  tab.finger_down(canvas(), from.0, from.1)
  tab.finger_move(canvas(), from.0 + pixels, from.1)
}

// Puts down a second finger and spreads the two.
fn spread(tab: BrowserTab, first: (F64, F64)) {
  label = css(".label", text: "Snow dump")
  before = tab.bounding_box(label)
  tab.finger_down(canvas(), first.0, first.1 - 80.0, finger: 2)
  tab.finger_move(canvas(), first.0, first.1 - 160.0, finger: 2)
  tab.finger_move(canvas(), first.0, first.1 + 60.0)
  tab.finger_up(finger: 2)
  tab.finger_up()
  expect tab.bounding_box(label).y > before.y + 50.0
}

// Zooms all the way out, and returns the lens that the page then has.
fn show_all(tab: BrowserTab) -> Lens {
  tab.press("0")
  map = tab.bounding_box(canvas())
  Lens { width: map.width, height: map.height }
}

// A tap with Paint switches a street, so these taps leave no paint only if it was on just those.
fn expect_painted(tab: BrowserTab, streets: [(F32, F32)]) {
  tab.click("Paint")
  whole = show_all(tab)
  for (column, row) in streets { tap_at(tab, whole.on_canvas(plan.bend(column + 0.5, row))) }
  wait(300ms)
  expect tab.is_disabled("Erase all")
}

test "a pinch whose first finger slips 14 pixels paints nothing, and Undo still works" {
  set_time_limit(480s)
  tab = open_paused_phone()
  tap_at(tab, mid_street(tab, 4, 1))
  wait(300ms)
  tab.tap("Erase all")
  (x, y) = mid_street(tab, 4, 4)
  slide(tab, (x, y), 14.0)
  spread(tab, (x + 14.0, y))
  wait(300ms)
  expect tab.is_disabled("Erase all") and tab.is_enabled("Undo")
  tab.tap("Undo")
  expect_painted(tab, [(4, 1)])
}

test "with Erase, such a pinch leaves a painted street painted" {
  set_time_limit(480s)
  tab = open_paused_phone()
  (x, y) = mid_street(tab, 4, 4)
  tap_at(tab, (x, y))
  tab.tap("Erase")
  slide(tab, (x, y), 14.0)
  spread(tab, (x + 14.0, y))
  expect_painted(tab, [(4, 4)])
}

test "a short stroke paints, and a long one keeps its paint when a second finger lands" {
  set_time_limit(480s)
  tab = open_paused_phone()
  slide(tab, mid_street(tab, 4, 1), 14.0)
  tab.finger_up()
  (x, y) = mid_street(tab, 4, 4)
  slide(tab, (x, y), 100.0)
  spread(tab, (x + 100.0, y))
  expect_painted(tab, [(4, 1), (4, 4), (5, 4)])
}
