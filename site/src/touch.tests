// What fingers do to the paint.
import math { tau }
import random
import shading { vec2 }
import test_tabs { BrowserTab, css, wait }
import ./hand { Hand, Tool }
import ./lens { Lens }
import ./looking { canvas, open_page }
import ./session { opening_town }
import ./town/dispatch { Coat }
import ./town/plan
import ./town/town { Town }

with test_tabs

// Where the middle of the street that runs east from a junction is, as the page opens.
fn mid_street(tab: BrowserTab, column: F32, row: F32) -> (F64, F64) {
  looking.on_canvas(tab, plan.bend(column + 0.5, row))
}

fn tap_at(tab: BrowserTab, at: (F64, F64)) {
  tab.finger_down(canvas(), at.0, at.1)
  tab.finger_up()
}

fn slide(tab: BrowserTab, from: (F64, F64), pixels: F64) {
  tab.finger_down(canvas(), from.0, from.1)
  tab.finger_move(canvas(), from.0 + pixels, from.1)
}

// Puts down a second finger and spreads the two.
fn spread(tab: BrowserTab, first: (F64, F64)) {
  label = css(".label", text: "Snow dump")
  before = tab.bounding_box(label)
  tab.finger_down(canvas(), first.0, first.1 - 80.0, finger: 2)
  tab.finger_move(canvas(), first.0, first.1 - 160.0, finger: 2)
  tab.finger_move(canvas(), first.0, first.1 + 60.0)
  tab.finger_up(finger: 2)
  tab.finger_up()
  expect tab.bounding_box(label).y > before.y + 50.0
}

// Zooms all the way out, and returns the lens that the page then has.
fn show_all(tab: BrowserTab) -> Lens {
  tab.press("0")
  map = tab.bounding_box(canvas())
  Lens { width: map.width, height: map.height }
}

// A tap with Paint switches a street, so these taps leave no paint only if it was on just those.
fn expect_painted(tab: BrowserTab, streets: [(F32, F32)]) {
  tab.click("Paint")
  whole = show_all(tab)
  for (column, row) in streets { tap_at(tab, whole.on_canvas(plan.bend(column + 0.5, row))) }
  wait(300ms)
  expect tab.is_disabled("Erase all")
}

test "a pinch zooms without painting" {
  set_time_limit(480s)
  tab = open_page(:playing, width: 390, height: 800, has_touch: true)
  wait(300ms)
  label = css(".label", text: "Snow dump")
  before = tab.bounding_box(label).y
  tab.finger_down(canvas(), 150.0, 250.0)
  tab.finger_down(canvas(), 230.0, 250.0, finger: 2)
  tab.finger_move(canvas(), 290.0, 250.0, finger: 2)
  tab.finger_up(finger: 2)
  tab.finger_up()
  wait(300ms)
  expect tab.bounding_box(label).y > before + 100.0 and tab.is_disabled("Erase all")
}

test "a pinch whose first finger slips 14 pixels paints nothing, and Undo still works" {
  set_time_limit(480s)
  tab = open_page(:paused, width: 390, height: 800, has_touch: true)
  tap_at(tab, mid_street(tab, 4, 1))
  wait(300ms)
  tab.tap("Erase all")
  (x, y) = mid_street(tab, 4, 4)
  slide(tab, (x, y), 14.0)
  spread(tab, (x + 14.0, y))
  wait(300ms)
  expect tab.is_disabled("Erase all") and tab.is_enabled("Undo")
  tab.tap("Undo")
  expect_painted(tab, [(4, 1)])
}

test "with Erase, such a pinch leaves a painted street painted" {
  set_time_limit(480s)
  tab = open_page(:paused, width: 390, height: 800, has_touch: true)
  (x, y) = mid_street(tab, 4, 4)
  tap_at(tab, (x, y))
  tab.tap("Erase")
  slide(tab, (x, y), 14.0)
  spread(tab, (x + 14.0, y))
  expect_painted(tab, [(4, 4)])
}

test "a short stroke paints, and a long one keeps its paint when a second finger lands" {
  set_time_limit(480s)
  tab = open_page(:paused, width: 390, height: 800, has_touch: true)
  slide(tab, mid_street(tab, 4, 1), 14.0)
  tab.finger_up()
  (x, y) = mid_street(tab, 4, 4)
  slide(tab, (x, y), 100.0)
  spread(tab, (x + 100.0, y))
  expect_painted(tab, [(4, 1), (4, 4), (5, 4)])
}

test "a finger's paint goes on once it has gone 30 pixels, and a mouse's sooner" {
  set_time_limit(480s)
  tab = open_page(:paused, width: 390, height: 800, has_touch: true)
  (x, y) = mid_street(tab, 4, 4)
  slide(tab, (x, y), 14.0)
  wait(300ms)
  expect tab.is_disabled("Erase all")
  tab.finger_move(canvas(), x + 31.0, y)
  wait(300ms)
  expect tab.is_enabled("Erase all")
  tab.finger_up()

  tab.press("c")
  wait(300ms)
  tab.point_at(canvas(), x, y)
  tab.pointer_down()
  expect tab.is_disabled("Erase all")
  tab.point_at(canvas(), x + 14.0, y)
  wait(300ms)
  expect tab.is_enabled("Erase all")
  tab.pointer_up()
  expect_painted(tab, [(4, 4)])
}

// How a touch goes on once its first finger has wandered. Either finger of two may miss the map.
type Ending = lift | cancel | second_on_map | second_on_toolbar | second_on_desk | first_on_desk

fn touch(tab: BrowserTab, path: [(F64, F64)], ending: Ending) {
  if ending == :first_on_desk { tab.finger_down(css("aside"), 5.0, 5.0, finger: 2) }
  tab.finger_down(canvas(), path[0].0, path[0].1)
  for (x, y) in path[1..] { tab.finger_move(canvas(), x, y) }
  match ending {
    :lift => tab.finger_up()
    :cancel => tab.cancel_touch()
    :second_on_map => {
      tab.finger_down(canvas(), 200.0, 60.0, finger: 2)
      tab.finger_move(canvas(), 200.0, 400.0)
    }
    :second_on_toolbar => tab.finger_down(css(".toolbar"), 20.0, 2.0, finger: 2)
    :second_on_desk => tab.finger_down(css("aside"), 5.0, 5.0, finger: 2)
    :first_on_desk => {}
  }

  if ending is not :lift | :cancel {
    for finger in [2, 1] { tab.finger_up(finger: finger) }
  }
}

fn middle_of(street: plan.StreetId, view: Lens) -> (F64, F64) {
  view.on_canvas(plan.streets[street].point_at(plan.streets[street].length / 2))
}

// Taps a street on the page and in the model, with the tool for this kind of paint.
fn switch(tab: BrowserTab, edit model: Town, street: plan.StreetId, coat: Coat) {
  tab.press(if coat == :once { "o" } else { "p" })
  tap_at(tab, middle_of(street, show_all(tab)))
  model.paint(street, if model.board.coats[street] == coat { :bare } else { coat })
}

test "a pinch leaves the paint and Undo alone, and any other touch paints as a mouse would" {
  set_time_limit(480s)
  (tab, (tool, key)) = (
    open_page(:paused, width: 390, height: 800, has_touch: true),
    each((Tool.paint, "p"), (Tool.once, "o"), (Tool.erase, "e"), (Tool.pan, "m")),
  )
  var model = opening_town(), luck = random.new(Int(tool))
  for round in 0..54 {
    // It lands on a street that's clear of the clouds, with room on both sides.
    (view, street) = (show_all(tab), luck.below(plan.street_count))
    (x, y) = middle_of(street, view)
    if model.weather.cloud_at(view.ground_at(x, y)) is not none or not 70.0 < x < 320.0 { continue }

    // There's paint under the finger, or else an offer of Undo.
    switch(tab, edit model, street, :lasting)
    if luck.chance(0.5) {
      tab.press("c")
      model.erase_all()
    }

    // It goes too far for a tap, perhaps just short of 30 pixels or just past, and may come back.
    reach = luck.choice([12.0, 20.0, 29.5, 30.5, 70.0]) else panic("there are five")
    path = [0.0, reach, reach * luck.float()].map(distance => {
      angle = luck.float() * tau
      (x + distance * angle.cos(), y + distance * angle.sin())
    })

    ending = Ending.all[round % Ending.all.size]
    tab.press(key)
    touch(tab, path, ending)
    is_pinch = ending == :first_on_desk or (ending is not :lift | :cancel and reach < 30.0)
    if not is_pinch {
      var mouse = Hand()
      mouse.choose(tool)
      mouse.press(view.ground_at(x, y), model)
      for leg in 1..path.size {
        (from, to) = (path[leg - 1], path[leg])
        for eighth in 1..=8 {
          share = F32(eighth) / 8
          at = view.ground_at(from.0, from.1).mix(view.ground_at(to.0, to.1), share)
          (across, down) = view.on_canvas(at)
          mouse.move(at, vec2(F32(across), F32(down)), view.camera(), edit model)
        }
      }
    }

    // Tapping the model's paint off leaves none on the page only if the two had the same.
    expect tab.is_enabled("Undo") == (model.board.erased is not none)
    for id, coat in copy model.board.coats {
      if coat != :bare { switch(tab, edit model, id, coat) }
    }

    wait(300ms)
    expect tab.is_disabled("Erase all")
  }
}
