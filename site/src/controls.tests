import test_tabs { BrowserTab, css, open_tab, wait }
import ./lens { Lens }
import ./looking { open_page }
import ./town/plan

with test_tabs

const hint = "When an ambulance is called, paint the pink streets on its route with Once, for one pass of a plow."

test "the keys choose tools and open the help" {
  tab = open_tab("/")
  tools = ["Paint", "Once", "Erase", "Move"]
  for (key, tool) in [("o", "Once"), ("e", "Erase")] {
    tab.press(key)
    expect tools.map(name => tab.attribute(name, "aria-pressed"))
      == tools.map(name => some("{name == tool}"))
  }

  tab.press("?")
  expect tab.is_visible("You have twelve plows")
  expect tab.has_text(css("dialog li", showing: "Slept at work"), "They don't count at nine")
  expect tab.has_text(css("dialog li", showing: "Ambulance calls"), "within 75 minutes")
  expect tab.has_text(css("dialog li", showing: "Once paints"), "comes off")
  expect tab.has_text(css("dialog li", showing: "pin with a clock"), "stuck for an hour")
  expect tab.has_text(css("dialog dl"), "Paint for one pass")
    and tab.texts(css("dialog kbd")).has("O")
  expect tab.has_text(css("dialog dl"), "Undo Erase all") and tab.texts(css("dialog kbd")).has("Z")
  tab.click("Back to the storm")
  expect not tab.is_visible("You have twelve plows")
}

test "the clock stops while it's paused, and runs three times as fast when it's hurried" {
  set_time_limit(480s)
  tab = open_page(:drawn)
  wait(6s)
  expect tab.texts(css("time")) == ["5:33 am"]
  tab.click("Play")
  wait(6250ms)
  expect tab.texts(css("time")) == ["5:43 am"]
  tab.click("Fast forward")
  wait(6s)

  // The figures lag by up to a quarter of a second.
  tab.click("Pause")
  wait(300ms)
  expect tab.texts(css("time")) == ["6:13 am"]
}

test "a frame moves the town on by a quarter of a second at most" {
  set_time_limit(480s)
  tab = open_page(:paused)
  expect tab.texts(css("time")) == ["5:33 am"]
  tab.set_frame_rate(1)
  tab.click("Play")
  wait(24s)
  tab.click("Pause")
  wait(300ms)
  expect tab.texts(css("time")) == ["5:43 am"]
}

test "Erase all takes the paint off, and the Move tool puts none on" {
  set_time_limit(480s)
  tab = open_page(:drawn)
  expect tab.is_visible(hint)
  looking.drag(tab, plan.bend(1, 0), plan.bend(3, 0))
  wait(300ms)
  expect not tab.is_disabled("Erase all")
  expect not tab.is_visible(hint)

  tab.click("Erase all")
  tab.click("Move")
  looking.drag(tab, plan.bend(1, 0), plan.bend(3, 0))
  wait(300ms)
  expect tab.is_disabled("Erase all")
}

test "on a phone, upright or sideways, the buttons erase all the paint and bring it back" {
  set_time_limit(480s)
  tab = open_page(:playing, width: 390, height: 800, has_touch: true)
  wait(300ms)
  for key in ["k", "shift+down", "t"] { tab.press(key) }
  for (width, height) in [(390, 800), (320, 568), (844, 390), (740, 360), (640, 360), (568, 320)] {
    tab.resize(width, height)
    wait(300ms)
    (toolbar, map) = (tab.bounding_box(css(".toolbar")), tab.bounding_box(looking.canvas()))
    for box in tab.bounding_boxes(css(".toolbar button")) {
      expect map.x <= box.x and box.x + box.width <= toolbar.x + toolbar.width <= map.x + map.width
      expect box.y + box.height <= map.height and min(box.width, box.height) >= 30.0
    }

    for tool in ["Once", "Paint"] {
      tab.tap(tool)
      expect tab.attribute(tool, "aria-pressed") == "true"
    }

    for (button, other) in [("Erase all", "Undo"), ("Undo", "Erase all")] {
      tab.tap(button)
      wait(300ms)
      expect tab.is_disabled(button) and tab.is_enabled(other)
    }
  }

  // A button that has just been disabled doesn't swallow the keys.
  tab.click("Erase all")
  wait(300ms)
  tab.press("z")
  wait(300ms)
  expect tab.is_enabled("Erase all")
}

test "on a phone the controls fit" {
  set_time_limit(480s)
  tab = open_page(:playing, width: 390, height: 800, has_touch: true)
  wait(300ms)
  (toolbar, zoom) = (tab.bounding_box(css(".toolbar")), tab.bounding_box("Zoom in"))
  expect toolbar.x >= 0.0
    and toolbar.x + toolbar.width <= 390.0
    and zoom.y + zoom.height <= toolbar.y
}

test "the wheel zooms in, and Show all goes back" {
  set_time_limit(480s)
  (tab, label) = (open_page(:drawn), css(".label", text: "Snow dump"))
  before = tab.bounding_box(label).y
  tab.scroll_by(looking.canvas(), 0.0, -400.0)
  expect tab.bounding_box(label).y > before + 50.0
  tab.click("Show all")
  expect tab.bounding_box(label).y == before
}

test "the arrow keys still move the map after a button has been pressed" {
  set_time_limit(480s)
  (tab, label) = (open_page(:paused), css(".label", text: "Snow dump"))
  tab.click("Zoom in")
  before = tab.bounding_box(label).y
  tab.press("down")
  expect tab.bounding_box(label).y == before - 80.0
}

test "the keys that move and zoom the map work whichever button has the focus" {
  set_time_limit(480s)
  (tab, label) = (open_page(:paused), css(".label", text: "Snow dump"))
  tab.press("+")
  buttons = [
    "Paint", "Once", "Erase", "Move", "Play", "Fast forward", "Help", "Zoom in", "Zoom out",
    "Show all",
  ]
  for button in buttons {
    tab.focus(button)
    for (there, back) in [("down", "up"), ("left", "right"), ("+", "-")] {
      start = tab.bounding_box(label)
      tab.press(there)
      expect tab.bounding_box(label) != start
      tab.press(back)
      expect tab.bounding_box(label) == start
    }
  }
}

test "a desk that scrolls keeps the up and down keys while it has the focus" {
  set_time_limit(480s)
  (tab, label) = (open_page(:paused), css(".label", text: "Snow dump"))
  tab.resize(1280, 400)
  wait(200ms)
  tab.press("+")
  start = tab.bounding_box(label)
  for _ in 0..12 {
    if not tab.is_focused(css("aside")) { tab.press("shift+tab") }
  }

  expect tab.is_focused(css("aside"))
  tab.press("down")
  expect tab.bounding_box(label) == start
}

test "a stroke that runs off the map paints no street that's out of sight" {
  set_time_limit(480s)
  tab = open_page(:paused)
  box = tab.bounding_box(looking.canvas())
  var closer = Lens { width: box.width, height: box.height }
  closer.zoom_by(2.0)
  tab.click("Zoom in")

  // It starts in a garden at the edge of the view, and ends on a street that the desk covers.
  (x, y) = closer.on_canvas(plan.bend(2.6, 2.5))
  expect 0.0 < x < 50.0
  tab.point_at(looking.canvas(), x, y)
  tab.pointer_down()
  (far_x, far_y) = closer.on_canvas(plan.bend(1.5, 2))
  tab.point_at(css("aside"), box.x + far_x, far_y)
  tab.pointer_up()
  wait(300ms)
  expect tab.is_disabled("Erase all")
}

test "in a small window of any shape, the map has most of it and the controls fit" {
  set_time_limit(480s)
  tab = open_page(:paused)
  for (width, height) in [(667, 375), (640, 360), (568, 320), (740, 360), (320, 568), (700, 600)] {
    tab.resize(width, height)
    map = tab.bounding_box(looking.canvas())
    expect map.width * map.height > F64(width * height) / 2.0
    (toolbar, zoom) = (tab.bounding_box(css(".toolbar")), tab.bounding_box("Zoom in"))
    expect map.x <= toolbar.x and zoom.y + zoom.height <= toolbar.y
    help = tab.bounding_box("Help")
    expect help.x + help.width <= toolbar.x + toolbar.width <= map.x + map.width
  }
}

test "the keyboard alone paints a street, and erases it" {
  set_time_limit(480s)
  tab = open_page(:paused)

  // The crosshair starts in the middle of the map, and the main street is one step south.
  tab.press("shift+down")
  tab.press("t")
  wait(300ms)
  expect not tab.is_disabled("Erase all")
  expect not tab.is_visible(hint)
  tab.press("e")
  tab.press("t")
  wait(300ms)
  expect tab.is_disabled("Erase all")
}

test "T goes by the tool that's chosen" {
  set_time_limit(480s)
  tab = open_page(:paused)
  looking.point_to(tab, plan.bend(2.5, 0))
  for (tool, is_painted) in [
    ("Once", true), ("Once", false), ("Paint", true), ("Once", true), ("Move", true),
    ("Erase", false), ("Move", false),
  ] {
    for key in [tool[..1].lower_ascii(), "t"] { tab.press(key) }
    wait(300ms)
    expect tab.attribute(tool, "aria-pressed") == "true"
      and tab.is_enabled("Erase all") == is_painted
  }
}

test "the crosshair's keys wait until the mouse has let go" {
  set_time_limit(480s)
  (tab, crosshair) = (open_page(:paused), css(".crosshair"))
  looking.point_to(tab, plan.bend(2.5, 0))
  tab.pointer_down()
  for key in ["shift+down", "t"] { tab.press(key) }
  wait(300ms)
  expect tab.count(crosshair) == 0 and tab.is_disabled("Erase all")

  tab.pointer_up()
  wait(300ms)
  expect tab.is_enabled("Erase all")
  tab.press("shift+down")
  expect tab.count(crosshair) == 1
  looking.tap(tab, plan.bend(2.5, 0))
  wait(300ms)
  expect tab.is_disabled("Erase all")
}

test "each arrow moves the crosshair its own way, and the map follows it to the edge of town" {
  set_time_limit(480s)
  (tab, crosshair) = (open_page(:paused), css(".crosshair"))
  map = tab.bounding_box(looking.canvas())
  expect tab.count(crosshair) == 0
  tab.press("+")
  for (key, across, down) in [
    ("left", 0.0, 0.5), ("up", 0.0, 0.0), ("right", 1.0, 0.0), ("down", 1.0, 1.0),
  ] {
    for _ in 0..48 { tab.press("shift+{key}") }
    box = tab.bounding_box(crosshair)
    (x, y) = (box.x + box.width / 2.0 - map.x, box.y + box.height / 2.0)
    expect 0.0 < x < map.width and (x - across * map.width).abs() < 90.0
    expect 0.0 < y < map.height and (y - down * map.height).abs() < 150.0
  }

  tab.point_at(looking.canvas(), 100.0, 100.0)
  expect tab.count(crosshair) == 0
}

test "in a short window, the help opens at its top" {
  tab = open_tab("/")
  tab.resize(1000, 500)
  tab.press("?")
  expect tab.bounding_box(css("dialog h2")).y > 0.0
}
