// Helpers for tests that open the page, point at it and look at its picture.
import shading { Vec2, vec2 }
import test_tabs { BoundingBox, BrowserTab, TestColor, css, open_blank_tab, wait }
import ./lens { Lens }
import ./picture/pins
import ./picture/poses { Poses }
import ./town/town { Town }

pub fn canvas() -> Text { css("canvas") }

// A page that's `playing` is as a visitor opens it, with nothing touched. One that's `paused` has
// had no frame yet, so it has exactly the opening town. The software GPU is slow, so a tab only
// draws when a test is about to look, and one that's `drawn` is paused and ready for that.
pub type Opening = playing | paused | drawn

pub fn open_page(
  opening: Opening,
  width: Int = 1280,
  height: Int = 800,
  has_touch: Bool = false,
  pixel_ratio: F64 = 1.0,
) -> BrowserTab {
  tab = open_blank_tab()
  tab.add_gpu()
  if has_touch { tab.add_touch_screen() }
  tab.resize(width, height, pixel_ratio: pixel_ratio)
  tab.set_frame_rate(10)
  tab.visit("/")
  tab.set_gpu_drawing(false)
  if opening == :playing { return tab }

  tab.click("Pause")
  wait(200ms)
  if opening == :drawn { draw(tab) }
  tab
}

pub fn draw(tab: BrowserTab) {
  tab.set_gpu_drawing(true)
  wait(200ms)
  tab.set_gpu_drawing(false)
}

// Leaves the town paused at 5:40.
pub fn play_to_first_call(tab: BrowserTab) {
  tab.click("Play")
  wait(4300ms)
  tab.click("Pause")
  wait(300ms)
}

// Where a point of the ground is on the canvas, as the page opens at this size.
pub fn on_canvas(tab: BrowserTab, ground: Vec2) -> (F64, F64) {
  box = tab.bounding_box(canvas())
  var opening = Lens {}
  opening.resize(box.width, box.height)
  opening.on_canvas(ground)
}

pub fn is_inside(box: BoundingBox, frame: BoundingBox) -> Bool {
  frame.x <= box.x
    and box.x + box.width <= frame.x + frame.width
    and frame.y <= box.y
    and box.y + box.height <= frame.y + frame.height
}

pub fn color_of(tab: BrowserTab, ground: Vec2) -> TestColor {
  (x, y) = on_canvas(tab, ground)
  tab.color_at(canvas(), x, y)
}

pub fn brightness(color: TestColor) -> Int { (Int(color.r) + color.g + color.b) / 3 }

// The night is blue, so anything this yellow is a light or a plow.
pub fn is_warm(color: TestColor) -> Bool { color.r > 190 and Int(color.r) - color.b > 60 }

pub fn is_behind_cloud(town: Town, ground: Vec2) -> Bool {
  town.weather.clouds.any(cloud => (ground - cloud.middle()).over(cloud.half_size()).length() < 1.5)
}

pub fn is_behind_pin(town: Town, ground: Vec2) -> Bool {
  pins.all(town, Poses(town)).any(pin => (pin.car - vec2(0, 15) - ground).length() < 13)
}

// Here the flakes are too thick to trust a single pixel.
pub fn is_in_storm(town: Town, ground: Vec2) -> Bool {
  town.weather.clouds.any(
    cloud => (ground - cloud.middle().mix(cloud.at, 0.5)).length() < cloud.radius
  )
}

pub fn drag(tab: BrowserTab, from: Vec2, to: Vec2) {
  point_to(tab, from)
  tab.pointer_down()
  point_to(tab, to)
  tab.pointer_up()
}

pub fn tap(tab: BrowserTab, ground: Vec2) {
  point_to(tab, ground)
  tab.pointer_down()
  wait(200ms)
  tab.pointer_up()
}

pub fn point_to(tab: BrowserTab, ground: Vec2) {
  (x, y) = on_canvas(tab, ground)
  tab.point_at(canvas(), x, y)
}
