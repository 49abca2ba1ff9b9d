// Pins over the drivers who need help. They're drawn above the clouds, so that none is missed.
import gpu
import graphics { RenderPass }
import math { tau }
import shading { Quad, Rgba, Vec2, fract, sin, srgb, vec2, white }
import /site/src/town/car
import /site/src/town/driver
import /site/src/town/plows
import /site/src/town/town { Town }
import ./light { Sky }
import ./poses { Poses }
import ./shapes { circle }
import ./vehicles { plow_orange }

const stuck_red = srgb(0xf0304a)
const snowed_in_violet = srgb(0x8a5cf0)

// `dug` runs from 0 to 1 as a crew digs the car out.
pub data Pin { car: Vec2, is_stuck: Bool, is_overdue: Bool = false, dug: F32 = 0 }

// A stuck car's pin comes last, so that it's on top.
pub fn all(town: Town, poses: Poses) -> List<Pin> {
  // Each driver who's stuck or snowed in gets a pin of that kind, and nobody else does.
  spec drivers = town.traffic.drivers
  claim result.size
    == drivers.count(each => each.car.state is :stuck(_) or driver.is_snowed_in(each))
  claim result.count(pin => not pin.is_stuck) == drivers.count(each => driver.is_snowed_in(each))
  claim result.count(pin => pin.is_overdue)
    == drivers.count(each => car.is_stuck_an_hour(each.car, town.day.minute()))
  claim every k, each in drivers {
    if k < poses.cars.size and (each.car.state is :stuck(_) or driver.is_snowed_in(each)) {
      result.any(
        pin => identical(pin.car, poses.cars[k].at)
          and pin.is_stuck == (each.car.state is :stuck(_))
          and pin.is_overdue == car.is_stuck_an_hour(each.car, town.day.minute())
      )
    }
  }

  var pins = List<Pin>()
  digs = town.plows.filter_map(plow => plow.dig)
  for k, each in town.traffic.drivers {
    if each.car.state is :stuck(_) {
      dug = digs.filter(dig => dig.car == k).max_by(dig => dig.seconds)?.seconds else 0
      pins.push(Pin {
        car: poses.cars[k].at,
        is_stuck: true,
        is_overdue: each.car.is_overdue(town.day.minute()),
        dug: dug / plows.seconds_to_dig,
      })
    } else if each.is_snowed_in() {
      pins.insert(0, Pin { car: poses.cars[k].at, is_stuck: false })
    }
  }

  pins
}

pub fn draw(edit pass: RenderPass, pins: [Pin], sky: Sky) {
  pass.draw_quads(
    gpu.Buffer.of(pins.filter(pin => pin.is_overdue)),
    :alpha,
    pin => Quad.square(pin.head(sky), pin.radius(sky) * 2.4),
    (pixel, pin) => pin.ripple_at(pixel.position_2d(), sky),
  )
  pass.draw_quads(
    gpu.Buffer.of(pins),
    :alpha,
    pin => Quad.square(pin.head(sky), pin.radius(sky) * 1.9),
    (pixel, pin) => pin.color_at(pixel.position_2d(), sky),
  )
}

// An overdue car's pin is larger, and doesn't shrink out of sight with a phone's small map.
fn Pin.radius(self, sky: Sky) -> F32 {
  if @is_overdue { return max(12, 8 * sky.css_pixel) }
  if @is_stuck { 7.5 } else { 5.2 }
}

fn Pin.head(self, sky: Sky) -> Vec2 {
  @car - vec2(0, @radius(sky) * 1.6 + 5 + sin(sky.time * 4 + @car.x) * 0.8)
}

// A ring spreads out from an overdue car's pin, and fades.
fn Pin.ripple_at(self, at: Vec2, sky: Sky) -> Rgba {
  (radius, age) = (@radius(sky), fract(sky.time * 0.7))
  ring = circle(at - @head(sky), radius * (1.2 + age)).abs() - radius * 0.12
  stuck_red.with_alpha(sky.cover(ring) * (1 - age))
}

fn Pin.color_at(self, at: Vec2, sky: Sky) -> Rgba {
  (radius, here) = (@radius(sky), (at - @head(sky)) / @radius(sky))
  point = max((here.x.abs() + here.y - 1.41) * 0.7, 0.55 - here.y)
  outline = min(circle(here, 1), point) * radius

  // The pin fills with orange, clockwise from the top, as the crew digs.
  turn = (-here.x).atan2(here.y) / tau + 0.5
  fill = if not @is_stuck {
    snowed_in_violet
  } else if turn < @dug {
    plow_orange
  } else {
    stuck_red
  }

  ink = max(sky.cover(@symbol(here) * radius), sky.cover(-outline - 0.9))
  fill.mix(white, ink).with_alpha(sky.cover(outline))
}

// An exclamation mark is for stuck, a clock for overdue, and a pause sign for waiting.
fn Pin.symbol(self, here: Vec2) -> F32 {
  if @is_overdue {
    hands =
      min(shapes.stroke(here, vec2(0, -0.36), 0.08), shapes.stroke(here, vec2(0.26, 0.14), 0.08))
    return min(hands, circle(here, 0.6).abs() - 0.06)
  }

  if not @is_stuck {
    return shapes.box(vec2(here.x.abs() - 0.23, here.y), vec2(0.11, 0.38))
  }

  min(shapes.stroke(here + vec2(0, 0.48), vec2(0, 0.52), 0.15), circle(here - vec2(0, 0.47), 0.17))
}
