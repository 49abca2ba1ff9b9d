// Pins over the drivers who need help. They're drawn above the clouds, so that none is missed.
import gpu
import graphics { RenderPass }
import math { tau }
import shading { Quad, Rgb, Rgba, Vec2, fract, sin, srgb, vec2, white }
import /site/src/town/car
import /site/src/town/driver
import /site/src/town/plows
import /site/src/town/town { Town }
import ./light { Sky }
import ./poses { Poses }
import ./shapes { circle }
import ./vehicles { plow_orange }

const stuck_red = srgb(0xf0304a)
const snowed_in_violet = srgb(0x8a5cf0)

// An overdue car's pin is larger, and doesn't shrink out of sight with a phone's small map: its
// radius is in paces, but is never under `least_pixels`.
pub table Kind | radius: F32 | least_pixels: F32 | color: Rgb {
  snowed_in    | 5.2         | 0                 | snowed_in_violet
  stuck        | 7.5         | 0                 | stuck_red
  overdue      | 12          | 8                 | stuck_red
}

// `dug` runs from 0 to 1 as a crew digs the car out.
pub data Pin { car: Vec2, kind: Kind, dug: F32 = 0 }

// A stuck car's pin comes last, so that it's on top.
pub fn all(town: Town, poses: Poses) -> List<Pin> {
  // Each driver who's stuck or snowed in gets a pin of that kind, and nobody else does.
  spec drivers = town.traffic.drivers
  claim result.size
    == drivers.count(each => each.car.state is :stuck(_) or driver.is_snowed_in(each))
  claim result.count(pin => pin.kind == :snowed_in)
    == drivers.count(each => driver.is_snowed_in(each))
  claim result.count(pin => pin.kind == :overdue)
    == drivers.count(each => car.is_stuck_an_hour(each.car, town.day.minute()))
  claim every k, each in drivers {
    if k < poses.cars.size and (each.car.state is :stuck(_) or driver.is_snowed_in(each)) {
      result.any(
        pin => identical(pin.car, poses.cars[k].at)
          and (pin.kind is :stuck | :overdue) == (each.car.state is :stuck(_))
          and (pin.kind == :overdue) == car.is_stuck_an_hour(each.car, town.day.minute())
      )
    }
  }

  var pins = List<Pin>()
  digs = town.plows.filter_map(plow => plow.dig)
  for k, each in town.traffic.drivers {
    if each.car.state is :stuck(_) {
      dug = digs.filter(dig => dig.car == k).max_by(dig => dig.seconds)?.seconds else 0
      pins.push(Pin {
        car: poses.cars[k].at,
        kind: if each.car.is_overdue(town.day.minute()) { :overdue } else { :stuck },
        dug: dug / plows.seconds_to_dig,
      })
    } else if each.is_snowed_in() {
      pins.insert(0, Pin { car: poses.cars[k].at, kind: :snowed_in })
    }
  }

  pins
}

pub fn draw(edit pass: RenderPass, pins: [Pin], sky: Sky) {
  pass.draw_quads(
    gpu.Buffer.of(pins.filter(pin => pin.kind == :overdue)),
    :alpha,
    pin => Quad.square(pin.head(sky), pin.radius(sky) * 2.4),
    (pixel, pin) => pin.ripple_at(pixel.position_2d(), sky),
  )
  pass.draw_quads(
    gpu.Buffer.of(pins),
    :alpha,
    pin => Quad.square(pin.head(sky), pin.radius(sky) * 1.9),
    (pixel, pin) => pin.color_at(pixel.position_2d(), sky),
  )
}

fn Pin.radius(self, sky: Sky) -> F32 { max(@kind.radius, @kind.least_pixels * sky.css_pixel) }

fn Pin.head(self, sky: Sky) -> Vec2 {
  @car - vec2(0, @radius(sky) * 1.6 + 5 + sin(sky.time * 4 + @car.x) * 0.8)
}

// A ring spreads out from an overdue car's pin, and fades.
fn Pin.ripple_at(self, at: Vec2, sky: Sky) -> Rgba {
  (radius, age) = (@radius(sky), fract(sky.time * 0.7))
  ring = circle(at - @head(sky), radius * (1.2 + age)).abs() - radius * 0.12
  stuck_red.with_alpha(sky.cover(ring) * (1 - age))
}

fn Pin.color_at(self, at: Vec2, sky: Sky) -> Rgba {
  (radius, here) = (@radius(sky), (at - @head(sky)) / @radius(sky))
  point = max((here.x.abs() + here.y - 1.41) * 0.7, 0.55 - here.y)
  outline = min(circle(here, 1), point) * radius

  // The pin fills with orange, clockwise from the top, as the crew digs.
  turn = (-here.x).atan2(here.y) / tau + 0.5
  fill = if turn < @dug { plow_orange } else { @kind.color }
  ink = max(sky.cover(@kind.symbol(here) * radius), sky.cover(-outline - 0.9))
  fill.mix(white, ink).with_alpha(sky.cover(outline))
}

// These are a pause sign, an exclamation mark and a clock.
fn Kind.symbol(self, here: Vec2) -> F32 {
  match self {
    :snowed_in => shapes.box(vec2(here.x.abs() - 0.23, here.y), vec2(0.11, 0.38))
    :stuck => min(
      shapes.stroke(here + vec2(0, 0.48), vec2(0, 0.52), 0.15),
      circle(here - vec2(0, 0.47), 0.17),
    )
    :overdue => {
      hands =
        min(shapes.stroke(here, vec2(0, -0.36), 0.08), shapes.stroke(here, vec2(0.26, 0.14), 0.08))
      min(hands, circle(here, 0.6).abs() - 0.06)
    }
  }
}
