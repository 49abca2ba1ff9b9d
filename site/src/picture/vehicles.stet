// How cars, ambulances, plows and trucks look from above, and the light that they cast.
import gpu
import graphics { RenderPass }
import shading { Quad, Rgb, Rgba, Vec2, fract, mix, noise, rgb, sin, smoothstep, srgb, vec2 }
import /site/src/town/driver { Driver }
import /site/src/town/town { Town }
import /site/src/town/trucks
import ./ground { snow_white }
import ./lamps { Glow }
import ./light { Light, Sky }
import ./poses { Pose, Poses }
import ./shapes { box, circle }

pub const plow_orange = srgb(0xff8a12)
const truck_blue = srgb(0x2f8fe8)
const glass = rgb(0.015, 0.025, 0.05)
const headlight = rgb(1, 0.92, 0.68)
const ambulance_white = rgb(1, 1, 1)
const ambulance_red = rgb(0.9, 0.02, 0.03)
const ambulance_blue = rgb(0.01, 0.08, 1)
const halo_radius: F32 = 19

const paints: [Rgb; _] = [
  srgb(0xe23c3c), srgb(0x3d7bea), srgb(0xf2d04b), srgb(0x3fb573),
  srgb(0xe9e6df), srgb(0xb067d6), srgb(0x35bcc9), srgb(0xf07fa0),
]

pub type Kind = car | ambulance | plow | truck

// `snow` runs from 0 to 1, and is what's on a car's roof or in a truck's bed.
pub data Vehicle {
  kind: Kind,
  pose: Pose,
  color: Rgb,
  snow: F32 = 0,
  is_running: Bool = true,
  is_stuck: Bool = false,
}

pub fn all(town: Town, poses: Poses) -> List<Vehicle> {
  var found = List<Vehicle>()
  for k, each in town.traffic.drivers {
    found.push(car(each, poses.cars[k], paints[k % paints.size]))
  }

  for k, truck in town.trucks {
    load = F32(truck.load) / trucks.capacity
    found.push(Vehicle { kind: :truck, pose: poses.trucks[k], color: truck_blue, snow: load })
  }

  found + poses.plows.map(pose => Vehicle { kind: :plow, pose, color: plow_orange })
}

fn car(each: Driver, pose: Pose, color: Rgb) -> Vehicle {
  is_stuck = each.car.state is :stuck(_)
  if each.is_ambulance() {
    return Vehicle {
      kind: :ambulance,
      pose,
      color: ambulance_white,
      is_running: not each.is_idle(),
      is_stuck,
    }
  }

  snow: F32 = if each.is_parked_at(:home) { 0.62 } else if is_stuck { 0.4 } else { 0 }
  Vehicle { kind: :car, pose, color, snow, is_running: each.car.state is not :parked, is_stuck }
}

// This leaves room for its shadow.
pub fn Vehicle.half_length(self) -> F32 {
  if @kind == :car { 9.5 } else { 17 }
}

pub fn Vehicle.quad(self) -> Quad {
  half_size = vec2(@half_length(), if @kind == :car { 6.5 } else { 13 })
  Quad {
    center: @pose.at,
    across: @pose.heading * half_size.x,
    down: @pose.heading.perpendicular() * half_size.y,
  }
}

pub fn Vehicle.color_at(self, at: Vec2, light: Light) -> Rgba {
  // Vehicles are symmetrical, so only the right half of each is described.
  (sky, local) = (light.sky, @pose.to_local(at))
  here = vec2(local.x, local.y.abs())
  (outline, paint) = match @kind {
    :car => @car_at(here, noise(local * 0.5 + vec2(@color.r, @color.b) * 40), sky)
    :ambulance => @ambulance_at(here, sky)
    :plow => @plow_at(here, sky)
    :truck => @truck_at(here, noise(local * 0.6), sky)
  }

  // What's moving is brighter than the night would leave it, so that the eye finds it.
  shaded = paint * mix(0.45, 1, smoothstep(0, -1.1, outline))
  var color =
    light.on(shaded, at, 0.8) + shaded * (if @is_running { sky.night * 0.42 } else { 0.04 })
  if @is_running { color = @with_lamps(color, local, sky) }
  body = sky.cover(outline)
  coverage = max(body, smoothstep(2.6, -1, outline) * 0.45)
  (color * (body / max(coverage, 0.001))).with_alpha(coverage)
}

fn Vehicle.car_at(self, here: Vec2, flecks: F32, sky: Sky) -> (F32, Rgb) {
  cabin = box(here + vec2(0.8, 0), vec2(3.9, 2.6), 1.4)
  roof = box(here + vec2(1.1, 0), vec2(2.1, 2.4), 0.8)
  paint = @color.mix(glass, sky.cover(cabin)).mix(@color * 1.15, sky.cover(roof))
  covered =
    smoothstep(0.05, -0.05, flecks * 0.5 + here.y * 0.14 + here.x.abs() * 0.03 + 0.08 - @snow)
  (box(here, vec2(6.6, 3.4), 2), paint.mix(snow_white, covered))
}

// An ambulance is a white van with a red cross on its roof.
fn Vehicle.ambulance_at(self, here: Vec2, sky: Sky) -> (F32, Rgb) {
  roof = here + vec2(4.4, 0)
  cross = min(box(roof, vec2(4, 1.4)), box(roof, vec2(1.4, 4)))
  paint = @color.mix(glass, sky.cover(box(here - vec2(7.2, 0), vec2(1.1, 4.2), 0.6)))
  (box(here, vec2(11.8, 5.6), 2), paint.mix(ambulance_red, sky.cover(cross)))
}

// A plow has a V-shaped blade, a cab, and a hopper of sand.
fn Vehicle.plow_at(self, here: Vec2, sky: Sky) -> (F32, Rgb) {
  blade = shapes.stroke(here - vec2(13, 0), vec2(-4, 9), 1.5)
  body = box(here + vec2(1.5, 0), vec2(10.5, 5), 1.6)
  var paint = @color.mix(glass, sky.cover(box(here - vec2(5.2, 0), vec2(1.1, 4), 0.6)))
  paint = paint.mix(
    rgb(0.16, 0.08, 0.03) * (1 + sin(here.x * 2) * 0.3),
    sky.cover(box(here + vec2(6, 0), vec2(4.6, 3.5), 0.8)),
  )
  (min(blade, body), paint.mix(rgb(1, 0.75, 0.05), sky.cover(blade)))
}

fn Vehicle.truck_at(self, here: Vec2, lumps: F32, sky: Sky) -> (F32, Rgb) {
  bed = box(here + vec2(3.8, 0), vec2(6.8, 3.4), 0.8)
  heap = box(here + vec2(3.8, 0), vec2(7.4, 4) * @snow.sqrt(), 2) + lumps - 0.5
  paint = @color.mix(glass, sky.cover(min(bed, box(here - vec2(8.4, 0), vec2(1, 3.6), 0.6))))
  (box(here, vec2(11.8, 4.6), 1.4), paint.mix(snow_white * (0.8 + lumps * 0.3), sky.cover(heap)))
}

fn Vehicle.with_lamps(self, color: Rgb, local: Vec2, sky: Sky) -> Rgb {
  here = vec2(local.x, local.y.abs())
  (nose, tail): (F32, F32) = if @kind == :car {
    (6, -6.2)
  } else {
    (if @kind == :plow { 8 } else { 11 }, -11.4)
  }

  side: F32 = if @kind == :car { 2.1 } else { 3.3 }
  lit = color
    .mix(headlight, sky.cover(circle(here - vec2(nose, side), 0.95)))
    .mix(rgb(1, 0.03, 0.02), sky.cover(circle(here - vec2(tail, side), 0.95)))
  if @kind == :ambulance {
    bar = box(here - vec2(3.6, 0), vec2(1.4, 4.8), 0.6)
    return lit.mix(siren(sky, local.y > 0), sky.cover(bar))
  }

  if @kind != :plow { return lit }
  lit.mix(
    rgb(1, 0.95, 0.6) * (0.6 + @flash(sky) * 0.4),
    sky.cover(circle(here - vec2(1.6, 0), 1.6)),
  )
}

// Beacons and hazard lights pulse, each in its own time.
fn Vehicle.flash(self, sky: Sky) -> F32 {
  smoothstep(-0.6, 0.8, sin(sky.time * 6 + (@pose.at.x + @pose.at.y) * 0.02))
}

// The two ends of an ambulance's light bar trade red and blue, twice a second.
fn siren(sky: Sky, is_right: Bool) -> Rgb {
  if (fract(sky.time) < 0.5) == is_right { ambulance_blue } else { ambulance_red }
}

pub fn Vehicle.glow(self, sky: Sky) -> Glow? {
  if @kind == :ambulance and @is_running {
    return Glow { at: @pose.at, radius: 70, color: (siren(sky, true) - rgb(0.3, 0.3, 0.3)) * 3 }
  }

  strength = (0.3 + @flash(sky) * 0.7) * (0.3 + sky.night * 0.7)
  if @kind == :plow {
    return Glow { at: @pose.at, radius: 58, color: rgb(2.4, 0.7, -0.35) * strength }
  }

  if @is_stuck {
    return Glow { at: @pose.at, radius: 36, color: rgb(2.4, -0.25, -0.5) * strength }
  }

  none
}

// A ring in the light bar's colors picks out an ambulance that's out, even by day or from far off.
pub fn draw_halos(edit pass: RenderPass, fleet: [Vehicle], sky: Sky) {
  pass.draw_quads(
    gpu.Buffer.of(fleet.filter(each => each.kind == :ambulance and each.is_running)),
    :alpha,
    each => Quad.square(each.pose.at, halo_radius + 8),
    (pixel, each) => {
      local = each.pose.to_local(pixel.position_2d())
      off_line = circle(local, halo_radius).abs() - max(1.6, sky.pixel)
      ambulance_white.mix(siren(sky, local.y > 0), sky.cover(off_line))
        .with_alpha(sky.cover(off_line - 1))
    },
  )
}

pub fn Vehicle.beam_quad(self) -> Quad {
  Quad {
    center: @pose.to_ground(vec2(32, 0)),
    across: @pose.heading * 27,
    down: @pose.heading.perpendicular() * 17,
  }
}

pub fn beam_at(uv: Vec2, sky: Sky) -> Rgba {
  cone = smoothstep(0.1 + uv.x * 0.4, uv.x * 0.1, (uv.y - 0.5).abs())
  headlight.with_alpha(cone * (1 - uv.x) * (1 - uv.x) * smoothstep(0, 0.05, uv.x) * sky.night)
}
