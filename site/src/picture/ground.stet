// The snowfields, the river and the streets, with the relief that the sun picks out.
import graphics { Texture }
import shading { Rgb, Rgba, Vec2, mix, noise, rgb, saturate, sin, smoothstep, vec2 }
import /site/src/town/places
import /site/src/town/plan
import ./light { Light, Sky }

pub const snow_white = rgb(0.92, 0.94, 0.97)
pub const asphalt = rgb(0.036, 0.04, 0.056)
const buried_road = rgb(0.7, 0.75, 0.85)
const line_paint = rgb(0.6, 0.45, 0.12)
const ice = rgb(0.42, 0.68, 0.8)

pub const pond = places.middle_of('o') + vec2(14, 8)

pub fn color_at(at: Vec2, marks: Texture, light: Light) -> Rgb {
  sky = light.sky
  here = marks.sample(sky.uv(at))
  sunward = at + sky.toward_sun * 1.2
  slope = height(at, here) - height(sunward, marks.sample(sky.uv(sunward)))
  exposure = saturate(0.62 + slope * 0.75) * (1 - here.a * 0.9)

  // A bridge is a street that's over the water, so the river gives way to any mark.
  land = max(sky.cover(-shore_distance(at)), smoothstep(0.02, 0.08, here.r + here.b))
  var color = street_color(here) * (1 + slope.clamp(-0.9, 0.6) * 0.3 - here.a * 0.16)
  if land < 1 {
    under_bridge = marks.sample(sky.uv(at - vec2(0, 7))).r
    color = (water_color(at, sky) * (1 - under_bridge * 0.6)).mix(color, land)
  }

  light.on(color, at, exposure)
}

// The blend is squared, so that thin snow looks gray and not white.
fn street_color(marks: Rgba) -> Rgb {
  cover = 1 - saturate(marks.g)
  lying = (snow_white * (1 + saturate(marks.b) * 0.3)).mix(buried_road, marks.r)
  asphalt.mix(lying, cover * cover).mix(line_paint, saturate(marks.g - 1))
}

fn height(at: Vec2, marks: Rgba) -> F32 {
  windblown = at.rotate(vec2(0.94, 0.34))
  drifts =
    noise(windblown.times(vec2(0.012, 0.024))) * 11 + noise(windblown.times(vec2(0.05, 0.14))) * 0.9
  shore = smoothstep(-2, 9, shore_distance(at)) * 3
  drifts + shore + mix(marks.b * 3.2, -0.7, marks.r)
}

// How far it is to the river or the pond. It's negative on the water.
pub fn shore_distance(at: Vec2) -> F32 {
  middle = plan.bend(6.5, at.y / plan.block_size.y).x + sin(at.y * 0.021) * 5
  river = (at.x - middle).abs() - 25 - sin(at.y * 0.013 + 1) * 3
  min(river, (at - pond).times(vec2(0.75, 1)).length() - 29) + (noise(at * 0.06) - 0.5) * 7
}

// The pond is frozen over. The river has ice along its sides, and floes that drift down the middle.
fn water_color(at: Vec2, sky: Sky) -> Rgb {
  frost = noise(at.times(vec2(0.07, 0.3)))
  frozen = ice.mix(snow_white, frost * frost * 0.55)
  if (at - pond).length() < 70 { return frozen }

  flowing = at - vec2(sin(at.y * 0.03) * 4, sky.time * 5)
  ripples = noise(flowing.times(vec2(0.45, 0.09)) - vec2(0, sky.time * 0.3))
  water = rgb(0.03, 0.15, 0.24) * (0.75 + ripples * ripples * 0.9)
  floes = noise(flowing * 0.13) * 0.8 + noise(flowing * 0.4) * 0.2
  shelf = sky.cover(-shore_distance(at) - 4 - noise(at * 0.11) * 7)
  water.mix(frozen, max(shelf, sky.cover((0.75 - floes) * 12)))
}
