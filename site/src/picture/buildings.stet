// How a building looks. It's seen from the south and above, so it shows a front wall and a roof.
import math { tau }
import shading {
  Quad, Rgb, Rgba, Vec2, cos, floor, fract, mix, noise, rgb, saturate, sin, smoothstep, vec2,
}
import ./ground { snow_white }
import ./light { Light, Sky }
import ./shapes

pub const window_glow = rgb(1, 0.62, 0.2)

// A gable faces the viewer, and a ridge runs from side to side.
pub type Roof = gable | ridge | flat
pub type Feature = plain | chimney | red_cross | clock | awning | bay_doors | stripes

// `base` is the middle of the foot of the front wall. `lit` is the share of windows with a light
// on.
pub data Building {
  base: Vec2,
  width: F32,
  wall: F32,
  depth: F32,
  roof: Roof,
  color: Rgb,
  feature: Feature = :plain,
  lit: F32 = 0.8,
}

const eaves: F32 = 1.4

fn Building.gable(self) -> F32 {
  if @roof == :gable { min(@width * 0.3, 9) } else { 0 }
}

pub fn Building.height(self) -> F32 { @wall + @gable() + @depth }

pub fn Building.quad(self) -> Quad {
  Quad.rectangle(@base - vec2(0, @height() / 2), vec2(@width + 8, @height() + 8), 0)
}

pub fn Building.chimney_top(self) -> Vec2 {
  @base + vec2(@width * 0.26, -@wall - @gable() * 0.5 - @depth * 0.72)
}

pub fn Building.color_at(self, at: Vec2, light: Light) -> Rgba? {
  // From here on, x is measured from the middle of the wall, and y up from the ground.
  sky = light.sky
  here = vec2(at.x - @base.x, @base.y - at.y)
  eaves_line = @wall + @gable() * (1 - here.x.abs() / (@width / 2)) + sin(at.x * 0.9) * 0.25
  up_roof = here.y - eaves_line
  roof = sky.cover(
    shapes.box(vec2(here.x, up_roof - @depth / 2), vec2(@width / 2 + eaves, @depth / 2), 1.6)
  )
  drift = noise(vec2(at.x * 0.25, @base.y)) * 1.6
  wall = sky.cover(max(here.x.abs() - @width / 2, max(drift - here.y, up_roof - 2)))
  if roof + wall == 0 { return none }

  color = @wall_color(here, up_roof, at, light)
    .mix(@roof_color(here.x, up_roof, at, light), roof / max(roof, wall))
  color.with_alpha(max(roof, wall))
}

fn Building.wall_color(self, here: Vec2, up_roof: F32, at: Vec2, light: Light) -> Rgb {
  sky = light.sky
  under_eaves = mix(0.5, 1, smoothstep(0, -3, up_roof))
  (glass, is_lit) = @window(here, sky)
  painted = @decorate(@color.mix(rgb(0.03, 0.05, 0.1), glass), here, sky)
  shown = light.on(painted * under_eaves * (1 + sky.night * 0.5), at, 0.6)
  if @feature == :clock { return @with_clock(shown, here, sky) }
  shown.mix(window_glow, glass * is_lit * mix(0.35, 1, sky.night))
}

// How much of the pixel is window, and 1 if that window is lit.
fn Building.window(self, here: Vec2, sky: Sky) -> (F32, F32) {
  if @feature is :stripes | :bay_doors { return (0, 0) }
  cell_size = vec2(@width / max(floor(@width / 7), 1), @wall / max(floor(@wall / 7.5), 1))
  cell = (here + vec2(@width / 2, 0)).over(cell_size)
  within = (cell.map(fract) - vec2(0.5, 0.52)).times(cell_size)
  glass = if here.y < @wall { sky.cover(shapes.box(within, vec2(1.7, 2))) } else { 0 }
  luck = noise(cell.map(floor) * 7 + @base.map(floor))
  (glass, if luck < @lit { 1 } else { 0 })
}

fn Building.decorate(self, color: Rgb, here: Vec2, sky: Sky) -> Rgb {
  match @feature {
    :awning => {
      stripe = sky.cover((fract(here.x / 6) - 0.5).abs() * 6 - 1.5)
      color.mix(rgb(0.8, 0.08, 0.06).mix(snow_white, stripe), sky.cover((here.y - 8.5).abs() - 2))
    }
    :bay_doors => {
      door = shapes.box(vec2((fract(here.x / 17) - 0.5) * 17, here.y - 4), vec2(6.3, 7))
      color.mix(rgb(1, 0.42, 0.03) * (0.85 + 0.15 * sin(here.y * 3)), sky.cover(door))
    }
    :stripes => color.mix(snow_white, sky.cover(((here.y - @wall + 9).abs() - 3.5).abs() - 1.5))
    else => color
  }
}

fn Building.with_clock(self, color: Rgb, here: Vec2, sky: Sky) -> Rgb {
  dial = here - vec2(0, @wall - 4)
  hands = min(
    shapes.stroke(dial, clock_hand(sky.hour) * 3.8, 0.5),
    shapes.stroke(dial, clock_hand(sky.hour / 12) * 2.7, 0.5),
  )
  color.mix(rgb(1, 0.88, 0.6) * (1 - sky.cover(hands) * 0.97), sky.cover(shapes.circle(dial, 5)))
}

// Where a hand points after this many turns from twelve. On a wall, y runs up.
fn clock_hand(turns: F32) -> Vec2 { vec2(sin(turns * tau), cos(turns * tau)) }

fn Building.roof_color(self, x: F32, up_roof: F32, at: Vec2, light: Light) -> Rgb {
  sky = light.sky
  middle = vec2(x, up_roof - @depth / 2)
  edge = shapes.box(middle, vec2(@width / 2 + eaves, @depth / 2), 1.6)
  exposure = match @roof {
    :gable => 0.6 + (1 - 2 * sky.cover(x)) * sky.toward_sun.x.clamp(-0.5, 0.5) * 1.1
    :ridge => mix(1.15, 0.1, sky.cover(up_roof - @depth * 0.6))
    :flat => mix(1.1, 0.3 + smoothstep(-2, -6, edge) * 0.4, sky.cover(edge + 2))
  }

  // A thin dark rim keeps a white roof from vanishing into the white ground.
  snow = snow_white * (0.86 + exposure * 0.3 + sky.night * 0.25 + noise(at * 0.3) * 0.06)
  var color = (@color * 0.4 + rgb(0.1, 0.12, 0.18)).mix(snow, sky.cover(edge + 0.65))
  if @feature == :chimney {
    brick = shapes.box(at - @chimney_top() - vec2(0, 2.4), vec2(1.5, 2.4))
    color = color.mix(rgb(0.28, 0.08, 0.05), sky.cover(brick))
  } else if @feature == :red_cross {
    cross = min(shapes.box(middle, vec2(9, 2.8)), shapes.box(middle, vec2(3, 8)))
    return light.on(color, at, exposure).mix(rgb(0.9, 0.03, 0.05), sky.cover(cross))
  }

  light.on(color, at, exposure)
}

// A shadow is the building's outline, smeared away from the sun.
pub fn Building.shadow_quad(self) -> Quad {
  Quad.square(@footprint_middle(), max(@width, @depth) / 2 + @wall + 12)
}

fn Building.footprint_middle(self) -> Vec2 { @base - vec2(0, @depth / 2 + 1) }

pub fn Building.shadow_at(self, at: Vec2, sky: Sky) -> F32 {
  (offset, cast) = (at - @footprint_middle(), sky.toward_sun * (@wall * -0.7 - 3))
  along = saturate(offset.dot(cast) / cast.length_squared())
  smoothstep(2.5, -1.5, shapes.box(offset - cast * along, vec2(@width, @depth) / 2, 2))
}
