// The clouds and the falling snow. A flake has no state, since the time alone says where it is.
import gpu
import graphics { RenderPass, Texture }
import math { tau }
import shading {
  Quad, Rgba, Vec2, direction, exp, floor, fract, ln, mix, noise, random, rgb, rgba, sin,
  smoothstep, vec2,
}
import /site/src/town/weather { Cloud, cloud_lift }
import ./lamps { Glow }
import ./light { Light, Sky, soften }
import ./shapes

const flakes_per_cloud = 1500
const flurry_flakes = 1600

// These three numbers, each from 0 to 1, make one flake differ from the next.
pub data Flake { x: F32, y: F32, z: F32 }

pub fn flakes(count: Size) -> gpu.Buffer<Flake> {
  gpu.Buffer.filled_by(count, k => Flake {
    x: random(k * 3),
    y: random(k * 3 + 1),
    z: random(k * 3 + 2),
  })
}

pub type Storm { heavy: gpu.Buffer<Flake>, flurry: gpu.Buffer<Flake> }

pub fn Storm.new() -> Storm {
  Storm { heavy: flakes(flakes_per_cloud), flurry: flakes(flurry_flakes) }
}

// The clouds thin out within `radius` of this line, so that what's there shows through.
// `strength` runs from 0 to 1.
pub data Gap { start: Vec2, end: Vec2, radius: F32, strength: F32 = 1 }

pub fn stamp_gaps(edit pass: RenderPass, gaps: [Gap]) {
  pass.draw_quads(
    gpu.Buffer.of(gaps),
    :max,
    gap => Quad.stroke(gap.start, gap.end, gap.radius * 1.6),
    (pixel, gap) => {
      distance = shapes.stroke(pixel.position_2d() - gap.start, gap.end - gap.start, 0)
      rgba(smoothstep(gap.radius * 1.6, gap.radius, distance) * gap.strength, 0, 0, 0)
    },
  )
}

pub fn Storm.draw(self, edit pass: RenderPass, clouds: [Cloud], gaps: Texture, light: Light) {
  sky = light.sky
  pass.draw_quads(
    @flurry,
    :alpha,
    flake => flake.in_flurry(sky),
    (pixel, flake) => flake_color(pixel.uv, pixel.position_2d(), 0.35 + flake.z * 0.45, light),
  )
  for cloud in clouds {
    pass.draw_quads(
      @heavy,
      :alpha,
      flake => flake.under(cloud, sky),
      (pixel, _) => flake_color(pixel.uv, pixel.position_2d(), cloud.strength, light),
    )
  }

  pass.draw_quads(
    gpu.Buffer.of(clouds),
    :alpha,
    cloud => Quad.rectangle(cloud.middle(), cloud.half_size().times(vec2(2.7, 3.2)), 0),
    (pixel, cloud) => cloud_color(cloud, pixel.position_2d(), gaps, sky),
  )
}

// The flurry is between the viewer and the town, so it's the same at any zoom.
fn Flake.in_flurry(self, sky: Sky) -> Quad {
  drift =
    vec2(0.012, 0.035) * (sky.time * (0.6 + @z)) + vec2(sin(sky.time * 0.8 + @y * 50) * 0.004, 0)
  at = sky.view.top_left + (vec2(@x, @y) + drift).map(fract).times(sky.view.size)
  Quad.square(at, sky.view.size.length() * (0.0006 + @z * @z * @z * 0.0009))
}

// A flake swells as it leaves the cloud's height and dwindles as it lands, and then falls again.
fn Flake.under(self, cloud: Cloud, sky: Sky) -> Quad {
  falls = sky.time * (0.4 + @z * 0.3) + @z * 37
  progress = fract(falls)
  landing =
    cloud.at + direction(@x * tau + floor(falls) * 2.4) * (cloud.radius * 0.85 * @y.pow(0.7))
  flutter = vec2(sin(falls * 7 + @x * 90) * 2.5 - (1 - progress) * 14, 0)
  size = (1.1 + @z * 1.2) * smoothstep(0, 0.15, progress) * smoothstep(1, 0.8, progress)
  Quad.square(landing + cloud_lift * (1 - progress) + flutter, size)
}

fn flake_color(uv: Vec2, at: Vec2, opacity: F32, light: Light) -> Rgba {
  color = light.on(rgb(1.5, 1.5, 1.5), at, 1).max(rgb(0.66, 0.74, 0.92))
  color.with_alpha(smoothstep(0.5, 0.2, (uv - vec2(0.5, 0.5)).length()) * opacity)
}

// A cloud's shadow is a glow that takes light away.
pub fn shadow(cloud: Cloud, sky: Sky) -> Glow {
  Glow { at: cloud.at, radius: cloud.radius * 1.7, color: (sky.ambient + sky.sun * 0.3) * -0.55 }
}

fn cloud_color(cloud: Cloud, at: Vec2, gaps: Texture, sky: Sky) -> Rgba? {
  here = (at - cloud.middle()) / cloud.half_size().x
  (seed, churn) = (F32(cloud.id) * 5.3, sky.time * 0.25)
  outside = billows(here, seed, churn)
  if outside > 0.06 { return none }

  // If a step upward leads toward the outline, this part faces the sky.
  facing_up = (billows(here + vec2(0.03, -0.09), seed, churn) - outside) / 0.09
  belly = rgb(0.13, 0.16, 0.3).mix(rgb(0.15, 0.2, 0.34), 1 - sky.night)
  crown = soften((sky.ambient + sky.sun) * mix(0.5, 2.5, sky.night * sky.night))
  color = belly.mix(crown, smoothstep(-0.9, 1.1, facing_up * 0.6 - here.y * 1.3 + 0.15))

  // From close up it thins, so that the streets under it can be watched.
  opacity = mix(0.35, 0.92, smoothstep(450, 1000, sky.view.size.length()))
  color.with_alpha(smoothstep(0.05, -0.05, outside) * mix(opacity, 0.14, gaps.sample(sky.uv(at)).r))
}

// The distance to a heap of round puffs that melt together, in half widths of the cloud.
fn billows(here: Vec2, seed: F32, churn: F32) -> F32 {
  var sum: F32 = 0.000001
  for k in 0..7 {
    across = F32(k) / 3 - 1
    swell = sin(F32(k) * 2.6 + seed + churn)
    radius = 0.42 - across * across * 0.18 + swell * 0.05
    middle = vec2(
      across * 0.8,
      0.42 - radius - (1 - across * across) * (0.14 + sin(F32(k) * 2.9 + seed) * 0.18),
    )
    sum += exp((radius - (here - middle).length()) * 24)
  }

  ln(sum) / -24 + (noise(here * 6 + vec2(seed - churn, 0)) - 0.5) * 0.06
}
