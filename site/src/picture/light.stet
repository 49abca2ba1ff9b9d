// The light of the sky through the day, and of the town's lamps. Everything is colored by it.
import graphics { Texture }
import math { tau }
import shading { Camera2d, Rgb, Vec2, black, direction, rgb, sin, smoothstep, white }
import /site/src/town/plan
import ./shapes

// The conditions of one frame. `pixel` is a pixel's width on the ground, and `css_pixel` is that of
// one of the page's, which on a phone is several. `night` runs from 0 to 1. After dark, `sun` and
// `toward_sun` describe the moon behind the clouds.
pub data Sky {
  view: Camera2d,
  pixel: F32,
  css_pixel: F32,
  time: F32,
  hour: F32,
  night: F32,
  ambient: Rgb,
  sun: Rgb,
  toward_sun: Vec2,
}

pub fn Sky.new(hour: F32, time: F32, view: Camera2d, pixel: F32, css_pixel: F32) -> Sky {
  daylight = smoothstep(6.3, 8.8, hour) * smoothstep(18.6, 15.8, hour)
  twilight =
    max(smoothstep(1.5, 0.1, (hour - 7.4).abs()), smoothstep(1.5, 0.1, (hour - 17.3).abs()))
  ambient = rgb(0.15, 0.21, 0.43).mix(rgb(0.52, 0.67, 0.98), daylight)
  sun = rgb(0.07, 0.1, 0.15).mix(rgb(0.78, 0.68, 0.45), daylight)
  Sky {
    view,
    pixel,
    css_pixel,
    time,
    hour,
    night: 1 - smoothstep(0.25, 0.95, daylight),
    ambient: ambient + rgb(0.03, -0.03, -0.02) * twilight,
    sun: sun.mix(rgb(0.68, 0.3, 0.14), twilight * 0.85),
    toward_sun: direction(-1.57 + sin((hour - 12) * tau / 24) * -1.05),
  }
}

// How much of a pixel a shape covers, given the distance to its outline, which is negative inside.
pub fn Sky.cover(self, distance: F32) -> F32 { smoothstep(@pixel * 0.7, @pixel * -0.7, distance) }

pub fn Sky.uv(self, at: Vec2) -> Vec2 { (at - @view.top_left).over(@view.size) }

// `lamps` is a picture of all the lamplight that falls on the ground.
pub data Light { sky: Sky, lamps: Texture }

// How a surface of this color looks, when `exposure` of the sun reaches it.
pub fn Light.on(self, color: Rgb, at: Vec2, exposure: F32) -> Rgb {
  lamplight = @lamps.sample(@sky.uv(at)).rgb()

  // At night the town lights the clouds above it, and the countryside is darker.
  out_of_town = smoothstep(-120, 200, shapes.box(at - plan.size / 2, plan.size / 2, 300))
  skylight =
    (@sky.ambient + @sky.sun * exposure) * white.mix(rgb(0.24, 0.3, 0.42), out_of_town * @sky.night)
  soften(color * (skylight + lamplight).max(black))
}

// Lets bright colors fade gently to white.
pub fn soften(color: Rgb) -> Rgb {
  color.map(amount => amount / (1 + amount * amount * amount * amount).sqrt().sqrt())
}
