// Pools of light on the snow, and the bright points that they come from.
import gpu
import graphics { RenderPass }
import shading { Quad, Rgb, Vec2, rgb, smoothstep, vec2 }
import /site/src/town/places { Workplace }
import /site/src/town/plan
import ./buildings { Building, window_glow }
import ./light { Sky }

// It takes away a little of the night's blue, or the snow under it would look pink.
const sodium = rgb(0.85, 0.5, -0.1)

pub data Glow { at: Vec2, radius: F32, color: Rgb }

pub fn shine(edit pass: RenderPass, glows: [Glow]) {
  pass.draw_quads(
    gpu.Buffer.of(glows),
    :add,
    glow => Quad.square(glow.at, glow.radius),
    (pixel, glow) => {
      nearness = smoothstep(1, -0.3, (pixel.position_2d() - glow.at).length() / glow.radius)
      glow.color.with_alpha(nearness * nearness)
    },
  )
}

// A street lamp stands on a corner of each junction.
const posts: List<Vec2> = find_posts()

fn find_posts() -> List<Vec2> {
  var found = List<Vec2>()
  for id in 0..plan.junction_count {
    if not plan.streets.any(street => street.touches(id)) { continue }
    found.push(plan.bend(F32(id % plan.columns), F32(id / plan.columns)) - vec2(13, 14))
  }

  found
}

pub fn pools(sky: Sky, skyline: [Building]) -> List<Glow> {
  var glows =
    posts.map(post => Glow { at: post + vec2(5, 6), radius: 58, color: sodium * (sky.night) })

  for each in skyline {
    color = window_glow * (each.lit * sky.night * 0.6)
    glows.push(Glow { at: each.base + vec2(0, 3), radius: each.width * 0.55 + 12, color })
  }

  floodlight = rgb(0.4, 0.36, 0.2) * sky.night
  for at in Workplace.all.map(workplace => workplace.lot()) + [places.dump, places.garage] {
    glows.push(Glow { at, radius: 90, color: floodlight })
  }

  glows
}

pub fn bulbs(sky: Sky) -> List<Glow> {
  posts.map(post => Glow { at: post, radius: 5, color: rgb(3, 2.2, 1.1) * sky.night })
}
