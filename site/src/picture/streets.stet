// The streets aren't drawn straight onto the screen. They're stamped on a layer of marks, keeping
// the greatest value of each channel, so that they join without a seam. The ground is colored from
// that: red marks the roadbed, green how bare it is, blue the height of the banks, and alpha the
// shadows.
import gpu
import graphics { RenderPass }
import shading { Quad, Rgba, Vec2, fract, mix, noise, rgba, saturate, smoothstep, vec2 }
import /site/src/town/plan { Street }
import /site/src/town/snow { Snow }
import ./light { Sky }

pub const half_width: F32 = 9.5

data Stamp { street: Street, first_patch: i32 }

pub fn stamp(edit pass: RenderPass, sky: Sky, lying: Snow) {
  patches = gpu.Buffer.of(
    List.filled_by(snow.patch_count, k => vec2(F32(lying.road[k]), F32(lying.bank[k])))
  )
  stamps = List.filled_by(plan.street_count, id => Stamp {
    street: plan.streets[id],
    first_patch: i32(snow.first_patch(id)),
  })

  pass.draw_quads(
    gpu.Buffer.of(stamps),
    :max,
    each => Quad.stroke(each.street.start, each.street.end, 21),
    (pixel, each) => {
      at = pixel.position_2d()
      marks_at(at, each.street, each.snow_at(at, patches.items()), sky)
    },
  )
}

// The depth on the road and the size of the bank, blended between the two nearest patches.
fn Stamp.snow_at(self, at: Vec2, patches: [Vec2]) -> Vec2 {
  last = snow.patches_per_street - 1
  place = @street.along(at) / @street.length * snow.patches_per_street - 0.5
  before = patches[@first_patch + place.floor().to_int_clamped(0, last)]
  after = patches[@first_patch + (place.floor() + 1).to_int_clamped(0, last)]
  before.mix(after, fract(place))
}

fn marks_at(at: Vec2, street: Street, lying: Vec2, sky: Sky) -> Rgba {
  (along, distance) = (street.along(at), street.distance_to(at))
  across = (at - street.start).cross(street.direction())
  lumps = noise(at * 0.3)
  ragged = distance + (lumps - 0.5) * 1.3
  bed = smoothstep(half_width + 1.6, half_width - 0.8, ragged)

  // Snow closes in from the curbs, and the wheel tracks are the last to go.
  tracks = smoothstep(1.3, 0.3, ((across.abs() - 4.6).abs() - 2.1).abs())
  streaks = noise(vec2(along * 0.05, across * 0.8) + street.start)
  depth =
    lying.x * (0.8 + streaks * 0.45 - tracks * 0.25 + smoothstep(6.5, half_width, distance) * 0.7)
  bare = smoothstep(1450, -150, depth) * sky.cover(ragged - half_width + 0.6)

  is_mid_block = smoothstep(13, 15, min(along, street.length - along))
  dash = sky.cover(distance - 0.4) * sky.cover((fract(along / 12) - 0.5).abs() * 12 - 3)
  line = dash * is_mid_block * smoothstep(450, 100, lying.x)

  size = saturate(lying.y / 12_000).sqrt()
  spread = mix(2.2, 5.5, size)
  ridge = smoothstep(spread, 0, (ragged - half_width - spread * 0.6).abs())
  rgba(bed, bare + line, ridge * (0.2 + size * (0.5 + lumps * 0.9)), 0)
}
