// The supervisor's own marks on the town: priority streets, the plows' claims, the ambulances'
// routes, and what the pointer is over.
import gpu
import graphics { RenderPass }
import shading { Quad, Rgba, Vec2, fract, rgb, sin, smoothstep, srgb, transparent, vec2, white }
import /site/src/town/dispatch { Board, Coat }
import /site/src/town/legs { Leg }
import /site/src/town/plan { Street, StreetId }
import /site/src/town/road { Place }
import /site/src/town/weather { Cloud }
import ./light { Sky }
import ./streets { half_width }

const priority_green = srgb(0x12e6a8)
const once_lime = srgb(0xc4f01e)
const route_blue = srgb(0x2a7dff)
const closed_pink = srgb(0xff1fa8)

data Marking { street: Street, coat: Coat, is_claimed: Bool, is_pointed_at: Bool }

pub fn mark_streets(edit pass: RenderPass, board: Board, pointed_at: StreetId?, sky: Sky) {
  markings = List.filled_by(plan.street_count, id => Marking {
    street: plan.streets[id],
    coat: board.coats[id],
    is_claimed: board.jobs.has(id),
    is_pointed_at: pointed_at == id,
  })

  pass.draw_quads(
    gpu.Buffer.of(
      markings.filter(each => each.coat != :bare or each.is_claimed or each.is_pointed_at)
    ),
    :premultiplied,
    each => Quad.stroke(each.street.start, each.street.end, 20),
    (pixel, each) => each.color_at(pixel.position_2d(), sky),
  )
}

// Priority is a glowing line along each curb, which is broken for Once. A plow's claim is a row of
// orange dots.
fn Marking.color_at(self, at: Vec2, sky: Sky) -> Rgba {
  (along, distance) = (@street.along(at), @street.distance_to(at))
  mid_block = smoothstep(7, 12, min(along, @street.length - along))
  from_curb = (distance - half_width - 0.6).abs()
  line =
    max(sky.cover(from_curb - max(1.2, sky.pixel)), smoothstep(7, -4, from_curb) * 0.45) * mid_block

  var color = transparent
  if @is_pointed_at {
    color = priority_green.opaque() * (sky.cover(distance - half_width) * 0.25)
  }

  if @coat == :lasting { color = color.mix(priority_green.opaque(), line) }
  if @coat == :once {
    dash = sky.cover((fract((along - @street.length / 2) / 18 + 0.5) - 0.5).abs() * 18 - 5.5)
    color = color.mix(once_lime.opaque(), line * dash)
  }

  if @is_claimed {
    dot = vec2((fract(along / 9) - 0.5) * 9, distance).length() - 1.5
    color = color.mix(
      rgb(1, 0.33, 0.01).opaque(),
      sky.cover(dot) * mid_block * (0.75 + sin(sky.time * 4) * 0.2),
    )
  }

  color
}

data Stretch { start: Vec2, heading: Vec2, paces: F32, is_closed: Bool }

// All of a closed street is marked, however little of it the route uses.
fn Stretch.new(leg: Leg) -> Stretch {
  from = if leg.is_closed { Place { ..leg.from, traveled: 0 } } else { leg.from }
  paces = if leg.is_closed { from.length() } else { leg.paces }
  Stretch { start: from.point(), heading: from.heading(), paces, is_closed: leg.is_closed }
}

pub fn mark_routes(edit pass: RenderPass, legs: [Leg], sky: Sky) {
  stretches = legs.map(leg => Stretch(leg)).sorted_by(each => each.is_closed)
  pass.draw_quads(
    gpu.Buffer.of(stretches),
    :alpha,
    each => Quad.stroke(each.start - each.heading, each.start + each.heading * each.paces, 12),
    (pixel, each) => each.color_at(pixel.position_2d(), sky),
  )
}

// A route is a blue line with white arrowheads. Where it's closed, it's a wide, striped barrier.
fn Stretch.color_at(self, at: Vec2, sky: Sky) -> Rgba {
  offset = at - @start
  (along, across) = (offset.dot(@heading), offset.cross(@heading))
  distance = (offset - @heading * along.clamp(0, @paces)).length()
  if @is_closed {
    stripe = sky.cover((fract((at.dot(@heading) + across) / 12) - 0.5).abs() * 12 - 1.8)
    return closed_pink.mix(white, stripe).with_alpha(sky.cover(distance - 6.5))
  }

  arrow =
    sky.cover((fract((at.dot(@heading) + across.abs()) / 22 - sky.time) - 0.5).abs() * 22 - 1.2)
  route_blue.mix(white, arrow).with_alpha(sky.cover(distance - max(3, sky.pixel * 1.2)))
}

// A dashed ring shows how far a cloud's snow reaches.
pub fn ring(edit pass: RenderPass, cloud: Cloud, sky: Sky) {
  pass.draw_quads(
    gpu.Buffer.of([cloud]),
    :alpha,
    each => Quad.square(each.at, each.radius + 8),
    (pixel, each) => {
      offset = pixel.position_2d() - each.at
      outside = offset.length() - each.radius
      dash = smoothstep(-0.4, -0.2, sin(offset.y.atan2(offset.x) * 36 + sky.time * 3))
      line = sky.cover(outside.abs() - sky.pixel * 1.5) * dash
      rgb(0.1, 0.3, 0.9)
        .mix(rgb(0.8, 0.92, 1), sky.night)
        .with_alpha(max(line, sky.cover(outside) * 0.07))
    },
  )
}
