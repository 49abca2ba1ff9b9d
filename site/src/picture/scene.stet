// Draws one frame of the town, from the ground up.
import browser
import gpu
import graphics { Frame, RenderPass, Texture }
import shading { Camera2d, Quad, black, rgba, transparent, vec2 }
import /site/src/hand { Hand }
import /site/src/town/legs { Leg }
import /site/src/town/places
import /site/src/town/plan
import /site/src/town/town { Town }
import ./architecture
import ./buildings { Building }
import ./ground
import ./lamps
import ./light { Light, Sky }
import ./pins
import ./plumes
import ./poses { Poses }
import ./signs
import ./storm { Gap, Storm }
import ./streets
import ./trees { Tree }
import ./vehicles { Vehicle }
import ./yards { Yard }

// What the picture keeps from one frame to the next. `time` drives its animation.
pub type Scene {
  yards: gpu.Buffer<Yard>,
  forest: gpu.Buffer<Tree>,
  storm: Storm,
  poses: Poses,
  time: F64 = 0.0,
}

// What's worked out afresh for each frame.
data Cast { sky: Sky, skyline: List<Building>, fleet: List<Vehicle>, routes: List<Leg> }

pub fn Scene.new(town: Town) -> Scene {
  paved = yards.all()
  forest = trees.plant(architecture.skyline(town.traffic.drivers, 0.0), paved)
  Scene {
    yards: gpu.Buffer.of(paved),
    forest: gpu.Buffer.of(forest),
    storm: Storm(),
    poses: Poses(town),
  }
}

pub fn Scene.follow(edit self, town: Town, seconds: F32) {
  @time += seconds
  @poses.follow(town, seconds)
}

pub fn Scene.draw(self, canvas: HTMLCanvasElement, town: Town, hand: Hand, view: Camera2d) {
  var frame = Frame.new(canvas)
  cast = Cast {
    sky: Sky(
      F32(town.day.hour()),
      F32(@time),
      view,
      view.size.y / F32(frame.height),
      view.size.y / F32(max(canvas.client_height, 1)),
    ),
    skyline: architecture.skyline(town.traffic.drivers, town.day.hour()),
    fleet: vehicles.all(town, @poses),
    routes: town.traffic.routes(),
  }

  marks = frame.render_to_texture(frame.width, frame.height, transparent, (edit pass) => {
    pass.camera = view
    streets.stamp(edit pass, cast.sky, town.snow)
    @stamp_scenery(edit pass, cast)
    stamp_heap(edit pass, town.dumped)
  })

  // Lamplight is soft, so it needs fewer pixels.
  (width, height) = (frame.width.ceil_div(2), frame.height.ceil_div(2))
  lamplight = frame.render_to_texture(width, height, transparent, (edit pass) => {
    pass.camera = view
    glows = lamps.pools(cast.sky, cast.skyline) + cast.fleet.filter_map(each => each.glow(cast.sky))
    lamps.shine(edit pass, glows + town.weather.clouds.map(cloud => storm.shadow(cloud, cast.sky)))
    draw_beams(edit pass, cast, 1.1)
  })

  gaps = frame.render_to_texture(width, height, transparent, (edit pass) => {
    pass.camera = view
    storm.stamp_gaps(edit pass, gaps_for(town, cast))
  })

  light = Light { sky: cast.sky, lamps: lamplight }
  frame.render_to_screen(black, (edit pass) => {
    pass.camera = view
    pass.fill(pixel => ground.color_at(pixel.position_2d(), marks, light))
    signs.mark_routes(edit pass, cast.routes, cast.sky)
    signs.mark_streets(edit pass, town.board, hand.street(town), cast.sky)

    // Bare asphalt reflects almost nothing, so the beams also show in the air above it.
    draw_beams(edit pass, cast, 0.16)
    @draw_things(edit pass, cast, light)
    plumes.draw(edit pass, plumes.all(town, @poses, cast.skyline, cast.sky.time), light)
    lamps.shine(edit pass, lamps.bulbs(cast.sky))
    if hand.cloud(town) is some(id) { signs.ring(edit pass, town.weather.clouds[id], cast.sky) }
    @storm.draw(edit pass, town.weather.clouds, gaps, light)
    vehicles.draw_halos(edit pass, cast.fleet, cast.sky)
    pins.draw(edit pass, pins.all(town, @poses), cast.sky)
  })
}

fn Scene.stamp_scenery(self, edit pass: RenderPass, cast: Cast) {
  sky = cast.sky
  pass.draw_quads(
    @yards,
    :max,
    yard => yard.quad(),
    (pixel, yard) => yard.marks_at(pixel.position_2d()),
  )
  pass.draw_quads(
    gpu.Buffer.of(cast.skyline),
    :max,
    each => each.shadow_quad(),
    (pixel, each) => rgba(0, 0, 0, each.shadow_at(pixel.position_2d(), sky)),
  )
  pass.draw_quads(
    @forest,
    :max,
    tree => tree.shadow_quad(sky),
    (pixel, _) => rgba(0, 0, 0, trees.shadow_at(pixel.uv)),
  )
}

// Routes, paint and vehicles show through the clouds. Parked cars do so faintly, or a cloud would
// vanish over a full lot.
fn gaps_for(town: Town, cast: Cast) -> List<Gap> {
  var gaps = cast.fleet.map(each => Gap {
    start: each.pose.to_ground(vec2(-each.half_length() / 2, 0)),
    end: each.pose.to_ground(vec2(each.half_length() / 2, 0)),
    radius: each.half_length() * (if each.is_running { 0.7 } else { 0.35 }),
    strength: if each.is_running { 1 } else { 0.45 },
  })

  for id, street in plan.streets {
    if town.board.is_priority(id) or cast.routes.any(leg => leg.from.street == id) {
      gaps.push(Gap { start: street.start, end: street.end, radius: streets.half_width + 2 })
    }
  }

  gaps
}

fn stamp_heap(edit pass: RenderPass, dumped: Int) {
  pass.draw_quads(
    gpu.Buffer.of([yards.heap_radius(dumped)]),
    :max,
    radius => Quad.square(places.dump, radius * 1.3),
    (pixel, radius) => yards.heap_at(pixel.position_2d(), radius),
  )
}

fn draw_beams(edit pass: RenderPass, cast: Cast, strength: F32) {
  sky = cast.sky
  pass.draw_quads(
    gpu.Buffer.of(cast.fleet.filter(each => each.is_running)),
    :add,
    each => each.beam_quad(),
    (pixel, _) => vehicles.beam_at(pixel.uv, sky).times(rgba(1, 1, 1, strength)),
  )
}

fn Scene.draw_things(self, edit pass: RenderPass, cast: Cast, light: Light) {
  pass.draw_quads(
    gpu.Buffer.of(cast.fleet),
    :alpha,
    each => each.quad(),
    (pixel, each) => each.color_at(pixel.position_2d(), light),
  )
  pass.draw_quads(
    gpu.Buffer.of(cast.skyline),
    :alpha,
    each => each.quad(),
    (pixel, each) => each.color_at(pixel.position_2d(), light),
  )
  pass.draw_quads(
    @forest,
    :alpha,
    tree => tree.quad(),
    (pixel, tree) => tree.color_at(pixel.position_2d(), light),
  )
}
