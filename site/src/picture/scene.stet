// Draws one frame of the town, from the ground up.
import browser
import gpu
import graphics { Frame, RenderPass, Texture }
import shading { Camera2d, black, rgba, transparent }
import /site/src/town/town { Town }
import ./architecture
import ./buildings { Building }
import ./ground
import ./lamps
import ./light { Light, Sky }
import ./streets
import ./trees { Tree }
import ./yards { Yard }

// The parts of the picture that stay on the GPU from frame to frame.
pub type Scene { yards: gpu.Buffer<Yard>, forest: gpu.Buffer<Tree> }

pub fn Scene.new(town: Town) -> Scene {
  paved = yards.all()
  forest = trees.plant(architecture.skyline(town.traffic.drivers, 0.0), paved)
  Scene { yards: gpu.Buffer.of(paved), forest: gpu.Buffer.of(forest) }
}

pub fn Scene.draw(self, canvas: HTMLCanvasElement, town: Town, view: Camera2d, time: F32) {
  var frame = Frame.new(canvas)
  sky = Sky(F32(town.day.hour()), time, view, view.size.y / F32(frame.height))
  standing = architecture.skyline(town.traffic.drivers, town.day.hour())
  skyline = gpu.Buffer.of(standing)
  marks = frame.render_to_texture(frame.width, frame.height, transparent, (edit pass) => {
    pass.camera = view
    streets.stamp(edit pass, sky, town.snow)
    @stamp_scenery(edit pass, sky, skyline)
  })

  // Lamplight is soft, so it needs fewer pixels.
  (width, height) = (frame.width.ceil_div(2), frame.height.ceil_div(2))
  lamplight = frame.render_to_texture(width, height, transparent, (edit pass) => {
    pass.camera = view
    lamps.shine(edit pass, lamps.pools(sky, standing))
  })

  light = Light { sky, lamps: lamplight }
  frame.render_to_screen(black, (edit pass) => {
    pass.camera = view
    pass.fill(pixel => ground.color_at(pixel.position_2d(), marks, light))
    pass.draw_quads(
      skyline,
      :alpha,
      each => each.quad(),
      (pixel, each) => each.color_at(pixel.position_2d(), light),
    )
    pass.draw_quads(
      @forest,
      :alpha,
      tree => tree.quad(),
      (pixel, tree) => tree.color_at(pixel.position_2d(), light),
    )
    lamps.shine(edit pass, lamps.bulbs(sky))
  })
}

fn Scene.stamp_scenery(self, edit pass: RenderPass, sky: Sky, skyline: gpu.Buffer<Building>) {
  pass.draw_quads(
    @yards,
    :max,
    yard => yard.quad(),
    (pixel, yard) => yard.marks_at(pixel.position_2d()),
  )
  pass.draw_quads(
    skyline,
    :max,
    each => each.shadow_quad(),
    (pixel, each) => rgba(0, 0, 0, each.shadow_at(pixel.position_2d(), sky)),
  )
  pass.draw_quads(
    @forest,
    :max,
    tree => tree.shadow_quad(sky),
    (pixel, _) => rgba(0, 0, 0, trees.shadow_at(pixel.uv)),
  )
}
