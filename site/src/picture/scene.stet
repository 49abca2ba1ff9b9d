// Draws one frame of the town, from the ground up.
import browser
import graphics { Frame }
import shading { Camera2d, black, transparent }
import /site/src/town/town { Town }
import ./ground
import ./light { Light, Sky }
import ./streets

pub fn draw(canvas: HTMLCanvasElement, town: Town, view: Camera2d, time: F32) {
  var frame = Frame.new(canvas)
  sky = Sky(F32(town.day.hour()), time, view, view.size.y / F32(frame.height))
  marks = frame.render_to_texture(frame.width, frame.height, transparent, (edit pass) => {
    pass.camera = view
    streets.stamp(edit pass, sky, town.snow)
  })

  // Lamplight is soft, so it needs fewer pixels.
  lamps = frame.render_to_texture(
    frame.width.ceil_div(2),
    frame.height.ceil_div(2),
    transparent,
    (edit pass) => { pass.camera = view },
  )

  light = Light { sky, lamps }
  frame.render_to_screen(black, (edit pass) => {
    pass.camera = view
    pass.fill(pixel => ground.color_at(pixel.position_2d(), marks, light))
  })
}
