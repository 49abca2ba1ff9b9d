// The state of the page: the town, and the loop that moves it on and draws it.
import browser
import gpu
import graphics
import ./lens { Lens }
import ./picture/scene { Scene }
import ./town/town { Town }

// The town has been running for this many seconds when the page opens, so there's something to see.
pub const head_start: F32 = 56

pub var has_gpu: Bool? = none
pub var is_paused = false
var screen: HTMLCanvasElement? = none
var lens = Lens {}
var town = opening_town()

pub fn opening_town() -> Town {
  var opening = Town(1)
  opening.run(head_start)
  opening
}

pub fn toggle_pause() { @is_paused = not @is_paused }

pub fn show_on(canvas: HTMLCanvasElement) { @screen = canvas }

// A browser may take its GPU away, as after a long sleep. The town waits until there's another.
task find_gpu {
  loop {
    @has_gpu = await gpu.start()
    if @has_gpu == true {
      await gpu.lost()
      @has_gpu = none
    }

    await sleep(2s)
  }
}

task play {
  run while @has_gpu == true and @screen is some(canvas)

  var picture = Scene(@town), last_frame = await Window.next_frame()
  loop {
    now = await Window.next_frame()

    // A hidden tab gets no frames, so the gap is limited.
    seconds = if @is_paused { 0.0 } else { min(now - last_frame, 250.0) / 1000.0 }
    last_frame = now
    @town.run(F32(seconds))
    picture.follow(@town, F32(seconds))

    graphics.resize_to_display(canvas)
    (@lens.width, @lens.height) = (F64(canvas.client_width), F64(canvas.client_height))
    picture.draw(canvas, @town, @lens.camera())
  }
}
