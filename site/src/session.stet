// The state of the page: the town, and the loop that moves it on and draws it.
import browser
import gpu
import graphics
import shading { Vec2, vec2 }
import extra/gestures { Motion, Pointers }
import widgets/toasts
import ./hand { Hand, Pointer, Tool }
import ./lens { Lens }
import ./picture/scene { Scene }
import ./summary { Summary }
import ./town/town { Town }

// The town has been running for this many seconds when the page opens, so there's something to see.
const head_start: F32 = 56

const hurrying_pace = 3.0

pub var has_gpu: Bool? = none
pub var is_paused = false
pub var is_hurrying = false
pub var has_touched = false
var screen: HTMLCanvasElement? = none
var pointers = Pointers.new()
pub var hand = Hand()
pub var lens = Lens {}
var town = opening_town()
pub var summary = Summary(@town)
pub live cursor = @hand.cursor(@town)
pub live can_undo = @town.board.erased is not none

pub fn opening_town() -> Town {
  var opening = Town(1)
  opening.run(head_start)
  opening
}

pub fn toggle_pause() { @is_paused = not @is_paused }

pub fn toggle_hurry() { @is_hurrying = not @is_hurrying }

pub fn erase_all() { @town.erase_all() }

pub fn undo() { @town.undo() }

pub fn show_on(canvas: HTMLCanvasElement) { @screen = canvas }

pub fn choose(tool: Tool) { @hand.choose(tool) }

pub fn move_view(motion: Motion) { @lens.follow(motion) }

pub fn zoom_by(scale: F64) { @lens.zoom_by(scale) }

// `gestures.key` leaves a key to whatever has the focus, but no button here has a use for these.
pub fn steer(event: KeyEvent) {
  for_map = KeyEvent { ..event, target_is_self: true }
  if gestures.key(for_map, @lens.width, @lens.height) is some(motion) { @lens.follow(motion) }
}

// ## The pointer

// These only tell the hand what has happened. hand.stet decides what a press does.
pub fn press(event: PointerEvent) {
  @has_touched = true
  @pointers.press(event)
  @hand.press(@lens.ground_at(event.x, event.y), @town, pointer: pointer_of(event))
}

fn pointer_of(event: PointerEvent) -> Pointer {
  if event.button != 0 { return :other_button }
  if event.touch { :finger(pixel_of(event)) } else { :main_button }
}

fn pixel_of(event: PointerEvent) -> Vec2 { vec2(F32(event.x), F32(event.y)) }

// Either finger of a pinch may miss the canvas, so this hears of presses all over the page.
pub fn press_anywhere(event: PointerEvent) {
  is_primary = browser.event_of(event.handle)?.as<browser.PointerEvent>()?.is_primary
  @hand.notice_pinch(is_primary == false, @pointers.count())
}

pub fn move(event: PointerEvent) {
  at = @lens.ground_at(event.x, event.y)
  @hand.hover(at)
  motion = @pointers.move(event) else return
  if @hand.grip == :map {
    @lens.follow(motion)
  } else {
    @hand.move(at, pixel_of(event), @lens.camera(), edit @town)
  }
}

pub fn lift(event: PointerEvent) {
  if @pointers.lift(event) { @hand.tap(edit @town) }
  @hand.let_go(event.touch, @pointers.count(), edit @town)
}

pub fn cancel(event: PointerEvent) {
  @pointers.cancel(event)
  @hand.let_go(event.touch, @pointers.count(), edit @town)
}

pub fn leave() { @hand.hover(none) }

// ## The keys' crosshair

// The pointer and the keys share one hand, so these wait until the pointer has let go.
pub fn nudge(direction: Vec2) {
  if @pointers.count() > 0 { return }
  @hand.nudge(direction, @lens.camera(), edit @town)
  if @hand.at is some(at) { @lens.bring_into_view(at) }
}

pub fn act() {
  if @pointers.count() > 0 { return }
  @has_touched = true
  @hand.act(@lens.camera(), edit @town)
}

// ## Frames

// A browser may take its GPU away, as after a long sleep. The town waits until there's another.
task find_gpu {
  loop {
    @has_gpu = await gpu.start()
    if @has_gpu == true {
      await gpu.lost()
      @has_gpu = none
    }

    await sleep(2s)
  }
}

task play {
  run while @has_gpu == true and @screen is some(canvas)

  var picture = Scene(@town), last_frame = await Window.next_frame()
  loop {
    now = await Window.next_frame()

    // A hidden tab gets no frames, so the gap is limited.
    seconds = F32(min(now - last_frame, 250.0) / 1000.0 * pace())
    last_frame = now
    @hand.hold(edit @town)
    @town.run(seconds)
    picture.follow(@town, seconds)

    graphics.resize_to_display(canvas)
    @lens.resize(F64(canvas.client_width), F64(canvas.client_height))
    picture.draw(canvas, @town, @hand, @lens.camera())
  }
}

fn pace() -> F64 {
  if @is_paused { 0.0 } else if @is_hurrying { hurrying_pace } else { 1.0 }
}

// Figures that changed on every frame would be a blur.
task keep_count {
  loop {
    await sleep(250ms)
    mornings_before = @summary.mornings.size
    last_call = @summary.calls.last()?.call.minute else 0
    @summary = Summary(@town)
    for row in @summary.calls {
      if row.call.minute > last_call { toasts.show(row.announcement(), kind: :warning) }
    }

    if @summary.mornings.size > mornings_before { toasts.show(@summary.verdict(), duration: 10s) }
  }
}
