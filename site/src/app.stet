// The page.
import browser
import extra/gestures
import ./session

view Page() {
  <main>
    <canvas
      role="img"
      aria-label="A snowy town seen from above, where plows open dark streets for the morning's traffic."
      on.mount={session.show_on(element)}
      on.pointerdown={session.press(event)}
      on.pointermove={session.move(event)}
      on.pointerup={session.lift(event)}
      on.pointercancel={session.cancel(event)}
      on.pointerleave={session.leave()}
      on.wheel.prevent={session.move_view(gestures.wheel(event, always_zooms: true))}
    ></canvas>
    <button on.click={session.toggle_pause()}>
      if session.is_paused { "Play" } else { "Pause" }
    </button>
    if session.has_gpu == false { <p>"This page needs WebGPU."</p> }
  </main>
}
