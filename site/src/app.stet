// The page: a map of the town, with the supervisor's desk beside it.
import browser
import shading { Vec2, vec2 }
import extra/gestures
import widgets/toasts
import ./panel { Panel }
import ./session
import ./town/places

view Page() {
  <main class="dark">
    <Panel summary={session.summary}/>
    <div class="map">
      <TownCanvas/>
      if session.has_gpu == false {
        <p class="alert">"This page needs WebGPU."</p>
      } else {
        <Labels/>
      }
      <button on.click={session.toggle_pause()}>
        if session.is_paused { "Play" } else { "Pause" }
      </button>
    </div>
    <toasts.ToastList/>
  </main>
}

view TownCanvas() {
  <canvas
    role="img"
    aria-label="A snowy town seen from above, where plows open dark streets for the morning's traffic."
    on.mount={session.show_on(element)}
    on.pointerdown={session.press(event)}
    on.pointermove={session.move(event)}
    on.pointerup={session.lift(event)}
    on.pointercancel={session.cancel(event)}
    on.pointerleave={session.leave()}
    on.wheel.prevent={session.move_view(gestures.wheel(event, always_zooms: true))}
  ></canvas>
}

view Labels() {
  for (workplace, count) in session.summary.by_workplace key workplace {
    <Label at={workplace.lot() - vec2(0, 36)}>
      "{workplace.title} " <b>"{count}/{places.staff_size}"</b>
    </Label>
  }
  <Label at={places.dump - vec2(0, 40)}>"Snow dump"</Label>
}

view Label(at: Vec2, children: view()) {
  (x, y) = session.lens.on_canvas(at)

  <span class="label" style.left="{x.round()}px" style.top="{y.round()}px">children()</span>
}
