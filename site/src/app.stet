// The page.
import browser
import ./session

view Page() {
  <main>
    <canvas
      role="img"
      aria-label="A snowy town seen from above, where plows open dark streets for the morning's traffic."
      on.mount={session.show_on(element)}
    ></canvas>
    <button on.click={session.toggle_pause()}>
      if session.is_paused { "Play" } else { "Pause" }
    </button>
    if session.has_gpu == false { <p>"This page needs WebGPU."</p> }
  </main>
}
