// The page: a map of the town, with the supervisor's desk beside it.
import browser
import icons { Icon }
import shading { Vec2, vec2 }
import extra/gestures
import extra/zoomable/buttons
import widgets/toasts
import widgets/tooltips
import ./callers { Callers }
import ./controls
import ./lens
import ./panel { Panel }
import ./session
import ./town/callouts
import ./town/dispatch
import ./town/places
import ./town/plows
import ./town/snow
import ./town/town
import ./town/traffic
import ./town/trucks

// The page keeps its one town, and nothing paints it but the pointer and the controls.
claim never uses town.Town.new except [session.town]
claim never uses town.Town.paint except [session.move, session.lift, session.cancel, controls.obey]
claim never uses town.Town.erase_all except [controls.obey]
claim never uses town.Town.undo except [controls.obey]

// Nothing gets around the claims of the town's step. Only a plow's own turn picks a street or frees
// a car, and the town keeps the cars that it started with.
claim never uses dispatch.Board.assign except [plows.Plow.step]
claim never uses traffic.Traffic.free except [plows.Plow.step]
claim never uses plows.Plow.step except [town.Town.step]
claim never uses traffic.Traffic.new except [town.Town.new]
claim never uses traffic.Traffic.step except [town.Town.step]

// The town keeps its one log of calls, and only that sends an ambulance.
claim never uses callouts.Log.new except [town.Town.new]
claim never uses callouts.Log.step except [town.Town.step]
claim never uses traffic.Traffic.send except [callouts.Log.step]

// Once only comes off in the town's step, which says when.
claim never uses dispatch.Board.finish_pass except [plows.finish_passes]
claim never uses plows.finish_passes except [town.Town.step]

// A plow only loses its street to a nearer one. Only plows clear snow, and only trucks haul it.
claim never uses dispatch.Board.release except [plows.hand_over]
claim never uses snow.Snow.scrape except [plows.Plow.step]
claim never uses snow.Snow.haul except [trucks.Truck.step]

view Page() {
  <main
    class="dark"
    on.keydown={controls.press_key(event)}
    on.pointerdown={session.press_anywhere(event)}
  >
    <Panel summary={session.summary}/>
    <div class="map">
      <TownCanvas/>
      if session.has_gpu == false {
        <p class="alert">"This page needs WebGPU."</p>
      } else {
        <Labels/>
        if session.hand.is_crosshair and session.hand.at is some(at) { <Crosshair at={at}/> }
        <Callers/>
      }
      if session.has_gpu == true and not session.has_touched {
        <p class="hint">
          "When an ambulance is called, paint the pink streets on its route with "
          <Icon name={icons.highlighter}/>"Once, for one pass of a plow."
        </p>
      }
      <controls.Toolbar/>
      <div class="zoom">
        <buttons.Buttons
          can_zoom_in={session.lens.zoom.scale < lens.closest_zoom}
          can_zoom_out={session.lens.zoom.scale > 1.0}
          on.zoom={session.zoom_by(value)}
        />
      </div>
    </div>
    <toasts.ToastList/>
    <tooltips.Tooltips/>
  </main>
}

view TownCanvas() {
  <canvas
    class="cursor-{session.cursor.name}"
    role="img"
    aria-label="A snowy town seen from above, where plows open dark streets for the morning's traffic."
    on.mount={session.show_on(element)}
    on.pointerdown={session.press(event)}
    on.pointermove={session.move(event)}
    on.pointerup={session.lift(event)}
    on.pointercancel={session.cancel(event)}
    on.contextmenu.prevent={}
    on.pointerleave={session.leave()}
    on.wheel.prevent={session.move_view(gestures.wheel(event, always_zooms: true))}
  ></canvas>
}

view Labels() {
  for (workplace, count) in session.summary.by_workplace key workplace {
    <Label at={workplace.site() + vec2(6, 45)}>
      "{workplace.title} " <b>"{count}/{places.staff_size}"</b>
    </Label>
  }
  <Label at={places.dump - vec2(0, 30)}>"Snow dump"</Label>
}

view Crosshair(at: Vec2) {
  (x, y) = session.lens.on_canvas(at)

  <span class="crosshair" style.left="{x.round()}px" style.top="{y.round()}px">
    <Icon name={icons.crosshair}/>
  </span>
}

view Label(at: Vec2, children: view()) {
  (x, y) = session.lens.on_canvas(at)

  <span class="label" style.left="{x.round()}px" style.top="{y.round()}px">children()</span>
}
