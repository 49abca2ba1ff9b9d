// The toolbar, its keyboard shortcuts, and the page of help.
import icons { Icon }
import shading { vec2 }
import widgets/dialog
import widgets/shortcuts
import ./hand { Tool }
import ./session

table Order | label: Str                              | keys: Str {
  paint     | "Paint priority streets"                | "p"
  once      | "Paint for one pass"                    | "o"
  erase     | "Erase priority streets"                | "e"
  pan       | "Move the map"                          | "m"
  clear     | "Erase them all"                        | "c"
  undo      | "Undo Erase all"                        | "z"
  north     | "Crosshair up"                          | "shift+up"
  south     | "Crosshair down"                        | "shift+down"
  west      | "Crosshair left"                        | "shift+left"
  east      | "Crosshair right"                       | "shift+right"
  act       | "Tap a street, or lift or drop a cloud" | "t"
  pause     | "Pause or play"                         | "k"
  hurry     | "Fast forward"                          | "f"
  help      | "How it works"                          | "?"
}

const commands: List<shortcuts.Command<Order>> =
  Order.all.map(order => shortcuts.Command { id: order, label: order.label, keys: order.keys })

var listener = shortcuts.Listener()
var shows_help = false

pub fn press_key(event: KeyEvent) {
  if @listener.press(event, commands) is some(order) { obey(order) } else { session.steer(event) }
}

fn obey(order: Order) {
  match order {
    :paint => session.choose(:paint)
    :once => session.choose(:once)
    :erase => session.choose(:erase)
    :pan => session.choose(:pan)
    :clear => session.erase_all()
    :undo => session.undo()
    :north => session.nudge(vec2(0, -1))
    :south => session.nudge(vec2(0, 1))
    :west => session.nudge(vec2(-1, 0))
    :east => session.nudge(vec2(1, 0))
    :act => session.act()
    :pause => session.toggle_pause()
    :hurry => session.toggle_hurry()
    :help => @shows_help = true
  }
}

pub view Toolbar() {
  tool = session.hand.tool

  <div class="toolbar">
    <div class="segmented" role="group" aria-label="Tool">
      <Control order={:paint} name="Paint" icon={icons.paintbrush} aria-pressed={tool == :paint}/>
      <Control order={:once} name="Once" icon={icons.highlighter} aria-pressed={tool == :once}/>
      <Control order={:erase} name="Erase" icon={icons.eraser} aria-pressed={tool == :erase}/>
      <Control order={:pan} name="Move" icon={icons.hand} aria-pressed={tool == :pan}/>
    </div>
    <Control
      order={:clear}
      name="Erase all"
      icon={icons.trash_2}
      class="ghost icon"
      disabled={session.summary.priority_streets == 0}
    />
    <Control
      order={:undo}
      name="Undo"
      icon={icons.undo_2}
      class="ghost icon"
      disabled={not session.can_undo}
    />
    <Control
      order={:pause}
      name={if session.is_paused { "Play" } else { "Pause" }}
      icon={if session.is_paused { icons.play } else { icons.pause }}
      class="ghost icon"
    />
    <Control
      order={:hurry}
      name="Fast forward"
      icon={icons.fast_forward}
      class="ghost icon"
      aria-pressed={session.is_hurrying}
    />
    <Control order={:help} name="Help" icon={icons.circle_question_mark} class="ghost icon"/>
  </div>
  if @shows_help { <Help/> }
}

view Control(order: Order, name: Str, icon: icons.Drawing, ...button) {
  <button
    aria-label={name}
    data-tip={order.label}
    data-tip-keys={order.keys.upper_ascii()}
    on.click={obey(order)}
    ...
  >
    <Icon name={icon}/><span>{name}</span>
  </button>
}

view Help() {
  <dialog.Dialog aria-label="How it works" on.close={@shows_help = false}>
    // Otherwise the button would get the focus, and the help would open at its end.
    <h2 tabindex="-1" autofocus>"You have twelve plows"</h2>
    <p>"Two hundred people are due at work by nine, and the storm won't stop."</p>
    <ul>
      <li>
        <b>"Paint streets"</b>
        " green to have them cleared before any others. Go easy, because the rest of the town waits for them."
      </li>
      <li>
        <b>"Ambulance calls"</b>
        " come at 5:40, 6:40 and 7:40, and are in time if an ambulance pulls in within 75 minutes. Plows don't hear of them, so it's up to you to clear the pink, striped streets on each blue route."
      </li>
      <li>
        <b>"Once"</b>
        " paints priority for one pass, as a broken line. It comes off when a plow reaches the end of the street with no car stuck on it."
      </li>
      <li>
        <b>"Drag a cloud"</b>
        " to make it snow somewhere else. The wind soon brings it back. A tap goes through it to the street."
      </li>
      <li>
        <b>"Orange dots"</b>
        " mark the street that a plow has picked, for its depth and the trips it would free."
      </li>
      <li>
        <b>"A red pin"</b>
        " is a stuck car, which blocks its street until a plow's crew digs it out."
      </li>
      <li>
        <b>"A large red pin with a clock"</b>
        " is an overdue car, which has been stuck for an hour. Plows go for it before any street but those that you've painted."
      </li>
      <li><b>"A violet pin"</b>" is a driver who's snowed in, with no passable route."</li>
      <li>
        <b>"Slept at work"</b>
        " is anyone else who's been parked at work since before midnight. They don't count at nine, since they didn't drive in that day."
      </li>
      <li><b>"Blue trucks"</b>" haul the banks to the dump, since tall banks slow the traffic."</li>
    </ul>
    <p>"Scroll or pinch to zoom. The arrow keys move the map."</p>
    <shortcuts.Sheet commands={commands}/>
    <footer>
      <button class="primary" on.click={@shows_help = false}>"Back to the storm"</button>
    </footer>
  </dialog.Dialog>
}
