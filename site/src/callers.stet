// The callers' markers. The style sheet decides how large their times are and what lies over the
// map, so both are measured.
import icons { Icon }
import page { Rect }
import ./markers { Area, Caller, Marker, Point }
import ./session
import ./summary { Listing }
import ./town/places

// What lies over the markers. Messages keep off the map, and the help and tooltips may cover
// anything.
const cover_selectors: [Str; _] = [".hint", ".toolbar", ".zoom > *"]

var map = Area { left: 0, top: 0, right: 0, bottom: 0 }
var covers: List<Area> = []

// The width and height of each time, by its words.
var time_sizes = Map<Text, (Int, Int)>()

live waiting = session.summary.calls.filter(row => row.call.is_unanswered())
live times = @waiting.map(row => row.time())
live callers = @waiting.map(row => caller_of(row))
live placed = markers.arrange(@callers, @map, @covers)

// A new time is drawn once before it's measured, but the browser never shows that.
fn caller_of(row: Listing) -> Caller {
  (x, y) = session.lens.on_canvas(places.homes[row.call.home].at)
  (time_width, time_height) = @time_sizes.get(row.time()) else (0, 0)
  Caller { home: Point { x: whole(x.round()), y: whole(y.round()) }, time_width, time_height }
}

fn whole(pixels: F64) -> Int { pixels.to_int() else panic("it isn't a length") }

task keep_measuring {
  run while not @times.is_empty()
  restart on @times

  loop {
    await next_draw()
    measure()
    _ = await Window.next_frame()
  }
}

fn measure() {
  frame = page.rect(".map") else return
  @map = Area { left: 0, top: 0, right: whole(frame.width), bottom: whole(frame.height) }
  @covers =
    cover_selectors.filter_map(selector => page.rect(selector)).map(box => around(box, frame))

  var sizes = Map<Text, (Int, Int)>()
  for row in @waiting {
    box = page.rect("#time-{row.call.minute}") else continue
    sizes[row.time()] = (whole(box.width.ceil()), whole(box.height.ceil()))
  }

  @time_sizes = sizes
}

// The whole pixels of the map that a box touches.
fn around(box: Rect, frame: Rect) -> Area {
  (x, y) = (box.x - frame.x, box.y - frame.y)
  Area {
    left: whole(x.floor()),
    top: whole(y.floor()),
    right: whole((x + box.width).ceil()),
    bottom: whole((y + box.height).ceil()),
  }
}

pub view Callers() {
  for k, row in @waiting key row.call.minute {
    // Only a tiny window has no room for it.
    marker = @placed[k] else Marker { caller: @callers[k], at: @callers[k].home }
    (at, time) = (marker.at, marker.time())
    <span class="caller is-{row.outlook().name}" style.left="{at.x}px" style.top="{at.y}px">
      if marker.bearing() is some(turns) { <span class="arrow" style.rotate="{turns}turn"></span> }
      <Icon name={icons.cross}/>
      <small id="time-{row.call.minute}" style.translate="{time.left - at.x}px {time.top - at.y}px">
        {row.time()}
      </small>
    </span>
  }
}
