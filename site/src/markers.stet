// Where the callers' markers go, so that they can be seen. Places are in whole CSS pixels from the
// map's top left corner.
import math { tau }

// How far a marker reaches from its middle, without an arrow and with one. style.css draws them.
const radius = 13
const arrow_reach = 24

// The time is this far from the marker's middle.
const time_offset = radius + 2

pub data Point { x: Int, y: Int }
pub data Area { left: Int, top: Int, right: Int, bottom: Int }

fn Point.square(self, reach: Int) -> Area {
  Area { left: @x - reach, top: @y - reach, right: @x + reach, bottom: @y + reach }
}

fn Area.holds(self, other: Area) -> Bool {
  @left <= other.left and other.right <= @right and @top <= other.top and other.bottom <= @bottom
}

fn Area.overlaps(self, other: Area) -> Bool {
  @left < other.right and other.left < @right and @top < other.bottom and other.top < @bottom
}

pub data Caller { home: Point, time_width: Int, time_height: Int }

// Where the time can go beside its marker, best first.
type Side = right | below_left | left | below_right | above_left | above_right

// A marker has an arrow just when it isn't on its caller's home.
pub data Marker { caller: Caller, at: Point, side: Side = :right }

pub fn Marker.time(self) -> Area {
  (width, height) = (@caller.time_width, @caller.time_height)
  left = @at.x + match @side {
    :right => time_offset
    :left => -time_offset - width
    :below_right | :above_right => -radius
    :below_left | :above_left => radius - width
  }

  top = @at.y + match @side {
    :right | :left => -height / 2
    :below_left | :below_right => time_offset
    :above_left | :above_right => -time_offset - height
  }

  Area { left, top, right: left + width, bottom: top + height }
}

// The way that its arrow points, in turns clockwise from east.
pub fn Marker.bearing(self) -> F64? {
  if @at == @caller.home { return none }
  F64(@caller.home.y - @at.y).atan2(F64(@caller.home.x - @at.x)) / tau
}

// The room that it takes, with any arrow, and the room that its time takes.
fn Marker.parts(self) -> [Area; 2] {
  [@at.square(if @at == @caller.home { radius } else { arrow_reach }), @time()]
}

// The time has to be on a side that the arrow doesn't point to.
fn Marker.is_readable(self) -> Bool {
  match @side {
    :right => @caller.home.x <= @at.x
    :left => @caller.home.x >= @at.x
    :below_left | :below_right => @caller.home.y <= @at.y
    :above_left | :above_right => @caller.home.y >= @at.y
  }
}

fn Marker.fits(self, map: Area, covers: [Area]) -> Bool {
  @is_readable()
    and @parts().all(part => map.holds(part) and not covers.any(cover => cover.overlaps(part)))
}

fn Marker.distance_squared(self) -> Int {
  (@at.x - @caller.home.x).pow(2) + (@at.y - @caller.home.y).pow(2)
}

// A marker for each caller that there's room for. `covers` are the things that lie over the map.
// Those that fit on their homes go first, and otherwise the earlier caller has the better place.
pub fn arrange(callers: [Caller], map: Area, covers: [Area]) -> List<Marker?> {
  claim result.size == callers.size and every k, placed in result {
    if placed is some(marker) {
      marker.caller == callers[k] and is_in_sight(marker, map, covers)
    }
  }

  claim are_all_apart(result)

  var placed: List<Marker?> = List.filled(callers.size, none)
  for k, caller in callers {
    placed[k] = on_home(caller, callers[k + 1..], map, covers + room_of(placed))
  }

  for k, caller in callers {
    invariant are_all_apart(placed)

    if placed[k] is none { placed[k] = nearest(caller, map, covers + room_of(placed)) }
  }

  placed
}

fn room_of(placed: [Marker?]) -> List<Area> {
  claim every each in placed {
    if each is some(marker) {
      every part in marker.parts() { result.has(part) }
    }
  }

  placed.filter_map(marker => marker).flat_map(marker => marker.parts())
}

// Its time goes on the side that leaves the most homes free for the later callers.
fn on_home(caller: Caller, later: [Caller], map: Area, covers: [Area]) -> Marker? {
  claim if result is some(marker) { marker.caller == caller and is_in_sight(marker, map, covers) }

  Side.all
    .map(side => Marker { caller, at: caller.home, side })
    .filter(marker => marker.fits(map, covers))
    .min_by(marker => left_off(later, map, covers + marker.parts()))
}

// How many of these callers won't fit on their homes.
fn left_off(callers: [Caller], map: Area, covers: [Area]) -> Int {
  [caller, ..] = callers else return 0
  match on_home(caller, callers[1..], map, covers) {
    some(marker) => left_off(callers[1..], map, covers + marker.parts())
    none => 1 + left_off(callers[1..], map, covers)
  }
}

// The marker that fits nearest to the home, if there's room for one.
fn nearest(caller: Caller, map: Area, covers: [Area]) -> Marker? {
  claim if result is some(marker) { marker.caller == caller and is_in_sight(marker, map, covers) }

  var best: Marker? = none
  for side in Side.all {
    (columns, rows) = stops(caller, side, map, covers)
    for x in columns {
      for y in rows {
        marker = Marker { caller, at: Point { x, y }, side }
        if best is some(other) and other.distance_squared() <= marker.distance_squared() {
          continue
        }

        if marker.fits(map, covers) { best = marker }
      }
    }
  }

  best
}

// Across and down, the nearest marker is either level with the home or up against something.
fn stops(caller: Caller, side: Side, map: Area, covers: [Area]) -> (List<Int>, List<Int>) {
  var columns: List<Int> = [caller.home.x], rows: List<Int> = [caller.home.y]
  origin = Point { x: 0, y: 0 }
  for part in [origin.square(arrow_reach), Marker { caller, at: origin, side }.time()] {
    columns.extend([map.left - part.left, map.right - part.right])
    rows.extend([map.top - part.top, map.bottom - part.bottom])
    for cover in covers {
      columns.extend([cover.left - part.right, cover.right - part.left])
      rows.extend([cover.top - part.bottom, cover.bottom - part.top])
    }
  }

  (columns, rows)
}

spec fn is_in_sight(marker: Marker, map: Area, covers: [Area]) -> Bool {
  every part in marker.parts() {
    map.left <= part.left
      and part.right <= map.right
      and map.top <= part.top
      and part.bottom <= map.bottom
      and every cover in covers { are_apart(part, cover) }
  }
}

// No marker, arrow or time lies on another caller's.
spec fn are_all_apart(markers: [Marker?]) -> Bool {
  every k in 0..markers.size {
    every j in 0..markers.size {
      if j != k and markers[j] is some(one) and markers[k] is some(other) {
        every a in one.parts() {
          every b in other.parts() { are_apart(a, b) }
        }
      }
    }
  }
}

spec fn are_apart(a: Area, b: Area) -> Bool {
  a.right <= b.left or b.right <= a.left or a.bottom <= b.top or b.bottom <= a.top
}
