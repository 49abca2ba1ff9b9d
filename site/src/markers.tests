import random
import shading { direction, vec2 }
import ./lens { Lens }
import ./town/places

const small_map = Area { left: 0, top: 0, right: 150, bottom: 110 }

type Place = Int where -30 <= it <= 180
type Length = Int where 1 <= it <= 100
data Cover { left: Place, top: Place, width: Length, height: Length }
type Covers = List<Cover> where it.size <= 3

fn Cover.area(self) -> Area {
  Area { left: @left, top: @top, right: @left + @width, bottom: @top + @height }
}

fn caller_at(x: Int, y: Int) -> Caller {
  Caller { home: Point { x, y }, time_width: 51, time_height: 15 }
}

// Tries every pixel of the map.
fn least_distance(caller: Caller, covers: [Area]) -> Int? {
  var least: Int? = none
  for x in 0..small_map.right {
    for y in 0..small_map.bottom {
      distance = (x - caller.home.x).pow(2) + (y - caller.home.y).pow(2)
      if least is some(known) and known <= distance { continue }
      if Side.all.any(side => Marker { caller, at: Point { x, y }, side }.fits(small_map, covers)) {
        least = distance
      }
    }
  }

  least
}

test "a marker is as near to its home as any that fits" (x: Place, y: Place, drawn: Covers) {
  (caller, covers) = (caller_at(x, y), drawn.map(cover => cover.area()))
  expect nearest(caller, small_map, covers).map(marker => marker.distance_squared())
    == least_distance(caller, covers)
}

test "a marker stays on its home by an edge, and its time goes where there's room" {
  (x, y, time): (Int, Int, Area) = each(
    (13, 13, Area { left: 28, top: 6, right: 79, bottom: 21 }),
    (137, 13, Area { left: 99, top: 28, right: 150, bottom: 43 }),
    (137, 97, Area { left: 71, top: 90, right: 122, bottom: 105 }),
  )

  marker = nearest(caller_at(x, y), small_map, []) else panic("there's room")
  expect marker.at == Point { x, y } and marker.bearing() is none and marker.time() == time
}

test "a marker that's off its home points to it" (x: Place, y: Place) {
  marker = nearest(caller_at(x, y), small_map, []) else panic("there's room")
  expect (marker.bearing() is none) == (13 <= x <= 137 and 13 <= y <= 97)
  turns = marker.bearing() else return
  gap = vec2(F32(x - marker.at.x), F32(y - marker.at.y))
  expect (direction(F32(turns * tau)) - gap.normalize_or_zero()).length() < 0.001
}

test "on a map of any size, each home in town gets a marker above the toolbar" {
  (width, height) = each((428, 360), (360, 484), (296, 320), (572, 390), (1008, 800))
  var lens = Lens {}
  lens.resize(F64(width), F64(height))
  lens.zoom_by(each(1.0, 3.0))
  map = Area { left: 0, top: 0, right: width, bottom: height }
  for home in places.homes {
    (x, y) = lens.on_canvas(home.at)
    caller = caller_at(x.to_int_clamped(), y.to_int_clamped())
    marker = nearest(caller, map, [Area { ..map, top: height - 64 }]) else panic("there's room")
    expect 13 <= marker.at.x <= width - 13 and 13 <= marker.at.y <= height - 77
    if marker.at == caller.home {
      expect (marker.side == :right) == (marker.at.x + 66 <= width)
    }
  }
}

test "a time changes sides so that a neighbor can stay on their home too" {
  callers = [caller_at(75, 50), caller_at(115, 50)]
  placed = arrange(callers, small_map, []).filter_map(marker => marker)
  expect placed.map(marker => marker.at) == callers.map(caller => caller.home)
}

test "an earlier caller who's out of view leaves a later one's home free" {
  callers = [caller_at(-30, 50), caller_at(24, 50)]
  placed = arrange(callers, small_map, []).filter_map(marker => marker)
  expect placed.size == 2 and placed[0].bearing() is not none and placed[1].at == callers[1].home
}

test "no marker could be nearer its home, with the others where they are" (
  homes: [(Place, Place); 3],
  drawn: Covers,
) {
  covers = drawn.map(cover => cover.area())
  placed = arrange(homes.map(home => caller_at(home.0, home.1)), small_map, covers)
  for k, home in homes {
    others = room_of(placed[..k] + placed[k + 1..])
    expect placed[k].map(marker => marker.distance_squared())
      == least_distance(caller_at(home.0, home.1), covers + others)
  }
}

// These are the smallest maps of the rule's windows, with more cut off for the hint and the buttons
// than they take, and the times of a call from the hundredth day.
test "three callers with long times all get markers on the smallest maps" (seed: u32) {
  var luck = random.new(seed)
  (width, height, hint) = each((368, 360, 80), (360, 424, 80), (640, 235, 60))
  map = Area { left: 0, top: 0, right: width, bottom: height }
  covers = [
    Area { ..map, bottom: hint },
    Area { ..map, top: height - 66 },
    Area { ..map, left: width - 115, top: height - 105 },
  ]

  reach = 1 + luck.below(400)
  callers = List.filled_by(3, _ => Caller {
    home: Point {
      x: width / 2 + luck.between(-reach, reach),
      y: height / 2 + luck.between(-reach, reach),
    },
    time_width: 110,
    time_height: 15,
  })

  expect arrange(callers, map, covers).all(marker => marker is not none)
}
