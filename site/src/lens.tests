import ./town/places

fn opened(width: F64, height: F64) -> Lens {
  var lens = Lens {}
  lens.resize(width, height)
  lens
}

test "on a phone, any caller's marker is in view, and is on the home or points to it" {
  (width, height) = each((428.0, 360.0), (360.0, 484.0), (296.0, 320.0), (572.0, 390.0))
  var lens = opened(width, height)
  lens.zoom_by(each(1.0, 3.0))
  for home in places.homes {
    (marker, (x, y)) = (lens.marker_for(home.at, 56.0), lens.on_canvas(home.at))
    expect 13.0 <= marker.x <= width - 13.0 and 13.0 <= marker.y <= height - 77.0
    expect (marker.time_side == :right) == (marker.x + 69.0 <= width)
    turns = marker.bearing else {
      expect (marker.x, marker.y) == (x, y)
      continue
    }

    gap = vec2(F32(x - marker.x), F32(y - marker.y))
    expect (shading.direction(F32(turns * tau)) - gap.normalize_or_zero()).length() < 0.001
  }
}

test "on a wide map, a marker stays on its home, even out of view" {
  var lens = opened(1008.0, 800.0)
  lens.zoom_by(3.0)
  for home in places.homes {
    marker = lens.marker_for(home.at, 56.0)
    expect (marker.x, marker.y) == lens.on_canvas(home.at) and marker.bearing is none
  }
}
