fn blow(edit weather: Weather, edit lying: Snow, seconds: u8) {
  for _ in 0..Int(seconds) * 4 { weather.step(0.25, edit lying) }
}

test "snow piles up under a cloud, and only dusts the rest of the town" {
  var weather = Weather(), lying = Snow()
  (near, far) = (vec2(200, 230), vec2(1000, 700))
  for id in 0..cloud_count {
    weather.put(id, if id == 0 { near } else { vec2(1200, 0) })
  }

  blow(edit weather, edit lying, 10)
  expect 1550 <= lying.depth(plan.nearest_street(near)) <= 1880
  expect lying.depth(plan.nearest_street(far)) == 80
}

test "a cloud rests where it's put, and then the wind takes it back" {
  var weather = Weather(), lying = Snow()
  weather.put(0, vec2(100, 100))
  blow(edit weather, edit lying, 14)
  expect weather.clouds[0].at == vec2(100, 100)
  blow(edit weather, edit lying, 10)
  expect (weather.clouds[0].at - vec2(100, 100)).length() > 50
}

test "a cloud can't be dragged out of reach, and is picked up by its body" {
  var weather = Weather()
  weather.put(2, vec2(-5000, -5000))
  expect weather.clouds[2].at == vec2(-40, 20)
  expect weather.cloud_at(vec2(-40, -42))?.id == 2
  expect weather.cloud_at(vec2(-40, 20)) is none
}

test "the storm never stops on any patch, day after day" {
  var weather = Weather(), lying = Snow()
  for _ in 0..200 {
    before = copy lying.road
    blow(edit weather, edit lying, 5)
    expect every patch in 0..snow.patch_count { lying.road[patch] >= before[patch] + 40 }
  }
}
