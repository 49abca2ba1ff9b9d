// The example in README.md, played as it's written there.
import test_tabs { becomes_true, css, wait }
import ./looking { open_page }
import ./session
import ./town/places
import ./town/plan

with test_tabs

test "moving a cloud and painting the route gets the 5:40 call answered in time" {
  set_time_limit(480s)
  tab = open_page(:playing)
  wait(4500ms)
  tab.press("k")
  wait(300ms)
  expect tab.texts(css("#deadline")) == ["5:40 am call: 75 min left"]

  // This town is the same as the page's, and says where the cloud and the route are.
  var town = session.opening_town()
  for _ in 0..44 { town.run(0.1) }
  home = places.homes[town.log.calls[0].home].at
  cloud = town.weather.clouds.first_where(cloud => cloud.snowfall_at(home) > 0)
    else panic("no cloud is over the caller")
  looking.drag(tab, cloud.middle(), plan.size)

  route = town.traffic.routes()
  expect route.any(leg => leg.is_closed)
  looking.point_to(tab, route[0].from.point())
  tab.pointer_down()
  for leg in route { looking.point_to(tab, leg.from.moved(leg.paces).point()) }
  tab.pointer_up()

  tab.press("k")
  expect becomes_true(36s, () => tab.texts(css("#calls li b"))[0] == "In time")
  expect tab.is_enabled("Erase all")
  tab.press("c")
  wait(300ms)
  expect tab.is_disabled("Erase all")
}
