import test_tabs { open_tab }
import ./looking { brightness, color_of, open_town }
import ./town/plan
import ./town/snow

with test_tabs

test "a browser without a GPU is told what's missing" {
  expect open_tab("/").is_visible("This page needs WebGPU.")
}

test "cleared streets are dark, buried ones are pale, and the river is blue" {
  set_time_limit(120s)
  (tab, town) = (open_town(), session.opening_town())
  var cleared = List<Int>(), buried = List<Int>()
  for id, street in plan.streets {
    mid_patch = street.length * 8.5 / snow.patches_per_street
    beside_line = street.point_at(mid_patch) + street.direction().perpendicular() * 4
    depth = town.snow.road[snow.patch_at(id, mid_patch)]
    if depth < 150 { cleared.push(brightness(color_of(tab, beside_line))) }
    if depth > 1500 { buried.push(brightness(color_of(tab, beside_line))) }
  }

  expect cleared.size > 10 and cleared.all(level => level < 80)
  expect buried.size > 10 and buried.all(level => level > 100)
  water = color_of(tab, plan.bend(6.5, 2.5))
  expect water.r < 60 and water.b > 80
}
