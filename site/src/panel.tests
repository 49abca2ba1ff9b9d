import test_tabs { css, open_tab }
import ./session

with test_tabs

test "the desk shows the opening town's clock, tally and snow" {
  (tab, town) = (open_tab("/"), session.opening_town())
  expect tab.texts(css(".clock > *")) == ["5:33 am", "Day 1 · work starts at nine"]

  drivers = town.traffic.drivers
  at_work = drivers.count(each => each.state == :parked(:work))
  expect at_work > 0 and tab.texts(css(".headline")) == ["{at_work} of 200 at work"]
  expect tab.texts(css("#tally dt"))
    == ["Slept at work", "On the road", "Stuck", "Snowed in", "At home"]
  expect tab.texts(css("#tally dd"))
    == [
      0,
      drivers.count(each => each.state is :driving(_) and not each.is_cut_off),
      drivers.count(each => each.state is :stuck(_)),
      drivers.count(each => each.is_cut_off),
      drivers.count(each => each.state == :parked(:home) and not each.is_cut_off),
    ].map(count => "{count}")

  lying = town.snow
  expect tab.texts(css("#ledger dt")) == ["On the roads", "In the banks", "Hauled away", "Fallen"]
  expect tab.texts(css("#ledger dd"))
    == [lying.road.sum(), lying.bank.sum(), lying.hauled, lying.fallen].map(n => n.with_commas())
  expect tab.is_visible("The first count is at 9:00 am.")
}
