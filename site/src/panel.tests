import test_tabs { BrowserTab, css, open_tab, wait }
import ./looking { open_page }
import ./session
import ./town/helpers { commuters_of }
import ./town/places
import ./town/plan
import ./town/tally { Status }

with test_tabs

test "the desk shows the opening town's clock, tally and snow" {
  (tab, town) = (open_tab("/"), session.opening_town())
  expect tab.texts(css(".clock > *")) == ["5:33 am", "Day 1 · work starts at nine"]

  drivers = commuters_of(town.traffic.drivers)
  at_work = drivers.count(each => each.is_parked_at(:work))
  expect at_work > 0 and tab.texts(css(".headline")) == ["{at_work} of 200 at work"]
  expect tab.texts(css("#tally dt"))
    == ["Slept at work", "On the road", "Stuck", "Snowed in", "At home"]
  expect tab.texts(css("#tally dd"))
    == [
      0,
      drivers.count(each => each.car.state is :driving(_) and not each.is_snowed_in()),
      drivers.count(each => each.car.state is :stuck(_)),
      drivers.count(each => each.is_snowed_in()),
      drivers.count(each => each.is_parked_at(:home) and not each.is_snowed_in()),
    ].map(count => "{count}")

  lying = town.snow
  expect tab.texts(css("#ledger dt")) == ["On the roads", "In the banks", "Hauled away", "Fallen"]
  expect tab.texts(css("#ledger dd"))
    == [lying.road.sum(), lying.bank.sum(), lying.hauled, lying.fallen].map(n => n.with_commas())
  expect tab.is_visible("The first count is at 9:00 am.")
}

// The parts of the bars in a section have these colors and shares.
fn expect_bars(tab: BrowserTab, section: Str, parts: [(Text, Int)]) {
  expect tab.count(css("{section} .bar span")) == parts.size
  for (name, share) in parts {
    style = tab.attribute(css("{section} .bar .is-{name}"), "style") else panic("it has no style")
    shown =
      style.replace("flex-grow: ", "").replace(";", "").to_float() else panic("it isn't a number")

    // The browser gives it back to six digits.
    expect (shown - F64(share)).abs() <= F64(share) * 5e-6
  }
}

fn expect_mornings(tab: BrowserTab, counts: [Size]) {
  days = List.filled_by(counts.size, k => k + 1).filter(day => day > counts.size - 5)
  expect tab.texts(css("#mornings li > span")) == days.map(day => "Day {day}")
  expect tab.texts(css("#mornings li > b")) == days.map(day => "{counts[day - 1]}")
  for row, day in days {
    count = Int(counts[day - 1])
    expect_bars(tab, "#mornings li:nth-child({row + 1})", [
      ("at_work", count),
      ("at_home", 200 - count),
    ])
  }
}

test "each figure, bar, chip and label shows its own part of the summary" {
  set_time_limit(480s)
  (tab, desk) = (open_page(:paused), Summary(session.opening_town()))
  expect tab.texts(css(".clock > *")) == [desk.clock, desk.caption]
  expect tab.texts(css(".headline")) == ["{desk.at_work()} of 200 at work"]
  expect tab.texts(css("#tally dt, #tally dd"))
    == desk.by_status[1..].flat_map(row => ["{row.0.label}", "{row.1}"])
  expect_bars(tab, "#tally", desk.by_status.map(row => ("{row.0.name}", Int(row.1))))
  expect tab.texts(css(".label"))[..5] == desk.by_workplace.map(row => "{row.0.title} {row.1}/40")
  expect tab.texts(css("#ledger dd"))[..3] == desk.snow.map(row => row.1.with_commas())
  expect_bars(tab, "#ledger", desk.snow.map(row => ("{row.0.name}", row.1)))
  for k, duty in desk.duties {
    expect tab.attribute(css(".chips span:nth-child({k + 1})"), "class") == "is-{duty.name}"
  }
}

fn numbers(tab: BrowserTab, selector: Str) -> List<Int> {
  tab.texts(css(selector)).map(text => text.cut('/').0.to_int() else panic("it isn't a number"))
}

test "for six mornings, the desk lists each count that was announced, and its tally adds up" {
  set_time_limit(900s)
  tab = open_page(:paused)
  tab.set_frame_rate(4)
  tab.click("Fast forward")
  tab.click("Play")

  var counts = List<Size>(), in_time = List<Int>(), sleepers = 0
  for _ in 0..6 {
    wait(20s)
    verdict = css(".toast", showing: "Nine o'clock")
    while tab.count(verdict) == 0 { wait(2s) }
    figures = tab.texts(verdict)[0].split(' ').list().filter_map(word => word.to_int())
    counts.push(figures[0])
    expect_mornings(tab, counts)

    // The message and the rows agree with the calls that the desk lists.
    in_time.push(
      tab.texts(css("#calls .is-in_time > span")).count(time => not time.starts_with("Day"))
    )
    expect figures[figures.size - 2..] == [in_time[in_time.size - 1], 3]
    expect tab.texts(css("#mornings small"))
      == in_time[max(in_time.size - 5, 0)..].map(count => "{count} of 3 calls in time")

    tally = numbers(tab, ".headline strong, #tally dd")
    expect tally.sum() == 200 and numbers(tab, ".label b").sum() == tally[0]
    expect_bars(tab, "#tally", Status.all.map(status => ("{status.name}", tally[Int(status)])))
    sleepers += tally[Int(Status.slept_at_work)]
  }

  // If the counts were all alike, a list that repeated one would pass.
  expect Set.of(counts).size >= 4 and Set.of(in_time).size >= 2 and sleepers > 0
}

test "at 5:40 a call is announced, marked and listed, and any phone shows its deadline" {
  set_time_limit(480s)
  tab = open_page(:paused)
  expect tab.is_visible("No call is waiting.") and tab.is_visible("The first call is at 5:40 am.")
  expect tab.count(css(".caller, .toast, #calls li")) == 0
  looking.play_to_first_call(tab)
  expect tab.texts(css("time")) == ["5:40 am"]
  expect tab.has_text(
    css(".toast"),
    "Ambulance call at 5:40 am. It has to be answered before 6:55 am.",
  )
  expect tab.texts(css("#calls li > *")) == ["5:40 am", "75 min left", "Ambulance driving"]
  expect numbers(tab, ".headline strong, #tally dd").sum() == 200

  var town = session.opening_town()
  town.run(5)
  (x, y) = looking.on_canvas(tab, places.homes[town.log.calls[0].home].at)
  (marker, map) = (tab.bounding_box(css(".caller")), tab.bounding_box(looking.canvas()))
  expect (marker.x + marker.width / 2.0 - map.x - x).abs() < 1.0
  expect (marker.y + marker.height / 2.0 - map.y - y).abs() < 1.0

  for (width, height) in [(390, 800), (320, 568), (844, 390), (568, 320)] {
    tab.resize(width, height)
    (line, desk) = (tab.bounding_box(css("#deadline")), tab.bounding_box(css("aside")))
    expect tab.texts(css("#deadline")) == ["5:40 am call: 75 min left"]
    expect desk.y <= line.y and line.y + line.height <= F64(height)
    expect not tab.overflows_horizontally(css("aside"))
  }
}

test "the desk shows plows turning to the streets that are painted" {
  set_time_limit(480s)
  tab = open_page(:drawn)
  expect tab.count(css(".chips span")) == 12 and tab.count(css(".chips .is-priority")) == 0
  looking.drag(tab, plan.bend(1, 0), plan.bend(10, 0))
  tab.click("Play")
  wait(6s)
  (on_priority, digging) =
    (tab.count(css(".chips .is-priority")), tab.count(css(".chips .is-digging")))
  expect on_priority >= 2
  expect tab.texts(css("#fleet p"))
    == ["{on_priority} on priority streets, {digging} digging, 1 car overdue"]
}

test "the line about the plows adds the overdue cars, only while there are any" {
  set_time_limit(480s)
  tab = open_page(:paused)
  var town = session.opening_town()
  for (seconds, overdue, ending) in [
    (0, 0, ""), (10, 1, ", 1 car overdue"), (23, 3, ", 3 cars overdue"), (20, 0, ""),
  ] {
    tab.click("Play")
    wait(1s * seconds)
    tab.click("Pause")
    wait(300ms)
    for _ in 0..seconds * 10 { town.run(0.1) }
    expect Summary(town).overdue == overdue
    digging = town.plows.count(plow => plow.dig is not none)
    expect tab.texts(css("#fleet p")) == ["0 on priority streets, {digging} digging{ending}"]
  }
}
