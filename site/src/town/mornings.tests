// How the town does over whole mornings, left alone or with a little help.
import shading { vec2 }
import ./helpers { second_ambulance }
import ./staging { at_work }
import ./town { Morning, Town, longest_step }
import ./weather

test "left alone for three days, the town neither seizes up nor beats the storm" {
  set_time_limit(120s)
  var town = Town(3)
  town.run(900)
  expect town.mornings.size == 3 and at_work(town).all(arrived => 120 < arrived < 200)
  expect town.snow.bank.sum() < town.snow.hauled
}

test "left alone for twenty nights, the town averages at least 160 at work" {
  set_time_limit(480s)
  var town = Town(1)
  while town.mornings.size < 20 { town.run(10) }
  expect at_work(town).sum() >= 160 * 20
}

test "dragging the clouds out of town gets more people to work" {
  set_time_limit(120s)
  var left_alone = Town(1), tended = Town(1)
  left_alone.run(181)
  for _ in 0..19 {
    for id in 0..weather.cloud_count { tended.put_cloud(id, vec2(-40, 0)) }
    tended.run(10)
  }

  expect at_work(tended) == [200] and at_work(left_alone)[0] < 195
}

test "left alone for two days, no car is freed before a crew has spent its time on that car" {
  set_time_limit(120s)
  var town = Town(each(5, 13)), steps_at_blade = List.filled(second_ambulance + 1, 0), freed = 0
  for _ in 0..5000 {
    before = copy town
    town.run(longest_step)
    for number, each in before.traffic.drivers {
      if before.plows.any(plow => each.car.blocks(plow.place)) { steps_at_blade[number] += 1 }
      if each.car.state is :stuck(_) and town.traffic.drivers[number].car.state is not :stuck(_) {
        expect steps_at_blade[number] >= 35
        (steps_at_blade[number], freed) = (0, freed + 1)
      }
    }
  }

  expect freed > 20
}

// The totals of forty mornings. An attentive supervisor paints the routes' closed streets with
// Once.
fn forty_mornings(is_attentive: Bool) -> Morning {
  var town = Town(1)
  while town.mornings.size < 40 {
    town.run(5)
    for leg in town.traffic.routes() {
      if is_attentive and leg.is_closed { town.paint(leg.from.street, :once) }
    }
  }

  Morning { at_work: at_work(town).sum(), in_time: town.mornings.sum(morning => morning.in_time) }
}

test "over forty mornings, Once on the routes' closed streets gets ten more calls in time" {
  set_time_limit(900s)
  (alone, tended) = (forty_mornings(false), forty_mornings(true))
  expect tended.in_time >= alone.in_time + 10
  expect tended.at_work > alone.at_work - 10 * 40 and alone.at_work >= 160 * 40
}

// For how many seconds each car was stuck, with those that still are at the end.
fn waits_over(edit town: Town, mornings: Size) -> List<F32> {
  var waits = List<F32>(), steps = List.filled(town.traffic.drivers.size, 0)
  while town.mornings.size < mornings {
    town.run(longest_step)
    for number, each in town.traffic.drivers {
      if each.car.state is :stuck(_) {
        steps[number] += 1
      } else if steps[number] > 0 {
        waits.push(F32(replace(edit steps[number], 0)) * longest_step)
      }
    }
  }

  waits + steps.filter(count => count > 0).map(count => F32(count) * longest_step)
}

test "left alone for forty mornings, under one stuck car in a hundred waits over 72 seconds" {
  set_time_limit(600s)
  var town = Town(1)
  waits = waits_over(edit town, 40)
  expect waits.count(seconds => seconds > 72) * 100 < waits.size
  expect at_work(town).sum() >= 160 * 40
}
