import ./helpers { bridges, north_bridge }

fn even_costs() -> Costs { List.filled(plan.street_count, some(10)) }

const west = plan.junction(5, 1)
const east = plan.junction(8, 1)

test "every street can be reached when they're all open" {
  routes = toward(west, even_costs())
  expect plan.streets.all(street => routes.reaches(street.from) and routes.reaches(street.to))
  expect routes.cost_from(east) == 30 and routes.path(east).size == 3
  expect routes.path(west).is_empty()
}

test "a closed bridge means a detour by the next one" {
  var costs = even_costs()
  costs[north_bridge] = none
  expect toward(west, costs).cost_from(east) == 90
}

test "with every bridge closed, the far side is cut off" {
  var costs = even_costs()
  for bridge in bridges { costs[bridge] = none }
  routes = toward(west, costs)
  expect not routes.reaches(east) and routes.next_street(east) is none
}

test "a path is open, ends at the goal and costs what the search says" (seed: u32) {
  costs: Costs = List.filled_by(plan.street_count, id => Cost.of((Int(seed) + id * id * 7) % 9 - 1))
  routes = toward(west, costs)
  for start in 0..plan.junction_count {
    if not routes.reaches(start) { continue }
    var junction: JunctionId = start, total = 0
    for street in routes.path(start) {
      expect plan.streets[street].touches(junction)
      total += costs[street] else panic("the street is closed")
      junction = plan.streets[street].other_end(junction)
    }

    expect junction == west and routes.cost_from(start) == total
  }
}
