fn even_costs() -> Costs { List.filled(plan.street_count, some(10)) }

fn is_bridge(street: plan.Street) -> Bool {
  street.from % plan.columns == 6 and street.to % plan.columns == 7
}

const west = plan.junction(5, 1)
const east = plan.junction(8, 1)

test "every street can be reached when they're all open" {
  routes = toward(west, even_costs())
  expect plan.streets.all(street => routes.reaches(street.from) and routes.reaches(street.to))
  expect routes.cost_from(east) == 30 and routes.path(east).size == 3
  expect routes.path(west).is_empty()
}

test "a closed bridge means a detour by the next one" {
  var costs = even_costs()
  costs[plan.streets.find_where(is_bridge) else panic("no bridge")] = none
  expect toward(west, costs).cost_from(east) == 90
}

test "with every bridge closed, the far side is cut off" {
  routes = toward(west, plan.streets.map(street => if is_bridge(street) { none } else { some(10) }))
  expect not routes.reaches(east) and routes.next_street(east) is none
}

test "a path is open, ends at the goal and costs what the search says" (seed: u32) {
  costs: Costs = List.filled_by(plan.street_count, id => Cost.of((Int(seed) + id * id * 7) % 9 - 1))
  routes = toward(west, costs)
  for start in 0..plan.junction_count {
    if not routes.reaches(start) { continue }
    var junction: JunctionId = start, total = 0
    for street in routes.path(start) {
      expect plan.streets[street].touches(junction)
      total += costs[street] else panic("the street is closed")
      junction = plan.streets[street].other_end(junction)
    }

    expect junction == west and routes.cost_from(start) == total
  }
}
