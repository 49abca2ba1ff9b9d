import ./town/dispatch { Call }
import ./town/plan
import ./town/plows { Dig }
import ./town/road { Place }
import ./town/snow { Snow }

test "a plow's chip says what it's doing" {
  var board = Board(), calls = List.filled(plan.street_count, Call {})
  driving = Plow { id: 0, place: Place { street: 20, is_forward: true } }
  waiting = Plow { ..driving, place: driving.place.moved(999) }
  expect [driving, waiting].map(plow => duty_of(plow, board)) == [:ordinary, :waiting]

  calls[20].is_blocked = true
  _ = board.assign(0, plan.streets[20].from, Snow(), calls)
  expect duty_of(driving, board) == :ordinary
  board.paint(20, true)
  expect duty_of(driving, board) == :priority
  expect duty_of(Plow { ..driving, dig: Dig { car: 7 } }, board) == :digging
}
