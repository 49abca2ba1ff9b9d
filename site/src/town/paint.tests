// What the paint does to a running town, and when it comes off or comes back.
import ./dispatch { Coat }
import ./helpers { end_of, street_east_of }
import ./road { Place }
import ./snow { Snow }
import ./staging { run_in }
import ./town { Town, longest_step, put_plow, strand_car }

test "a buried street in a far corner is cleared sooner for being painted" {
  corner = street_east_of(9, 7)
  var painted = Town(1), plain = Town(1)
  painted.paint(corner, :lasting)
  for _ in 0..600 {
    if painted.snow.depth(corner) < 900 { break }
    painted.run(0.1)
    plain.run(0.1)
  }

  expect painted.snow.depth(corner) < 900 <= plain.snow.depth(corner)
}

test "Once comes off as a plow arrives at the end, unless a car is stuck behind it" {
  (coat, has_stuck_car, left) = each(
    (Coat.lasting, false, Coat.lasting),
    (Coat.once, false, Coat.bare),
    (Coat.once, true, Coat.once),
  )

  // The plow hasn't claimed this street, and is only on its way.
  var town = Town(1)
  start = Place { street: 20, is_forward: each(true, false) }
  put_plow(edit town, 0, start.moved(70))
  if has_stuck_car { strand_car(edit town, 0, start.moved(30)) }
  town.paint(20, coat)
  while not town.plows[0].place.is_at_end() {
    expect town.board.coats[20] == coat
    town.run(longest_step)
  }

  expect town.board.coats[20] == left
}

test "Once stays on a street whose end a plow was already waiting at" {
  var town = Town(1)
  put_plow(edit town, 0, end_of(Place { street: 20, is_forward: true }))
  town.paint(20, :once)
  run_in(edit town, Snow(), 4.01)
  expect town.plows[0].place.street == 20 and town.board.coats[20] == :once
}

type Street = Int where 0 <= it < 4
type Edit = paint(Street) | once(Street) | rub_out(Street) | erase_all | undo | wait

test "an undo brings back what was erased, until the paint next changes" (edits: List<Edit>) {
  var town = Town(1), model = List.filled(4, Coat.bare), offer: List<Coat>? = none
  for change in edits {
    before = copy model
    match change {
      :paint(street) => {
        town.paint(street, :lasting)
        model[street] = :lasting
      }
      :once(street) => {
        town.paint(street, :once)
        if model[street] == :bare { model[street] = :once }
      }
      :rub_out(street) => {
        town.paint(street, :bare)
        model[street] = :bare
      }
      :erase_all => {
        town.erase_all()
        model.fill(:bare)
      }
      :undo => {
        town.undo()
        if offer is some(erased) { model = copy erased }
      }
      :wait => for _ in 0..3 {
        crews = copy town.plows
        town.run(0.1)
        for plow in town.plows {
          street = plow.place.street
          if street >= 4 or crews[plow.id].place.is_at_end() or not plow.place.is_at_end() {
            continue
          }

          is_blocked = town.traffic.drivers.any(each => each.car.is_stuck_on(street))
          if model[street] == :once and not is_blocked { model[street] = :bare }
        }
      }
    }

    if model != before {
      offer = if change == :erase_all { some(before) } else { none }
    }

    expect town.board.coats[..4] == model and town.board.coats[4..].all(coat => coat == :bare)
    expect (town.board.erased is none) == (offer is none)
  }
}
