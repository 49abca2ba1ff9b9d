// The trucks that blow the banks into their beds, and haul them to the dump.
import shading { vec2 }
import ./car { is_at_blade }
import ./day { Tick }
import ./driver { Driver }
import ./drives
import ./places
import ./plan { JunctionId, StreetId }
import ./road { Place }
import ./routes
import ./snow { Amount, Snow }
import ./traffic { Traffic }

const truck_count = 5
pub const capacity = 900_000
const top_speed: F32 = 32
const following_gap: F32 = 26
const seconds_to_tip: F32 = 2.5
const patience: F32 = 2

pub const gate = places.address_of(places.dump, places.dump + vec2(0, plan.block_size.y / 2))

type Load = Int where 0 <= it <= capacity

// `stopped` is how many seconds it has stood still.
pub data Truck { place: Place, load: Load = 0, stopped: F32 = 0 }

pub fn fleet() -> List<Truck> {
  List.filled_by(truck_count, k => Truck {
    place: Place { street: k * plan.street_count / truck_count + 15, is_forward: true },
  })
}

pub fn Truck.is_full(self) -> Bool { @load == capacity }

// Returns how much it tipped at the dump. `others` are where the trucks are at this moment, which
// `cars` only knows as of the step's start. So of two that are level, one goes first.
pub fn Truck.step(
  edit self,
  seconds: Tick,
  others: [Place],
  edit lying: Snow,
  cars: Traffic,
) -> Amount {
  // What's hauled away stays in the truck until it's tipped.
  claim @load + result - old @load == lying.hauled - old lying.hauled
  claim lying.fallen == old lying.fallen and lying.road == old lying.road
  claim keeps_clear(old @place, @place, cars.drivers)

  // It only loads from the bank beside it, and only tips at the dump's gate.
  claim every patch in 0..snow.patch_count {
    patch == (old @place).patch() or lying.bank[patch] == (old lying.bank)[patch]
  }

  claim result == 0 or (@place.street == gate.street and @place.distance_to(gate.along).abs() < 5)

  @stopped += seconds
  if @is_at_gate() {
    return if @stopped < seconds_to_tip { 0 } else { replace(edit @load, 0) }
  }

  if @place.is_at_end() {
    junction = @place.junction_ahead()
    if @next_street(junction, lying, cars) is some(street) {
      @place = Place.entering(street, junction)
    }
  } else if @has_room(others, cars) {
    @drive(seconds, edit lying)
  } else if @stopped > patience {
    (@place, @stopped) = (@place.turned(), 0)
  }

  0
}

pub fn Truck.is_at_gate(self) -> Bool {
  @is_full() and @place.street == gate.street and @place.distance_to(gate.along).abs() < 5
}

fn Truck.has_room(self, others: [Place], cars: Traffic) -> Bool {
  cars.stuck_ahead_of(@place) is none
    and min(cars.gap_ahead_of(@place), @place.gap_to(others)) > following_gap
}

fn Truck.drive(edit self, seconds: Tick, edit lying: Snow) {
  picked_up = lying.haul(@place.patch(), capacity - @load)
  @load += picked_up
  (@place, @stopped) = (@place.moved(top_speed * seconds), 0)
}

// A full truck heads for the dump, and any other for the tallest banks that aren't too far away.
fn Truck.next_street(self, junction: JunctionId, lying: Snow, cars: Traffic) -> StreetId? {
  claim if result is some(next) { plan.streets[next].touches(junction) }

  costs = drives.open_lengths(cars.conditions(), drives.in_whole_paces)
  nearby = routes.toward(junction, costs)
  var best: StreetId? = none, best_worth = -1
  for street in 0..plan.street_count {
    invariant if best is some(id) { nearby.cost_to_street(id) is not none }

    if costs[street] is none or (@is_full() and street != gate.street) { continue }
    distance = nearby.cost_to_street(street) else continue
    worth = lying.banked(street) * 100 / (max(distance, 0) + 300)
    if worth > best_worth { (best, best_worth) = (street, worth) }
  }

  nearby.first_street_to(try best)
}

// A truck needs the whole street, so it gets no nearer to a car that's stuck in either lane.
pub spec fn keeps_clear(from: Place, to: Place, cars: [Driver]) -> Bool {
  road.is_short_move(from, to)
    and (from.is_at_end()
      or road.is_held_up(from, to)
      or not cars.any(each => is_at_blade(each.car, from)))
}
