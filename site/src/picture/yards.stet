// Parking lots, driveways and the dump, which are stamped among the streets' marks. Owners shovel
// their own yards, so that snow is scenery, and isn't in the ledger.
import shading { Quad, Rgba, Vec2, exp, fract, noise, rgba, sign, smoothstep, vec2 }
import /site/src/town/places { Address, Workplace }
import /site/src/town/plan
import /site/src/town/trucks
import ./shapes

pub data Yard { middle: Vec2, half_size: Vec2, bareness: F32, has_stalls: Bool = false }

pub fn all() -> List<Yard> {
  var yards = places.homes.map(home => driveway(home.address, 3.6, 0.16))
  for workplace in Workplace.all {
    half_size = places.stall_size.times(vec2(5, 2)) + vec2(2, 1)
    yards.push(Yard { middle: workplace.lot(), half_size, bareness: 0.36, has_stalls: true })
    yards.push(driveway(workplace.stall(35), 7, 0.3))
  }

  last_bay = places.ambulance_bay(places.ambulance_count - 1)
  yards.push(driveway(Address { ..last_bay, spot: last_bay.spot - vec2(0, 14) }, 7, 0.6))
  yards.push(Yard { middle: places.garage + vec2(0, 30), half_size: vec2(33, 20), bareness: 0.3 })
  yards.push(driveway(Address { ..trucks.gate, spot: places.dump + vec2(0, 20) }, 11, 0.3))
  yards
}

fn driveway(address: Address, half_width: F32, bareness: F32) -> Yard {
  street = plan.streets[address.street].point_at(address.along)
  reach = street.y - address.spot.y - sign(street.y - address.spot.y) * 8
  Yard {
    middle: address.spot + vec2(0, reach / 2),
    half_size: vec2(half_width, reach.abs() / 2),
    bareness,
  }
}

pub fn Yard.quad(self) -> Quad { Quad.rectangle(@middle, @half_size * 2 + vec2(6, 6), 0) }

pub fn Yard.marks_at(self, at: Vec2) -> Rgba {
  distance = shapes.box(at - @middle, @half_size, 2) + noise(at * 0.3) - 0.5
  var slush = 0.8 + noise(at * 0.09) * 0.4
  if @has_stalls {
    within = ((at - @middle).over(places.stall_size).map(fract) - vec2(0.5, 0.5)).abs()
    slush *= 1 - smoothstep(0.4, 0.48, within.x) * smoothstep(0.42, 0.36, within.y) * 0.7
  }

  rgba(smoothstep(1.5, -0.5, distance), smoothstep(0.5, -2, distance) * @bareness * slush, 0, 0)
}

// The heap at the dump grows with each load, but ever more slowly, so that it stays on its block.
pub fn heap_radius(dumped: Int) -> F32 { 46 * (1 - exp(F32(dumped) / -9_000_000)).sqrt() }

pub fn heap_at(at: Vec2, radius: F32) -> Rgba {
  lumps = noise(at * 0.11) * 7 + noise(at * 0.35) * 2.5
  height = max(radius - (at - places.dump).length() - lumps + 2, 0)
  shadow = smoothstep(radius + 3, radius - 6, (at - places.dump - vec2(0, 7)).length())
  rgba(0, 0, height * 0.26, shadow * smoothstep(4, 0, height))
}
