// Parking lots and driveways, which are stamped among the streets' marks. Their owners shovel them,
// so they're scenery, and their snow isn't in the ledger.
import shading { Quad, Rgba, Vec2, noise, rgba, smoothstep, vec2 }
import /site/src/town/places { Address, Workplace }
import /site/src/town/plan
import ./shapes

pub data Yard { middle: Vec2, half_size: Vec2, bareness: F32 }

pub fn all() -> List<Yard> {
  var yards = places.homes.map(home => driveway(home.address, 3.6, 0.16))
  for workplace in Workplace.all {
    half_size = places.stall_size.times(vec2(5, 2)) + vec2(2, 1)
    yards.push(Yard { middle: workplace.lot(), half_size, bareness: 0.3 })
    yards.push(driveway(workplace.stall(35), 7, 0.3))
  }

  yards.push(Yard { middle: places.garage + vec2(0, 30), half_size: vec2(33, 20), bareness: 0.3 })
  yards
}

fn driveway(address: Address, half_width: F32, bareness: F32) -> Yard {
  curb = plan.streets[address.street].point_at(address.along)
  middle = vec2(address.spot.x, (address.spot.y + curb.y) / 2)
  Yard { middle, half_size: vec2(half_width, (address.spot.y - curb.y).abs() / 2 - 7), bareness }
}

pub fn Yard.quad(self) -> Quad { Quad.rectangle(@middle, @half_size * 2 + vec2(6, 6), 0) }

pub fn Yard.marks_at(self, at: Vec2) -> Rgba {
  distance = shapes.box(at - @middle, @half_size, 2) + noise(at * 0.3) - 0.5
  slush = 0.75 + noise(at.times(vec2(0.3, 0.06))) * 0.5
  rgba(smoothstep(1.5, -0.5, distance), smoothstep(0.5, -2, distance) * @bareness * slush, 0, 0)
}
