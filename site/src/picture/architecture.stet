// Which buildings stand where.
import shading { Rgb, Vec2, random, srgb, vec2 }
import /site/src/town/driver { Driver }
import /site/src/town/places { Home, Workplace }
import ./buildings { Building }

const paints: [Rgb; _] = [
  srgb(0xc8453a), srgb(0xe0a63c), srgb(0x3f8a8c), srgb(0x4a6fb0),
  srgb(0xd9784a), srgb(0x6d9455), srgb(0xb45f7d), srgb(0xe3cfa4),
]

const bricks: [Rgb; _] = [srgb(0xa84e3a), srgb(0x8a4a42), srgb(0xc48a58), srgb(0x7c6f80)]

// Each driver has the house of the same number. They're all sorted from north to south.
pub fn skyline(drivers: [Driver], hour: F64) -> List<Building> {
  var all = landmarks
  for number, home in places.homes {
    all.push(house(number, home, lights_on(drivers[number], hour)))
  }

  all.sorted_by(building => building.base.y.to_int_clamped())
}

// A house lights up when its driver gets up, and stays lit for as long as they're kept waiting.
fn lights_on(each: Driver, hour: F64) -> F32 {
  is_awake =
    each.role is :commuter(commuter) and commuter.leaves - 0.9 < hour < commuter.returns + 6.0
  if is_awake and each.is_parked_at(:home) { 1 } else { 0.22 }
}

fn house(number: Int, home: Home, lit: F32) -> Building {
  (look, size) = (random(number), random(number + 500))
  shade = (random(number + 900) * 64).to_int_clamped(0, 63)
  if home.is_row_house {
    color = bricks[shade % bricks.size]
    return Building {
      base: home.at + vec2(0, 17),
      width: 25,
      wall: 16 + size * 8,
      depth: 13,
      roof: :flat,
      color,
      feature: :chimney,
      lit: max(lit, 0.4),
    }
  }

  Building {
    base: home.at + vec2(0, 11 + size * 4),
    width: 21 + size * 3,
    wall: if look < 0.5 { 9 } else { 11 },
    depth: if look < 0.5 { 13 } else { 15 },
    roof: if look < 0.5 { :gable } else { :ridge },
    color: paints[shade % paints.size],
    feature: :chimney,
    lit,
  }
}

pub const smokestack = Building {
  base: Workplace.mill.site() + vec2(42, 30),
  width: 7,
  wall: 58,
  depth: 4,
  roof: :flat,
  color: srgb(0x9c4030),
  feature: :stripes,
}

const landmarks: List<Building> =
  [smokestack] + hospital() + school() + town_hall() + mill() + bakery() + garage()

fn wing(base: Vec2, width: F32, wall: F32, depth: F32, color: Rgb) -> Building {
  Building { base, width, wall, depth, roof: :flat, color }
}

fn hospital() -> List<Building> {
  (at, color) = (Workplace.hospital.site() + vec2(6, 0), srgb(0x5f9ea6))
  [
    wing(at + vec2(0, 24), 84, 23, 28, color),
    Building { ..wing(at + vec2(0, 34), 38, 38, 28, color), feature: :red_cross },
  ]
}

fn school() -> List<Building> {
  (at, color) = (Workplace.school.site() + vec2(6, 0), srgb(0xc05538))
  [
    Building { ..wing(at + vec2(0, 20), 84, 16, 28, color), roof: :ridge },
    Building { ..wing(at + vec2(-30, 32), 24, 16, 34, color), roof: :gable },
    Building { ..wing(at + vec2(30, 32), 24, 16, 34, color), roof: :gable },
  ]
}

fn town_hall() -> List<Building> {
  (at, color) = (Workplace.town_hall.site() + vec2(6, 0), srgb(0xd8b67c))
  [
    Building { ..wing(at + vec2(0, 28), 80, 23, 24, color), roof: :ridge },
    Building { ..wing(at + vec2(0, 34), 18, 54, 10, color), roof: :gable, feature: :clock },
  ]
}

fn mill() -> List<Building> {
  List.filled_by(3, k => Building {
    ..wing(Workplace.mill.site() + vec2(F32(k) * 24 - 24, 30), 23, 23, 34, srgb(0x8f5a48)),
    roof: :gable,
  })
}

fn bakery() -> List<Building> {
  at = Workplace.bakery.site()
  [
    Building { ..wing(at + vec2(26, 18), 40, 16, 30, srgb(0xb98255)), feature: :chimney },
    Building {
      ..wing(at + vec2(-8, 32), 54, 23, 26, srgb(0xd98a70)),
      roof: :ridge,
      feature: :awning,
    },
  ]
}

fn garage() -> List<Building> {
  [
    Building {
      ..wing(places.garage + vec2(0, 12), 68, 16, 28, srgb(0x55657a)),
      roof: :ridge,
      feature: :bay_doors,
    },
  ]
}
