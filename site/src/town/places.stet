// Where people live and work, as the letters of the plan give them.
import shading { Vec2, vec2 }
import ./plan { StreetId }

// `first_leaves` is the hour when a workplace's earliest worker sets out.
pub table Workplace | letter: u8 | title: Str  | first_leaves: F64 {
  hospital          | 'H'        | "Hospital"  | 4.5
  school            | 'S'        | "School"    | 5.2
  town_hall         | 'T'        | "Town hall" | 5.3
  mill              | 'M'        | "Mill"      | 4.7
  bakery            | 'B'        | "Bakery"    | 4.2
}

pub const staff_size = 40

// Where a car parks, and the point of the street where it turns in.
pub data Address { spot: Vec2, street: StreetId, along: F32 }

pub data Home { at: Vec2, is_row_house: Bool, address: Address }

pub const homes: List<Home> = find_homes()
pub type HomeId = Int where 0 <= it < homes.size

pub const garage = middle_of('G')
pub const dump = middle_of('x')

// The column and row of the northwest corner of each block that has this letter.
pub fn blocks_marked(letter: u8) -> List<Vec2> {
  var corners = List<Vec2>()
  for row in 0..plan.rows {
    for column in 0..plan.columns {
      if plan.block(column, row) == letter { corners.push(vec2(F32(column), F32(row))) }
    }
  }

  corners
}

// The middle of the first block that has this letter, or of the block `east` of that one.
pub fn middle_of(letter: u8, east: F32 = 0) -> Vec2 {
  corner = blocks_marked(letter)[0]
  plan.bend(corner.x + east + 0.5, corner.y + 0.5)
}

// A block has four homes. Their driveways lead to the streets on its north and south sides.
fn find_homes() -> List<Home> {
  var found = List<Home>()
  for letter in "hr".bytes {
    for corner in blocks_marked(letter) {
      for k in 0..4 {
        (column, side) = (corner.x + 0.33 + F32(k % 2) * 0.35, F32(k / 2))
        lot = plan.bend(column, corner.y + 0.31 + side * 0.4)
        curb = plan.bend(column + 0.12, corner.y + side)
        address = address_of(lot + vec2(13.5, side * 6 - 5), curb)
        found.push(Home { at: lot - vec2(5, 0), is_row_house: letter == 'r', address })
      }
    }
  }

  found
}

pub fn address_of(spot: Vec2, curb: Vec2) -> Address {
  street = plan.nearest_street(curb)
  Address { spot, street, along: plan.streets[street].along(curb) }
}

pub fn Workplace.site(self) -> Vec2 { middle_of(@letter) }

// The parking lot is on the next block east, and opens onto the street to its south.
pub fn Workplace.lot(self) -> Vec2 { middle_of(@letter, east: 1) - vec2(6, 0) }

pub const ambulance_count = 2

// The ambulances park one behind the other, between the hospital and its lot, and use the lot's
// street.
pub fn ambulance_bay(number: Int) -> Address {
  lot = Workplace.hospital.lot()
  address_of(lot + vec2(-51, 10 - F32(number) * 26), lot + vec2(-44, plan.block_size.y / 2))
}

pub const stall_size = vec2(8.4, 18)

pub fn Workplace.stall(self, number: Int) -> Address {
  lot = @lot()
  offset = vec2(F32(number % 10) - 4.5, F32(number / 10) - 1.5).times(stall_size)
  address_of(lot + offset, lot + vec2(0, plan.block_size.y / 2))
}
