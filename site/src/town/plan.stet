// The town's streets, which never change. Positions are in paces, with y running south.
import shading { Vec2, sin, vec2 }

// A + is a junction, and the lines and slashes are streets. A letter says what's on a block.
const drawing: [Str; _] = [
  "    +---+---+---+---+---+   +---+---+---+    ",
  "  t | h   h | h | h   h | ~ | h | h   h | t  ",
  "+---+---+---+---+---+---+---+---+---+---+---+",
  "| h | H   p | h | h | h | ~ | h | S   p | h |",
  "+---+---+---+---+---+---+   +---+---+---+---+",
  "| h   h | h | h | r | r | ~ | h   h | h | h |",
  "+---+---+---+---+---+---+   +---+---+---+---+",
  "| h | h | o   / | T   p | ~ | r | h | h   h |",
  "+---+---+   +   +---+---+---+---+---+---+---+",
  "| h   h | /   t | r | r | ~ | M   p | h | h |",
  "+---+---+---+---+---+---+   +---+---+---+---+",
  "| h | B   p | h | h   h | ~ | h | h | h   h |",
  "+---+---+---+---+---+---+---+---+---+---+---+",
  "  t | h   h | h | G | x | ~ | h   h | h | t  ",
  "    +---+---+---+---+---+   +---+---+---+    ",
]

pub const columns = 12
pub const rows = 8
pub const junction_count = columns * rows
pub const street_count = 141
pub const block_size = vec2(112, 116)
pub const size = block_size.times(vec2(F32(columns - 1), F32(rows - 1)))

pub type JunctionId = Int where 0 <= it < junction_count
pub type StreetId = Int where 0 <= it < street_count

// A street runs from one junction to the next, and can be driven either way.
pub data Street { from: JunctionId, to: JunctionId, start: Vec2, end: Vec2, length: F32 }

type Streets = List<Street> where it.size == street_count

pub const streets: Streets = read_streets()

fn read_streets() -> List<Street> {
  var found = List<Street>()
  for row in 0..rows {
    for column in 0..columns {
      if mark(column * 4 + 2, row * 2) == '-' { found.push(join(column, row, column + 1, row)) }
      if mark(column * 4, row * 2 + 1) == '|' { found.push(join(column, row, column, row + 1)) }
      if block(column, row) == '/' { found.push(join(column + 1, row, column, row + 1)) }
    }
  }

  found
}

fn mark(x: Int, y: Int) -> u8 {
  if y < drawing.size and x < drawing[y].size { drawing[y][x] } else { ' ' }
}

// The letter of the block that's southeast of a junction.
pub fn block(column: Int, row: Int) -> u8 { mark(column * 4 + 2, row * 2 + 1) }

fn join(from_column: Int, from_row: Int, to_column: Int, to_row: Int) -> Street {
  start = bend(F32(from_column), F32(from_row))
  end = bend(F32(to_column), F32(to_row))
  Street {
    from: junction(from_column, from_row),
    to: junction(to_column, to_row),
    start,
    end,
    length: (end - start).length(),
  }
}

pub fn junction(column: Int, row: Int) -> JunctionId { row * columns + column }

// Where a point of the drawing is on the ground. The grid is bent to follow the valley.
pub fn bend(column: F32, row: F32) -> Vec2 {
  vec2(column, row).times(block_size) + vec2(sin(row * 0.9 + 0.5) * 17, sin(column * 0.62) * 15)
}

pub fn Street.touches(self, end: JunctionId) -> Bool { @from == end or @to == end }

pub fn Street.other_end(self, end: JunctionId) -> JunctionId {
  if end == @from { @to } else { @from }
}

pub fn Street.direction(self) -> Vec2 { (@end - @start) / @length }

// How far from the street's start its nearest point to `point` is.
pub fn Street.along(self, point: Vec2) -> F32 {
  (point - @start).dot(@direction()).clamp(0, @length)
}

pub fn Street.point_at(self, along: F32) -> Vec2 { @start + @direction() * along }

pub fn Street.distance_to(self, point: Vec2) -> F32 { (@point_at(@along(point)) - point).length() }

pub fn nearest_street(point: Vec2) -> StreetId {
  var nearest: StreetId = 0
  for id, street in streets {
    if street.distance_to(point) < streets[nearest].distance_to(point) { nearest = id }
  }

  nearest
}
