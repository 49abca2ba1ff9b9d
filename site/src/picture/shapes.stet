// Distances to the outlines of simple shapes that are centered on the origin. They're negative
// inside.
import shading { Vec2, vec2 }

pub fn box(at: Vec2, half_size: Vec2, rounding: F32 = 0) -> F32 {
  beyond = at.abs() - half_size + vec2(rounding, rounding)
  beyond.max(Vec2.zero()).length() + min(max(beyond.x, beyond.y), 0) - rounding
}

pub fn circle(at: Vec2, radius: F32) -> F32 { at.length() - radius }

// A stroke with round ends, from the origin to `end`.
pub fn stroke(at: Vec2, end: Vec2, radius: F32) -> F32 {
  (at - end * (at.dot(end) / end.length_squared()).clamp(0, 1)).length() - radius
}
