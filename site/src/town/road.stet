// A vehicle's place on a street.
import shading { Vec2 }
import ./plan { JunctionId, StreetId }
import ./snow { PatchId }

// `traveled` counts from the end that the vehicle came in by.
pub data Place { street: StreetId, is_forward: Bool, traveled: F32 = 0 }

pub fn Place.entering(street: StreetId, from: JunctionId) -> Place {
  Place { street, is_forward: plan.streets[street].from == from }
}

pub fn Place.length(self) -> F32 { plan.streets[@street].length }

pub fn Place.is_at_end(self) -> Bool { @traveled >= @length() }

pub fn Place.junction_ahead(self) -> JunctionId {
  if @is_forward { plan.streets[@street].to } else { plan.streets[@street].from }
}

// How far it is from the street's own start.
pub fn Place.along(self) -> F32 {
  if @is_forward { @traveled } else { @length() - @traveled }
}

pub fn Place.patch(self) -> PatchId { snow.patch_at(@street, @along()) }

pub fn Place.point(self) -> Vec2 { plan.streets[@street].point_at(@along()) }

pub fn Place.heading(self) -> Vec2 {
  plan.streets[@street].direction() * (if @is_forward { 1 } else { -1 })
}

pub fn Place.turned(self) -> Place {
  Place { street: @street, is_forward: not @is_forward, traveled: @length() - @traveled }
}

// A vehicle stops at the end of its street, until it has chosen the next.
pub fn Place.moved(self, distance: F32) -> Place {
  Place { ..self, traveled: min(@traveled + distance, @length()) }
}

// How far ahead a point of the same street is. It's negative once it has been passed.
pub fn Place.distance_to(self, along: F32) -> F32 {
  if @is_forward { along - @along() } else { @along() - along }
}

pub fn Place.shares_lane(self, other: Place) -> Bool {
  @street == other.street and @is_forward == other.is_forward
}

// How far it is to the next of these vehicles in the same lane, or a long way if there's none.
pub fn Place.gap_to(self, others: [Place]) -> F32 {
  claim 0 <= result <= 1000

  var gap: F32 = 1000
  for other in others {
    if @shares_lane(other) and other.traveled > @traveled {
      gap = min(gap, other.traveled - @traveled)
    }
  }

  gap
}

// A plow or a truck that's waiting at a junction is in nobody's way.
pub fn in_lanes(places: [Place]) -> List<Place> { places.filter(place => not place.is_at_end()) }

// ## The words of the rules, which the code above doesn't use

// A plow or a truck can't jump over the 24 paces in which a stuck car stops it.
pub spec fn is_short_move(from: Place, to: Place) -> Bool { moves_within(from, to, 5) }

// The vehicle stays put, turns around, goes at most this far along its lane, or sets out from the
// junction that it has reached.
pub spec fn moves_within(from: Place, to: Place, paces: F32) -> Bool {
  if is_held_up(from, to) { return true }
  if from.is_at_end() {
    return to.traveled == 0 and to.turned().junction_ahead() == from.junction_ahead()
  }

  to.street == from.street
    and to.is_forward == from.is_forward
    and not (to.traveled > from.traveled + paces)
}

// The vehicle is where it was, though it may have turned around.
pub spec fn is_held_up(from: Place, to: Place) -> Bool {
  identical(to, from) or identical(to, from.turned())
}

// How far ahead of one place another is, on the same street and in either lane.
pub spec fn paces_ahead(from: Place, to: Place) -> F32 {
  length = plan.streets[from.street].length
  start = if from.is_forward { from.traveled } else { length - from.traveled }
  end = if to.is_forward { to.traveled } else { length - to.traveled }
  if from.is_forward { end - start } else { start - end }
}
