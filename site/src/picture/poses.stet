// Where each vehicle is drawn. The rules move it along the middle of a street, and its pose follows
// a moment later, which rounds its corners and takes it in and out of its parking place.
import shading { Vec2, exp, saturate, vec2 }
import /site/src/town/driver { Driver }
import /site/src/town/places { Address }
import /site/src/town/plan
import /site/src/town/road { Place }
import /site/src/town/town { Town }

const lane_offset: F32 = 4.7
const curb_offset: F32 = 12.5
const top_speed: F32 = 80

// A pose closes this many times its gap in a second.
const eagerness: F32 = 7

pub data Pose { at: Vec2, heading: Vec2 }

pub data Poses { cars: List<Pose>, plows: List<Pose>, trucks: List<Pose> }

// Where everything would be if it had caught up.
pub fn Poses.new(town: Town) -> Poses {
  blades = town.plows.map(plow => plow.place)
  var cars = List<Pose>()
  for number, each in town.traffic.drivers { cars.push(car_pose(number, each, blades)) }
  Poses {
    cars,
    plows: town.plows.map(plow => plow_pose(plow.place, blades)),
    trucks: town.trucks.map(truck => giving_way(truck.place, blades)),
  }
}

pub fn Poses.follow(edit self, town: Town, seconds: F32) {
  goals = Poses(town)
  for k, goal in goals.cars { @cars[k].approach(goal, seconds) }
  for k, goal in goals.plows { @plows[k].approach(goal, seconds) }
  for k, goal in goals.trucks { @trucks[k].approach(goal, seconds) }
}

fn Pose.approach(edit self, goal: Pose, seconds: F32) {
  (gap, share) = (goal.at - @at, 1 - exp(-eagerness * seconds))
  @at += gap.normalize_or_zero() * min(gap.length() * share, top_speed * seconds)

  // From far off it points where it's going, and from near by it lines up with its goal.
  wanted = goal.heading.mix(gap.normalize_or_zero(), saturate(gap.length() / 22))
  turn = @heading.cross(wanted).atan2(@heading.dot(wanted))
  @heading = @heading.rotate(shading.direction(turn * share)).normalize_or_zero()
}

fn car_pose(number: Int, each: Driver, blades: [Place]) -> Pose {
  match each.car.state {
    // The caller's own car may be in the driveway.
    :parked if each.is_at_caller() => {
      car = parked_at(each.parking_place())
      Pose { ..car, at: car.to_ground(vec2(16, 0)) }
    }
    :parked => parked_at(each.parking_place())
    :stuck(place) => {
      skid = shading.direction(if number % 2 == 0 { 0.5 } else { -0.45 })
      Pose { ..beside(place, lane_offset), heading: place.heading().rotate(skid) }
    }
    :driving(place) if each.is_waiting_for_way() =>
      beside(place.moved(F32(number % 5) * -14 - 18), curb_offset)
    :driving(place) => giving_way(place, blades)
  }
}

// A plow takes the middle of the street, except to pass another that's coming the other way.
fn plow_pose(place: Place, blades: [Place]) -> Pose {
  is_meeting = blades.any(
    other => other.shares_lane(place.turned()) and -22 < place.distance_to(other.along()) < 55
  )
  beside(place.moved(4), if is_meeting { 7.5 } else { 0 })
}

// A parked car faces its street.
fn parked_at(address: Address) -> Pose {
  is_street_south = plan.streets[address.street].point_at(address.along).y > address.spot.y
  Pose { at: address.spot, heading: vec2(0, if is_street_south { 1 } else { -1 }) }
}

// A blade is as wide as the street, so everyone else squeezes against the bank while it goes by.
fn giving_way(place: Place, blades: [Place]) -> Pose {
  is_passing = blades.any(
    blade => blade.street == place.street and -16 < blade.distance_to(place.along()) < 42
  )
  beside(place, if is_passing { curb_offset } else { lane_offset })
}

fn beside(place: Place, offset: F32) -> Pose {
  Pose { at: place.point() + place.heading().perpendicular() * offset, heading: place.heading() }
}

// A point that's given in the vehicle's own terms, with x forward and y to its right.
pub fn Pose.to_ground(self, local: Vec2) -> Vec2 { @at + local.rotate(@heading) }

pub fn Pose.to_local(self, at: Vec2) -> Vec2 { (at - @at).rotate(vec2(@heading.x, -@heading.y)) }
