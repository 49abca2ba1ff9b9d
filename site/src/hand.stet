// What the supervisor's pointer, or the keys' crosshair, does to the town. Its places are on the
// ground.
//
// A mouse paints as it goes. A finger may turn out to be the first of a pinch, so its paint is held
// back in a draft, which `press` begins. The draft goes on when `move` finds that the finger has
// gone 30 pixels, or at `let_go`. It's dropped if `notice_pinch` hears of a second finger before
// then.
import shading { Camera2d, Vec2, vec2 }
import ./town/dispatch { Coat }
import ./town/plan { StreetId }
import ./town/town { Town }
import ./town/weather { CloudId }

const brush_reach: F32 = 28

// Until a finger has gone this many pixels from where it landed, it may be the first of a pinch.
const pinch_slack: F32 = 30

// A key moves the hand this far, which is too little to step over a street or a cloud.
const stride = plan.block_size / 4

pub type Tool = paint | once | erase | pan

table Tool.coat(self) -> Coat? {
  :paint => :lasting
  :once  => :once
  :erase => :bare
  :pan   => none
}

// A press on a cloud may still be a tap, so it's only `touching` the cloud until it moves. Then the
// cloud is held by the point where it was picked up, which is `offset` from the cloud's place.
pub type Grip = nothing | brush | map | touching(CloudId) | cloud(id: CloudId, offset: Vec2)

data Dab { street: StreetId, coat: Coat }

// The paint that a finger holds back while it may be the first of a pinch. `landed` is in the
// canvas's pixels.
data Draft { landed: Vec2, dabs: List<Dab> = [] }

// What a press is made with. A finger has the pixel of the canvas where it landed.
pub type Pointer = main_button | other_button | finger(landed: Vec2)

// `at` is none while the pointer is off the canvas.
pub type Hand {
  pub readonly tool: Tool = :paint,
  pub readonly grip: Grip = :nothing,
  pub readonly at: Vec2? = none,
  pub readonly is_crosshair: Bool = false,
  draft: Draft? = none,
}

pub fn Hand.new() -> Hand { Hand {} }

pub fn Hand.choose(edit self, tool: Tool) { @tool = tool }

// ## A press, from start to end

// Any mouse button but the main one moves the map.
pub fn Hand.press(edit self, at: Vec2, town: Town, pointer: Pointer = :main_button) {
  claim if pointer is :finger(landed) {
    @draft is some(draft) and identical(draft.landed, landed) and draft.dabs.is_empty()
  }

  @is_crosshair = false
  @take_hold(at, town)
  match pointer {
    :main_button => {}
    :other_button => @take_map()
    :finger(landed) => @draft = Draft { landed }
  }
}

// This hears of every press on the page, after `press` if it's on the map. `on_map` is how many
// pointers are down there, and two always move the map. If either finger has missed the map, it's
// only a pinch while paint is held back.
pub fn Hand.notice_pinch(edit self, is_second_finger: Bool, on_map: Size) {
  claim if on_map > 1 or (is_second_finger and old @draft is not none) {
    @grip == :map and @draft is none
  } else {
    identical(self, old self)
  }

  if on_map > 1 or (is_second_finger and @draft is not none) { @take_map() }
}

// A pressed pointer has moved to this point of the ground, at this pixel of the canvas.
pub fn Hand.move(edit self, to: Vec2, pixel: Vec2, view: Camera2d, edit town: Town) {
  claim is_only_steered(old town, town)
  claim if old @draft is some(draft) and (pixel - draft.landed).length() < 30 {
    identical(town.board, old town.board)
  }

  @follow_finger(pixel, edit town)
  @drag(to, view, edit town)
}

// A pointer has lifted, or its press was canceled. `still_down` is how many are left on the map.
pub fn Hand.let_go(edit self, is_finger: Bool, still_down: Size, edit town: Town) {
  claim is_only_steered(old town, town) and paints_only(old @draft, old town, town)

  if still_down == 0 {
    @settle(edit town)
    @grip = :nothing
  }

  if is_finger { @at = none }
}

// The pointer is over this point, or off the canvas. That only moves a hand that holds nothing.
pub fn Hand.hover(edit self, at: Vec2?) {
  if @grip != :nothing { return }
  @at = at
  if at is not none { @is_crosshair = false }
}

// Any tool can pick up a cloud.
fn Hand.take_hold(edit self, at: Vec2, town: Town) {
  @at = at
  @grip = match town.weather.cloud_at(at) {
    some(cloud) => :touching(cloud.id)
    none => if @tool == :pan { :map } else { :brush }
  }
}

// The touch is a pinch, or the press is meant to move the map.
fn Hand.take_map(edit self) {
  claim @grip == :map and @draft is none

  (@grip, @draft) = (:map, none)
}

// The finger is now at this pixel of the canvas.
fn Hand.follow_finger(edit self, pixel: Vec2, edit town: Town) {
  claim is_only_steered(old town, town) and paints_only(old @draft, old town, town)
  claim if old @draft is some(draft) and (pixel - draft.landed).length() < 30 {
    identical(self, old self) and identical(town, old town)
  }

  if @draft is some(draft) and (pixel - draft.landed).length() >= pinch_slack { @settle(edit town) }
}

// The touch is no pinch, so the paint that it held back goes on.
fn Hand.settle(edit self, edit town: Town) {
  claim is_only_steered(old town, town) and paints_only(old @draft, old town, town)

  if @draft.take() is some(draft) { put_on(draft.dabs, edit town) }
}

// ## Strokes, taps and clouds

fn put_on(dabs: [Dab], edit town: Town) {
  for dab in dabs { town.paint(dab.street, dab.coat) }
}

fn Hand.lift_cloud(edit self, town: Town) {
  if @grip is :touching(id) and @at is some(at) {
    @grip = :cloud(id, town.weather.clouds[id].at - at)
  }
}

// `view` is the ground that the canvas shows. A drag can go on past its edge.
fn Hand.drag(edit self, to: Vec2, view: Camera2d, edit town: Town) {
  claim is_only_steered(old town, town)

  // A drag only leaves its tool's own coat, so only Erase takes paint off.
  claim every street, coat in town.board.coats {
    coat == (old town).board.coats[street] or (@grip == :brush and @tool.coat() == coat)
  }

  // A pinch leaves the paint and any offer of Undo as they are, and so does what may become one.
  claim if old @grip == :map { @grip == :map and identical(town, old town) }
  claim if old @draft is some(before) {
    identical(town.board, old town.board)
      and @draft is some(draft)
      and identical(draft.landed, before.landed)
      and every dab in draft.dabs { before.dabs.has(dab) or @tool.coat() == dab.coat }
  }

  @lift_cloud(town)

  // A key can switch to Move while the brush is down.
  if @grip == :brush and @tool.coat() is some(coat) {
    dabs = streets_passed(@at else to, to, view).map(street => Dab { street, coat })
    if edit @draft is some(draft) { draft.dabs.append(dabs) } else { put_on(dabs, edit town) }
  }

  @at = to
  @hold(edit town)
}

// Keeps the wind from taking a cloud out of a hand that isn't moving.
pub fn Hand.hold(self, edit town: Town) {
  claim is_only_steered(old town, town) and identical(town.board, old town.board)
  claim @grip is :cloud(_, _) or identical(town.weather, old town.weather)

  if @grip is :cloud(id, offset) and @at is some(at) { town.put_cloud(id, at + offset) }
}

// A stroke only takes a street by passing its middle half, so it leaves the side streets alone.
fn streets_passed(from: Vec2, to: Vec2, view: Camera2d) -> List<StreetId> {
  var passed = List<StreetId>()
  steps = ((to - from).length() / 8).to_int_clamped(0, 1000) + 1
  for k in 0..=steps {
    point = from.mix(to, F32(k) / F32(steps))
    if not is_in_view(point, view) { continue }
    id = street_near(point) else continue
    street = plan.streets[id]
    if 0.25 < street.along(point) / street.length < 0.75 { passed.push(id) }
  }

  passed
}

// A tap with either kind of paint takes that kind off, if the street already has it. It goes
// straight through a cloud.
pub fn Hand.tap(self, edit town: Town) {
  claim is_only_steered(old town, town) and identical(town.weather, old town.weather)

  // The end of a pinch is no tap.
  claim if @grip == :map { identical(town, old town) }

  // It changes no street but the one at the pointer. Move changes none, Erase paints none, and the
  // others only put on or take off their own kind.
  claim every street, coat in town.board.coats {
    coat == (old town).board.coats[street]
      or (@grip is :brush | :touching(_)
        and (@tool.coat() == coat
          or (coat == :bare and @tool.coat() == (old town).board.coats[street]))
        and @at is some(at)
        and street_near(at) == street)
  }

  if @grip is not :brush | :touching(_) { return }
  coat = @tool.coat() else return
  street = street_near(@at else return) else return
  town.paint(street, if town.board.coats[street] == coat { :bare } else { coat })
}

// ## The keys' crosshair

// A key moves the hand one stride, with any cloud that it holds. It stays near the town.
pub fn Hand.nudge(edit self, direction: Vec2, view: Camera2d, edit town: Town) {
  claim is_only_steered(old town, town) and identical(town.board, old town.board)

  @is_crosshair = true
  to = @aim(view) + direction.times(stride)
  @at = to.max(vec2(-40, -42)).min(plan.size + vec2(40, 20))
  @hold(edit town)
}

// A key taps a street, picks up a cloud, or puts down the one that's held.
pub fn Hand.act(edit self, view: Camera2d, edit town: Town) {
  claim is_only_steered(old town, town) and @grip is :nothing | :cloud(_, _)

  @is_crosshair = true
  if @grip is not :cloud(_, _) {
    @take_hold(@aim(view), town)
    @lift_cloud(town)
    @tap(edit town)
    if @grip is :cloud(_, _) { return }
  }

  @grip = :nothing
}

// Keys work from where the hand is, or from the middle of the view if it's out of sight.
fn Hand.aim(self, view: Camera2d) -> Vec2 {
  if @at is some(at) and is_in_view(at, view) { at } else { view.top_left + view.size / 2 }
}

fn is_in_view(point: Vec2, view: Camera2d) -> Bool {
  offset = point - view.top_left
  0 <= offset.x <= view.size.x and 0 <= offset.y <= view.size.y
}

fn street_near(point: Vec2) -> StreetId? {
  id = plan.nearest_street(point)
  if plan.streets[id].distance_to(point) < brush_reach { id } else { none }
}

// ## What the page shows of the hand

// The cloud that it holds, or that a press would pick up.
pub fn Hand.cloud(self, town: Town) -> CloudId? {
  match @grip {
    :touching(id) | :cloud(id, _) => id
    :nothing => town.weather.cloud_at(try @at)?.id
    else => none
  }
}

// The street that a tap would change. The crosshair's would lift a cloud that's in the way.
pub fn Hand.street(self, town: Town) -> StreetId? {
  if @tool == :pan or @grip is :map | :cloud(_, _) { return none }
  if @is_crosshair and @cloud(town) is not none { return none }
  street_near(try @at)
}

pub type Cursor = brush | open | closed

pub fn Hand.cursor(self, town: Town) -> Cursor {
  if @grip is :map | :cloud(_, _) { return :closed }
  if @tool == :pan or @cloud(town) is not none { :open } else { :brush }
}

// ## The words of the rules, which the code above doesn't use

// Nothing has changed but the paint and the clouds.
spec fn is_only_steered(before: Town, after: Town) -> Bool {
  identical(
    (after.day, after.snow, after.traffic, after.plows, after.trucks, after.log, after.mornings),
    (
      before.day,
      before.snow,
      before.traffic,
      before.plows,
      before.trucks,
      before.log,
      before.mornings,
    ),
  ) and after.board.jobs == before.board.jobs
}

// Only a draft's own dabs have gone on. Without a draft, an offer of Undo stands too.
spec fn paints_only(held: Draft?, before: Town, after: Town) -> Bool {
  draft = held else return identical(after, before)
  every street, coat in after.board.coats {
    coat == before.board.coats[street]
      or any dab in draft.dabs { dab.street == street and dab.coat == coat }
  }
}
