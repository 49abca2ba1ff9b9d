// The storm: a light flurry that falls everywhere, and clouds that wander about and snow hard.
import shading { Vec2, sin, smoothstep, vec2 }
import ./plan
import ./snow { Amount, Snow }

pub const cloud_count = 4

// A cloud hangs this far up the picture from the ground that it snows on.
pub const cloud_lift = vec2(0, -62)

// These are in units of snow for each patch and second.
const flurry: F32 = 8
const heaviest: F32 = 180

const wind_speed: F32 = 9

// Snow lands in whole units, so it's added up over a short while.
const seconds_per_fall: F32 = 0.25

// A cloud that has been put somewhere stays there for this many seconds.
const longest_rest: F32 = 15

pub type CloudId = Int where 0 <= it < cloud_count

// `at` is the middle of the ground that it snows on, and `strength` runs from 0 to 1.
pub data Cloud { id: CloudId, at: Vec2, radius: F32, strength: F32 = 1, rest: F32 = 0 }

// `dropped` is the storm's own count of the snow that it has let fall on the streets.
pub type Weather {
  pub readonly clouds: List<Cloud>,
  pub readonly dropped: Amount = 0,
  time: F64 = 0.0,
  since_fall: F32 = 0,
}

pub fn Weather.new() -> Weather {
  Weather {
    clouds: List.filled_by(cloud_count, id => Cloud {
      id,
      at: course(id, 0),
      radius: 150 + F32(id) * 14,
    }),
  }
}

// Where the wind is taking a cloud. No two go around in the same time, so no two nights are alike.
fn course(id: CloudId, time: F32) -> Vec2 {
  phase = F32(id) * 1.57 + 0.6
  swing = vec2(
    sin(time * (0.013 + F32(id) * 0.0017) + phase),
    sin(time * (0.021 - F32(id) * 0.0023) + phase + 1.9),
  )
  plan.size.times(vec2(0.5, 0.53) + swing.times(vec2(0.42, 0.38)))
}

pub fn Weather.step(edit self, seconds: F32, edit lying: Snow) {
  // All that it drops lands on the roads, and it takes nothing away.
  claim lying.fallen - old lying.fallen == @dropped - old @dropped and @dropped >= old @dropped
  claim lying.bank == old lying.bank and lying.hauled == old lying.hauled
  claim every patch in 0..snow.patch_count { lying.road[patch] >= (old lying.road)[patch] }

  @time += seconds
  for edit cloud in @clouds { cloud.drift(seconds, F32(@time)) }

  @since_fall += seconds
  while @since_fall >= seconds_per_fall {
    @since_fall -= seconds_per_fall
    @snow_on(edit lying)
  }
}

fn Cloud.drift(edit self, seconds: F32, time: F32) {
  @strength = 0.8 + 0.2 * sin(time * 0.05 + F32(@id) * 2)
  @rest = max(@rest - seconds, 0)
  if @rest > 0 { return }
  gap = course(@id, time) - @at
  @at += gap.normalize_or_zero() * min(gap.length(), wind_speed * seconds)
}

// How hard it's snowing at a point, from 0 to 1.
pub fn Cloud.snowfall_at(self, point: Vec2) -> F32 {
  @strength * smoothstep(@radius, @radius * 0.3, (point - @at).length())
}

fn Weather.snow_on(edit self, edit lying: Snow) {
  for id, street in plan.streets {
    above = @clouds.filter(cloud => street.distance_to(cloud.at) < cloud.radius)
    for k in 0..snow.patches_per_street {
      point = street.start.mix(street.end, (F32(k) + 0.5) / snow.patches_per_street)
      var rate = flurry
      for cloud in above { rate += cloud.snowfall_at(point) * heaviest }
      amount = (rate * seconds_per_fall).round().to_int_clamped(0, 1000)
      lying.fall(snow.first_patch(id) + k, amount)
      @dropped += amount
    }
  }
}

// A cloud can be put on the town's edge but no farther, so that it's never out of reach.
pub fn Weather.put(edit self, id: CloudId, at: Vec2) {
  @clouds[id].at = at.max(vec2(-40, 20)).min(plan.size + vec2(40, 60))
  @clouds[id].rest = longest_rest
}

// The cloud whose body is at this point. Where they overlap, it's the one that's drawn on top.
pub fn Weather.cloud_at(self, point: Vec2) -> Cloud? {
  @clouds.last_where(cloud => (point - cloud.middle()).over(cloud.half_size()).length() < 1)
}

pub fn Cloud.middle(self) -> Vec2 { @at + cloud_lift }

pub fn Cloud.half_size(self) -> Vec2 { vec2(0.46, 0.26) * @radius }
