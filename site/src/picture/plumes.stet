// Snow that's thrown by blades, blowers and shovels, and smoke from the chimneys.
import gpu
import graphics { RenderPass }
import shading { Quad, Vec2, fract, mix, random, rgb, saturate, smoothstep, vec2 }
import /site/src/town/town { Town }
import ./architecture
import ./buildings { Building }
import ./light { Light }
import ./poses { Pose, Poses }

pub data Puff { at: Vec2, radius: F32, opacity: F32 }

// Puffs leave `from` in a steady stream, and each takes `seconds` to cross `reach`, give or take
// `scatter`. They grow to `radius` on the way.
data Plume {
  from: Vec2,
  reach: Vec2,
  scatter: F32,
  seconds: F32,
  radius: F32,
  opacity: F32,
  count: Size,
}

pub fn all(town: Town, poses: Poses, skyline: [Building], time: F32) -> List<Puff> {
  var puffs = List<Puff>()
  for plume in from_plows(town, poses) + from_trucks(town, poses) { plume.add_to(edit puffs, time) }
  for plume in from_chimneys(skyline) { plume.add_to(edit puffs, time + plume.from.x) }
  puffs
}

fn Plume.add_to(self, edit puffs: List<Puff>, time: F32) {
  if @opacity < 0.02 { return }
  for k in 0..@count {
    age = fract(time / @seconds + F32(k) / F32(@count))
    stray = vec2(random(k) - 0.5, random(k + 77) - 0.5) * (@scatter * 2)
    puffs.push(Puff {
      at: @from + (@reach + stray) * (age * (2 - age)),
      radius: @radius * mix(0.3, 1, age) * (0.6 + random(k + 300) * 0.6),
      opacity: @opacity * (1 - age * age),
    })
  }
}

// The deeper the snow at a blade, the more flies off each of its ends.
fn from_plows(town: Town, poses: Poses) -> List<Plume> {
  var plumes = List<Plume>()
  for k, plow in town.plows {
    force = saturate(F32(plow.snow_at_blade(town.snow)) / 1100) * saturate(plow.speed / 10)
    for side in [F32(-1), 1] {
      plumes.push(
        if plow.dig is not none {
          thrown(poses.plows[k], vec2(21, side * 6), vec2(0, side * 13), 0.9, 7)
        } else {
          thrown(poses.plows[k], vec2(11, side * 7), vec2(-17, side * (4 + force * 10)), force, 26)
        }
      )
    }
  }

  plumes
}

// A truck blows snow from the bank into its bed, and tips it out toward the dump.
fn from_trucks(town: Town, poses: Poses) -> List<Plume> {
  var plumes = List<Plume>()
  for k, truck in town.trucks {
    pose = poses.trucks[k]
    if truck.is_at_gate() {
      plumes.push(Plume { ..thrown(pose, vec2(-5, 0), Vec2.zero(), 1, 40), reach: vec2(0, -45) })
    } else if not truck.is_full() and truck.stopped == 0 {
      force = saturate(F32(town.snow.bank[truck.place.moved(10).patch()]) / 1500)
      plumes.push(Plume {
        ..thrown(pose, vec2(10, 8), vec2(-14, -7), force, 14),
        scatter: 1.5,
        radius: 2.6,
      })
    }
  }

  plumes
}

fn thrown(pose: Pose, from: Vec2, reach: Vec2, opacity: F32, count: Size) -> Plume {
  Plume {
    from: pose.to_ground(from),
    reach: reach.rotate(pose.heading),
    scatter: 5,
    seconds: 0.6,
    radius: 4,
    opacity,
    count,
  }
}

// A chimney smokes while somebody's up.
fn from_chimneys(skyline: [Building]) -> List<Plume> {
  stack = architecture.smokestack
  mill = Plume {
    from: stack.base - vec2(0, stack.height()),
    reach: vec2(48, -40),
    scatter: 8,
    seconds: 6,
    radius: 15,
    opacity: 0.4,
    count: 22,
  }

  warm = skyline.filter(each => each.feature == :chimney and each.lit > 0.5)
  [mill] + warm.map(each => Plume {
    from: each.chimney_top(),
    reach: vec2(11, -13),
    scatter: 2,
    seconds: 4,
    radius: 5,
    opacity: 0.4,
    count: 6,
  })
}

pub fn draw(edit pass: RenderPass, puffs: [Puff], light: Light) {
  pass.draw_quads(
    gpu.Buffer.of(puffs),
    :alpha,
    puff => Quad.square(puff.at, puff.radius),
    (pixel, puff) => {
      density = smoothstep(0.5, 0.1, (pixel.uv - vec2(0.5, 0.5)).length())
      light.on(rgb(1.7, 1.6, 1.4), puff.at, 1)
        .max(rgb(0.55, 0.62, 0.8))
        .with_alpha(density * puff.opacity)
    },
  )
}
