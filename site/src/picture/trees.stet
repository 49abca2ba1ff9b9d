// The pines of the park and the gardens, and the forest around the town.
import shading { Quad, Rgba, Vec2, floor, fract, mix, noise, random, rgb, sin, smoothstep, vec2 }
import /site/src/town/places
import /site/src/town/plan
import ./buildings { Building }
import ./ground { snow_white }
import ./light { Light, Sky }
import ./shapes
import ./yards { Yard }

const spacing: F32 = 17

// The forest reaches this far, which fills a very wide or a very tall window.
const forest_depth = vec2(750, 1000)

pub data Tree { foot: Vec2, height: F32 }

// Trees are tried on a shaken grid, from north to south, and kept where there's room.
pub fn plant(skyline: [Building], paved: [Yard]) -> List<Tree> {
  cells = (plan.size + forest_depth * 2) / spacing
  columns = cells.x.to_int_clamped(1, 1000)
  var trees = List<Tree>()
  for k in 0..columns * cells.y.to_int_clamped(1, 1000) {
    shake = vec2(random(k * 4), random(k * 4 + 1)) * 0.9
    foot = (vec2(F32(k % columns), F32(k / columns)) + shake) * spacing - forest_depth
    out_of_town = shapes.box(foot - plan.size / 2, plan.size / 2, 200)
    thickness = smoothstep(0.3, 0.65, noise(foot * 0.009) + smoothstep(0, 260, out_of_town) * 0.14)
    if random(k * 4 + 2) > max(thickness, if out_of_town < 0 { 0.62 } else { 0.04 }) { continue }
    tree = Tree {
      foot,
      height: (15 + random(k * 4 + 3) * 10) * mix(1, 1.35, smoothstep(0, 90, out_of_town)),
    }

    if ground.shore_distance(foot) > 9 and (out_of_town > 150 or tree.has_room(skyline, paved)) {
      trees.push(tree)
    }
  }

  trees
}

// No tree may hide a street, a car or a house.
fn Tree.has_room(self, skyline: [Building], paved: [Yard]) -> Bool {
  middle = @foot - vec2(0, @height * 0.4)
  plan.streets.all(street => street.distance_to(middle) > 13 + @height * 0.4)
    and (middle - places.dump).length() > 52
    and places.homes.all(home => shapes.box(middle - home.address.spot, vec2(4, 7)) > 6)
    and paved.all(yard => shapes.box(middle - yard.middle, yard.half_size) > 7)
    and skyline.all(each => {
      half_size = vec2(each.width, each.height()) / 2
      shapes.box(middle - each.base + vec2(0, half_size.y), half_size) > 5
    })
}

pub fn Tree.quad(self) -> Quad {
  Quad.rectangle(@foot - vec2(0, @height / 2), vec2(0.8, 1.15) * @height, 0)
}

// A pine is three tiers of boughs, and each has a cap of snow.
pub fn Tree.color_at(self, at: Vec2, light: Light) -> Rgba? {
  sky = light.sky
  down = 1 + (at.y - @foot.y) / @height
  x = at.x - @foot.x - sin(sky.time * 1.3 + @foot.x * 0.05) * (1 - down) * 0.7
  tiers = down * 3.2 + x.abs() / @height * 0.7
  half_width = (floor(tiers) * 0.075 + fract(tiers) * 0.17) * @height
  outside = max(x.abs() - half_width, max(tiers - 2.99, -tiers) * @height / 3.2)
  coverage = max(sky.cover(outside), sky.cover(shapes.box(at - @foot + vec2(0, 2), vec2(0.8, 2))))
  if coverage == 0 { return none }

  snow_line = 0.3 + noise(vec2(at.x * 0.7, floor(tiers) * 5 + @foot.y)) * 0.42
  capped = sky.cover((fract(tiers) - snow_line) * @height / 3.2) * sky.cover(outside - 0.3)
  needles = rgb(0.015, 0.09, 0.075).mix(rgb(0.05, 0.17, 0.1), fract(@height * 3))
  exposure = 0.6 + (x / @height * 4).clamp(-0.6, 0.6) * sky.toward_sun.x
  light.on(needles.mix(snow_white * 1.08, capped), at, exposure).with_alpha(coverage)
}

pub fn Tree.shadow_quad(self, sky: Sky) -> Quad {
  Quad.stroke(@foot - vec2(0, 2), @foot - sky.toward_sun * (@height * 0.5), @height * 0.33)
}

pub fn shadow_at(uv: Vec2) -> F32 { smoothstep(0.5, 0.15, (uv - vec2(0.5, 0.5)).length()) * 0.9 }
