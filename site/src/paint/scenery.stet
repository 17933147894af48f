// Mountains and trees, in the blue and green of an old landscape scroll.
import math { pi }
import random
import shading { Quad, Rgba, Vec2, fract, noise, saturate, sin, smoothstep, srgb, vec2 }
import ../land/atlas { Atlas, distance_to_line }
import ../land/terrain { map_size }
import ../rules/network { Road }
import ./brush { Brush, Easel, Figure, disc, stroke }
import ./palette

pub type Kind = peak | pine | broadleaf | blossom

// `foot` is the middle of its base, and `size` is its half width and its height. `luck` is a random
// number from 0 to 1.
pub data Feature { kind: Kind, foot: Vec2, size: Vec2, luck: F32 }

// Scenery goes on this far past the map, for a window of another shape.
const margin = vec2(420, 620)

const leaves = srgb(0x6c9e5c)
const needles = srgb(0x2f6b58)
const petals = srgb(0xf4a9b0)

// All of the scenery, from back to front.
pub fn plant(atlas: Atlas) -> List<Feature> {
  var rng = random.new(atlas.trails.size), features = List<Feature>()
  extent = map_size + margin * 2
  for row in 0..(extent.y / 17).to_int_clamped() {
    for column in 0..(extent.x / 24).to_int_clamped() {
      (x, y) = rng.float32_pair()
      foot = vec2((F32(column) + x) * 24, (F32(row) + y) * 17) - margin
      if feature_at(atlas, foot, F32(rng.float())) is some(found) { features.push(found) }
    }
  }

  features.sorted_by(feature => (feature.foot.y * 10).to_int_clamped())
}

fn feature_at(atlas: Atlas, foot: Vec2, luck: F32) -> Feature? {
  land = atlas.terrain
  to_water = min(land.distance_to_coast(foot), land.across_river(foot).abs() - 8)
  if to_water < 12 { return none }

  variety = fract(luck * 61)
  ridge = smoothstep(46, 8, land.distance_to_ridge(foot - vec2(0, 20)))
  if luck < ridge * 0.5 and to_water > 40 {
    height = 30 + ridge * (18 + variety.powi(2) * 58)
    return Feature { kind: :peak, foot, size: vec2(22 + height * 0.33, height), luck: variety }
  }

  if ridge > 0.3 { return none }

  beyond = (foot - map_size / 2).abs() - map_size / 2
  wildness = smoothstep(10, 150, max(beyond.x, beyond.y)) * noise(foot / 170)
  if luck < wildness * 0.16 and to_water > 70 {
    height = 50 + variety.powi(2) * 90
    return Feature { kind: :peak, foot, size: vec2(28 + height * 0.35, height), luck: variety }
  }

  if 1 - luck > smoothstep(0.55, 0.85, noise(foot / 85 + land.offset)) * 0.75 + 0.012 {
    return none
  }

  grove = noise(foot / 150 + 70) + variety * 0.25
  kind: Kind = if grove < 0.5 { :pine } else if grove < 0.8 { :broadleaf } else { :blossom }
  Feature { kind, foot, size: vec2(0.55, 1) * (15 + variety * 8), luck: variety }
}

// What's left standing round the sites and the roads. A mountain that's in the way is made smaller
// if that's enough, so that a pass stays narrow.
pub fn clear_for(features: [Feature], atlas: Atlas, roads: [Road]) -> List<Feature> {
  features.filter_map(feature => {
    scales: List<F32> = if feature.kind == :peak { [1, 0.7, 0.45, 0.3] } else { [1] }
    scales
      .map(scale => Feature { ..feature, size: feature.size * scale })
      .first_where(smaller => smaller.is_clear(atlas, roads))
  })
}

fn Feature.is_clear(self, atlas: Atlas, roads: [Road]) -> Bool {
  (base, tip) = (@foot - vec2(0, @size.y * 0.25), @foot - vec2(0, @size.y * 0.75))
  is_free(atlas, roads, base, @size.x * 0.55) and is_free(atlas, roads, tip, @size.x * 0.3)
}

fn is_free(atlas: Atlas, roads: [Road], at: Vec2, radius: F32) -> Bool {
  atlas.places.all(place => (place.at - at).length() > radius + place.radius())
    and roads.all(road => distance_to_line(at, atlas.at(road.a), atlas.at(road.b)) > radius + 7)
}

pub Feature is Figure {
  fn quad(self) -> Quad {
    Quad.rectangle(@foot - vec2(0, @size.y * 0.48), vec2(@size.x * 2.2, @size.y * 1.16), 0)
  }

  fn color_at(self, on_map: Vec2, easel: Easel) -> Rgba {
    if @kind == :peak { return @peak_color(on_map - @foot, easel) }

    // A tree is written as if it were 20 high.
    var brush = easel.brush(@size.y / 20)
    upright = (on_map - @foot) * (20 / @size.y)
    at = upright + vec2(sin(easel.time * 1.3 + @foot.x * 0.02) * upright.y * 0.04, 0)
    brush.fill(stroke(at, Vec2.zero(), vec2(0, -9), 0.9), palette.timber)
    if @kind == :pine { paint_pine(edit brush, at) } else { @paint_crown(edit brush, at) }
    brush.paint
  }
}

fn paint_pine(edit brush: Brush, at: Vec2) {
  for tier in 0..3 {
    from_tip = at + vec2(0, 12 + F32(tier) * 4)
    bough = max((from_tip.x.abs() - from_tip.y * (0.95 - F32(tier) * 0.17)) * 0.7, from_tip.y - 8)
    brush.fill(bough, needles * (1.35 - from_tip.y * 0.09 - at.x * 0.04))
  }
}

fn Feature.paint_crown(self, edit brush: Brush, at: Vec2) {
  lobes = min(disc(at, vec2(0, -14), 5.5), disc(vec2(at.x.abs(), at.y), vec2(4.2, -9.5), 4.6))
  dabs = noise(at * 0.55 + @luck * 90)
  color = if @kind == :blossom { petals } else { leaves }
  brush.fill(lobes + dabs * 1.4 - 1.2, color * 0.4, 0.7)
  brush.fill(lobes + dabs * 1.4 - 0.6, color * (0.35 + dabs * 0.4 - at.y * 0.04))
}

// A mountain is a main summit with a lower shoulder in front of it on each side.
fn Feature.peak_color(self, at: Vec2, easel: Easel) -> Rgba {
  var brush = easel.brush()
  lean = (@luck - 0.5) * @size.x * 0.3
  paint_summit(edit brush, at - vec2(lean, 0), @size * vec2(0.8, 1), @luck * 70)
  paint_summit(
    edit brush,
    at + vec2(@size.x * 0.42, 0),
    @size * vec2(0.56, 0.4 + @luck * 0.25),
    @luck * 31,
  )
  paint_summit(
    edit brush,
    at - vec2(@size.x * 0.46, 2),
    @size * vec2(0.52, 0.55 - @luck * 0.2),
    @luck * 53,
  )
  brush.paint * smoothstep(2, -@size.y * 0.24, at.y)
}

fn paint_summit(edit brush: Brush, at: Vec2, size: Vec2, seed: F32) {
  sideways = at.x / size.x + (noise(vec2(at.y / 9, seed)) - 0.5) * 0.17
  outward = min(sideways.abs(), 1)
  skyline = (1 - outward.pow(1.6)).powi(2) * size.y
  steepness = sin(outward * pi) * 1.5 * size.y / size.x
  distance =
    (-at.y - skyline) / (1 + steepness * steepness).sqrt() + max(sideways.abs() - 1, 0) * size.x

  altitude = saturate(-at.y / (size.y * 0.6 + 26))
  folds = noise(vec2(sideways * 5 / (1.25 - altitude * 0.8) + seed, at.y / 26))
  rock = palette.ochre
    .mix(palette.malachite, smoothstep(0.02, 0.36, altitude + folds * 0.1))
    .mix(palette.azurite, smoothstep(0.45, 1, altitude + folds * 0.16))
  light = 0.85 + folds * 0.35 - sideways * 0.45
  brush.fill(distance - 0.7, palette.slate * 0.5, 0.85)
  brush.fill(distance, rock * light)
  brush.fill(
    (distance + 1.6).abs() - 0.3,
    palette.gilt,
    smoothstep(0.1, -0.3, sideways) * altitude * 0.7,
  )
}
