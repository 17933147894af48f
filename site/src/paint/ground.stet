// The ground: silk washed with each province's color, the fields, the river and the sea.
import shading {
  Rgb, Vec2, floor, fract, noise, random, rgb, saturate, sin, smoothstep, srgb, vec2,
}
import ../land/atlas { Atlas }
import ../land/terrain { Region, Terrain }
import ../rules/scribes { Verdict }
import ./brush { Brush, Easel, approach, coverage, mottle }
import ./palette

// The land that's ruled from one town. Ink spreads over it while it's misled, and fog while its
// flag has gaps. `ink` and `fog` run from 0 to 1.
pub data Domain { town: Vec2, region: Region, tint: Rgb, ink: F32 = 0, fog: F32 = 0 }

const tints: [Rgb; _] = [
  srgb(0xf5c451), srgb(0xa9c48a), srgb(0xe8b58c), srgb(0x9cc7a8), srgb(0xd9cf7a), srgb(0x9fc5b8),
  srgb(0xeab49b), srgb(0xb4cc86), srgb(0xcfd08a), srgb(0xa3c9a0), srgb(0xebbd8e),
]

pub fn Domain.of(atlas: Atlas, site: Size) -> Domain {
  Domain { town: atlas.at(site), region: atlas.terrain.region(atlas.at(site)), tint: tints[site] }
}

pub fn Domain.show(edit self, verdict: Verdict, seconds: F32) {
  @ink = approach(@ink, verdict == :misled, seconds / 2.5)
  @fog = approach(@fog, verdict is :unsure | :cut_off, seconds / 2.5)
}

pub fn color_at(at: Vec2, land: Terrain, domains: [Domain], easel: Easel) -> Rgb {
  var brush = easel.brush()
  grain = mottle(at / 90 + land.offset)
  brush.wash(palette.silk.mix(palette.old_silk, smoothstep(0.3, 0.8, grain)), 1)
  lushness = noise(at / 210 + land.offset) + smoothstep(110, 0, land.across_river(at).abs()) * 0.3
  brush.wash(palette.meadow, smoothstep(0.55, 1.15, lushness + grain * 0.3) * 0.6)

  (domain, to_border) = domain_at(at, land, domains)
  paint_domain(edit brush, at, domain, to_border)
  paint_fields(edit brush, at, domain.town)
  paint_belief(edit brush, at, domain, to_border, easel.time)
  paint_foothills(edit brush, at, land)
  paint_water(edit brush, at, land, grain, easel.time)

  weave = noise(at * vec2(0.9, 0.07)) + noise(at * vec2(0.07, 0.9))
  brush.paint.rgb() * (0.96 + weave * 0.04)
}

// A point belongs to the nearest town on its own side of the mountains. Also gives how far it is
// from the border.
fn domain_at(at: Vec2, land: Terrain, domains: [Domain]) -> (Domain, F32) {
  region = land.region(at)
  wandering = terrain.meander(at)
  var owner = domains[0], nearest: F32 = 1e6, second: F32 = 1e6
  for domain in domains {
    if domain.region != region { continue }
    distance = (wandering - domain.town).length()
    second = min(second, max(nearest, distance))
    if distance < nearest { (owner, nearest) = (domain, distance) }
  }

  (owner, min((second - nearest) / 2, land.distance_to_ridge(at)))
}

// A wash gathers at its edge as it dries, which is what marks the borders.
fn paint_domain(edit brush: Brush, at: Vec2, domain: Domain, to_border: F32) {
  brush.wash(domain.tint, 0.2 + smoothstep(30, 0, to_border) * 0.38)
  dashes = smoothstep(-0.3, 0.1, sin(at.x * 0.55) + sin(at.y * 0.55))
  brush.fill(to_border - 0.6, palette.timber, dashes * 0.5)
}

// Both ink and fog creep outward from the town, with a ragged front.
fn paint_belief(edit brush: Brush, at: Vec2, domain: Domain, to_border: F32, time: F32) {
  if domain.ink + domain.fog == 0 { return }
  swirl = mottle(at / 60 + vec2(noise(at / 110 + time * 0.08) * 2, time * 0.03))
  from_town = (at - domain.town).length() + swirl * 130
  inside = min(domain.ink * 470 - from_town, to_border * 2 - swirl * 9)
  pooling = smoothstep(30, 0, inside) * 0.35 + smoothstep(0.25, 0.8, swirl) * 0.55
  brush.wash(palette.thin_ink.mix(palette.spilled_ink, pooling), smoothstep(0, 3, inside) * 0.88)

  fog = smoothstep(0, 60, domain.fog * 520 - from_town) * smoothstep(0, 4, to_border)
  hatching = smoothstep(0.5, 0.9, sin((at.x + at.y) * 0.5 + swirl * 5))
  brush.wash(palette.fog.mix(palette.mist, hatching * 0.4), fog * (0.74 + swirl * 0.2))
}

// A patchwork of plots, which thins out with the distance from the town.
fn paint_fields(edit brush: Brush, at: Vec2, town: Vec2) {
  from_town = (at - town) * vec2(1, 1.5)
  if from_town.length() > 170 { return }
  bent = from_town.rotate(vec2(0.94, 0.34)) + vec2(sin(at.y / 23), sin(at.x / 31)) * 4
  plot = (bent / 19).map(floor)
  luck = random((plot.x * 57 + plot.y * 1031 + town.x).to_int_clamped())
  if (plot + 0.5).length() > 2.4 + luck * 4.6 { return }

  inside = (bent / 19).map(fract)
  edge = (max((inside.x - 0.5).abs(), (inside.y - 0.5).abs()) - 0.44) * 15
  crop = palette.malachite.mix(palette.gilt, 0.15 + fract(luck * 37) * 0.7)
  brush.fill(edge, crop, 0.3 + sin(inside.x * 25) * 0.06)
}

// High ground runs the whole length of each range, even where roads have left no room for peaks.
fn paint_foothills(edit brush: Brush, at: Vec2, land: Terrain) {
  to_ridge = land.distance_to_ridge(at)
  if to_ridge > 60 { return }
  height = smoothstep(52, 0, to_ridge + (mottle(at / vec2(30, 18)) - 0.5) * 44)
    * smoothstep(60, 45, to_ridge)
  terrace = floor(height * 3.9) / 3
  brush.wash(palette.ochre.mix(palette.malachite, terrace), min(terrace * 1.3, 0.75))
  brush.wash(palette.slate, smoothstep(0.22, 0, fract(height * 3.9)) * min(terrace, 0.3))
}

fn paint_water(edit brush: Brush, at: Vec2, land: Terrain, grain: F32, time: F32) {
  offshore = -land.distance_to_coast(at)
  across = land.across_river(at)
  river_width = 6 + max(at.y, 0) * 0.006 + smoothstep(-90, 0, offshore) * 9
  to_bank = min(-offshore, across.abs() - river_width)
  brush.wash(palette.mist, smoothstep(13, 2, to_bank) * 0.4)
  brush.fill(to_bank - 0.9, palette.slate, 0.55)
  if to_bank > 2 { return }

  var water = palette.shallows.mix(
    palette.deeps,
    saturate(smoothstep(-25, 150, offshore) + (grain - 0.5) * 0.3),
  )
  current = smoothstep(0.62, 0.8, noise(vec2(across * 0.45, at.y * 0.045 - time * 0.7)))
  surf = smoothstep(0.8, 0.98, sin(offshore * 0.42 + time * 1.1 + grain * 5))
    * smoothstep(42, 0, offshore)
  foam = if offshore < 0 {
    current * 0.5
  } else {
    surf * 0.55 + swell(at, time) * smoothstep(25, 70, offshore) * 0.2
  }

  brush.fill(to_bank, water.mix(palette.mist, foam))
}

// Rows of overlapping arcs, as waves are drawn on a scroll. Each row rocks from side to side.
fn swell(at: Vec2, time: F32) -> F32 {
  (width, row_height): (F32, F32) = (46, 12)
  var line: F32 = 0
  for behind in 0..3 {
    row = floor(at.y / row_height) + F32(behind)
    x = (fract((at.x + sin(time * 0.6 + row * 0.9) * 4) / width + row * 0.5) - 0.5) * width
    radius = vec2(x, at.y - (row + 1.3) * row_height).length()
    if radius < 29 { line = smoothstep(0.55, 0.95, sin(radius * 1.2)) }
  }

  line
}
