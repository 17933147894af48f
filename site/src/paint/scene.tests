// These tests open the page on a GPU, and look for the land and all that lives on it.
import shading { Vec2, vec2 }
import test_tabs { TestColor }
import ../court/edicts
import ../land/sites { great_pass }
import ../land/terrain { Terrain }
import ../testing/pixels {
  color_at, glaze_at, horsemen_in_the_open, is_gold, is_orange, is_paving, is_purple, is_red,
  is_slate, is_water, mosaic_at,
}
import ../testing/tabs { open_world, skip_ahead }

with test_tabs

fn river_at(land: Terrain, y: F32) -> Vec2 { vec2(-land.across_river(vec2(0, y)), y) }

fn brightness(color: TestColor) -> Int { color.r + color.g + color.b }

test "the sea, the river, the mountains and the trees are painted where they lie" {
  set_time_limit(1200s)
  tab = open_world()
  empire = World(1).empire
  land = empire.atlas.terrain
  expect is_water(color_at(tab, vec2(1150, 960)))

  // A streak of foam may cover one point of the river.
  expect [20, 60, 100].count(y => is_water(color_at(tab, river_at(land, F32(y))))) >= 2
  expect not is_water(color_at(tab, river_at(land, 20) + vec2(25, 0)))

  shown = scenery.clear_for(scenery.plant(empire.atlas), empire.atlas, empire.network.roads)
    .filter(feature => 50 < feature.foot.x < 1350 and 150 < feature.foot.y < 950)
  peak =
    shown.last_where(feature => feature.kind == :peak and feature.size.y > 80) else panic("no peak")
  rock = color_at(tab, peak.foot - vec2(0, peak.size.y * 0.7))
  expect rock.b > rock.r + 50

  tree = shown.last_where(feature => feature.kind == :blossom) else panic("no blossom")
  petals = color_at(tab, tree.foot - vec2(0, tree.size.y * 0.65))
  expect petals.r > petals.g + 40 and petals.b > petals.g
}

test "each site has its own kind of roof, and the roads are paved" {
  set_time_limit(1200s)
  tab = open_world()
  empire = World(1).empire
  atlas = empire.atlas
  expect is_gold(color_at(tab, atlas.at(0) - vec2(0, 16)))
  expect is_red(color_at(tab, atlas.at(4) - vec2(0, 15)))
  expect is_slate(color_at(tab, atlas.at(12) - vec2(0, 15)))
  expect is_slate(color_at(tab, atlas.at(60) - vec2(0, 5)))

  // The bridge nearest the sea has planks where the river would be.
  bridged = empire.network.roads
      .filter(road => atlas.crosses_river(road.a, road.b))
      .map(road => Course.between(atlas, road.a, road.b))
      .max_by(course => course.point(0.5).y.to_int_clamped())
    else panic("there's no bridge")
  midstream = List
      .filled_by(100, step => bridged.point(F32(step) / 100))
      .first_where(at => atlas.terrain.across_river(at).abs() < 2)
    else panic("it misses the river")
  planks = color_at(tab, midstream)
  expect planks.r > planks.b + 60 and not is_paving(planks)

  // The roads along the bottom of the map are the ones that no rider is on.
  quiet = empire.network.roads.filter(
    road => min(atlas.at(road.a).y, atlas.at(road.b).y) > 860
      and not atlas.crosses_river(road.a, road.b)
  )
  expect quiet.size > 0
  for road in quiet {
    expect is_paving(color_at(tab, Course.between(atlas, road.a, road.b).point(0.5)))
  }
}

test "towns fly the edict, over one small copy for each route" {
  set_time_limit(1200s)
  tab = open_world()
  empire = World(1).empire
  expect mosaic_at(tab, empire.atlas.places[0].flag()) == empire.edict.picture
  expect mosaic_at(tab, empire.atlas.places[4].flag()) == empire.edict.picture

  // Each copy has the carp's red in its middle, and the highlands have only two.
  slots = flags.slots_under(empire.atlas.places[4].flag(), [])
  expect slots.map(slot => glaze_at(tab, slot.center - vec2(1, 3)) == :vermilion)
    == [true, true, false]
}

test "riders carry the edict along the roads" {
  set_time_limit(1200s)
  tab = open_world()
  var empire = World(1).empire
  empire.step(2.0 / 60.0)  // The page has drawn two frames.
  in_the_open = horsemen_in_the_open(empire)

  // The fox's blot covers the carp's belly.
  seen = in_the_open.filter(horseman => {
    belly = glaze_at(tab, horseman.middle_of_banner() + vec2(0, 2))
    belly == (if horseman.is_true { :vermilion } else { :ink })
  })

  // One or two may be behind a flag or another rider.
  expect seen.size >= max(in_the_open.size - 2, 4) and seen.any(horseman => not horseman.is_true)
}

test "the fox sits by the house that she has smudged, until she's sent away" {
  set_time_limit(1200s)
  tab = open_world()
  world = World(1)
  fur = (world.fox else panic("there's no fox")).at + vec2(-3, -9)
  (blot, marches) =
    (world.empire.atlas.at(great_pass) + vec2(0, 15), world.empire.atlas.at(2) + vec2(0, 40))
  skip_ahead(tab, 2s)
  expect is_orange(color_at(tab, fur))
  expect is_purple(color_at(tab, blot)) and is_purple(color_at(tab, marches))

  tab.click("Let the fox do the smudging")
  skip_ahead(tab, 14s)
  expect not is_orange(color_at(tab, fur))
  expect not is_purple(color_at(tab, blot)) and not is_purple(color_at(tab, marches))
}

test "junks sail by day, and at night the land is dark but for its lanterns and flags" {
  set_time_limit(1200s)
  tab = open_world()
  empire = World(1).empire
  junk = drifters.junks(empire.atlas.terrain, empire.time)[0]
  expect is_red(color_at(tab, junk.at + vec2(4 * junk.facing, -15)))

  (field, yard) = (vec2(1080, 20), empire.atlas.at(7) + vec2(-42, 5))
  by_day = brightness(color_at(tab, field))
  tab.click("Let the fox do the smudging")
  tab.click("Fast")
  skip_ahead(tab, 40s)
  expect brightness(color_at(tab, field)) < by_day * 2 / 3
  lit = color_at(tab, yard)
  expect lit.r > lit.b + 20
  expect mosaic_at(tab, empire.atlas.places[7].flag()) == edicts.all[3].picture
}
