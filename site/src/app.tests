// These tests open the page on a GPU, and look for each kind of thing in the picture.
import math { tau }
import shading { Vec2, direction, sin }
import test_tabs { BrowserTab, TestColor, css, open_tab, wait }
import ./court/edicts
import ./court/rings { Strength }
import ./land/course { Course }
import ./land/sites { great_pass }
import ./land/surveyor
import ./land/terrain { Terrain }
import ./lots { falling_on }
import ./paint/drifters
import ./paint/fireworks
import ./paint/flags
import ./paint/marks
import ./paint/riders { Horseman }
import ./paint/scenery
import ./rules/mosaic { Mosaic }
import ./rules/network { Site }
import ./testing/empires { site_named, spot_of }
import ./testing/hands { click_on, drag_between, mouse, point_to, sketch_road }
import ./testing/pixels {
  color_at, glaze_at, is_dark_red, is_gold, is_gray, is_orange, is_paving, is_purple, is_red,
  is_slate, is_water, mosaic_at, route_color,
}
import ./testing/places { on_canvas }
import ./testing/tabs { open_undrawn, open_world, pass_time, skip_ahead }

with test_tabs

fn river_at(land: Terrain, y: F32) -> Vec2 { vec2(-land.across_river(vec2(0, y)), y) }

test "the sea, the river, the mountains and the trees are painted where they lie" {
  set_time_limit(1200s)
  tab = open_world()
  empire = World(1).empire
  land = empire.atlas.terrain
  expect is_water(color_at(tab, vec2(1150, 960)))

  // A streak of foam may cover one point of the river.
  expect [20, 60, 100].count(y => is_water(color_at(tab, river_at(land, F32(y))))) >= 2
  expect not is_water(color_at(tab, river_at(land, 20) + vec2(25, 0)))

  shown = scenery.clear_for(scenery.plant(empire.atlas), empire.atlas, empire.network.roads)
    .filter(feature => 50 < feature.foot.x < 1350 and 150 < feature.foot.y < 950)
  peak =
    shown.last_where(feature => feature.kind == :peak and feature.size.y > 80) else panic("no peak")
  rock = color_at(tab, peak.foot - vec2(0, peak.size.y * 0.7))
  expect rock.b > rock.r + 50

  tree = shown.last_where(feature => feature.kind == :blossom) else panic("no blossom")
  petals = color_at(tab, tree.foot - vec2(0, tree.size.y * 0.65))
  expect petals.r > petals.g + 40 and petals.b > petals.g
}

test "each site has its own kind of roof, and the roads are paved" {
  set_time_limit(1200s)
  tab = open_world()
  empire = World(1).empire
  atlas = empire.atlas
  expect is_gold(color_at(tab, atlas.at(0) - vec2(0, 16)))
  expect is_red(color_at(tab, atlas.at(4) - vec2(0, 15)))
  expect is_slate(color_at(tab, atlas.at(12) - vec2(0, 15)))
  expect is_slate(color_at(tab, atlas.at(60) - vec2(0, 5)))

  // The bridge nearest the sea has planks where the river would be.
  bridged = empire.network.roads
      .filter(road => atlas.crosses_river(road.a, road.b))
      .map(road => Course.between(atlas, road.a, road.b))
      .max_by(course => course.point(0.5).y.to_int_clamped())
    else panic("there's no bridge")
  midstream = List
      .filled_by(100, step => bridged.point(F32(step) / 100))
      .first_where(at => atlas.terrain.across_river(at).abs() < 2)
    else panic("it misses the river")
  planks = color_at(tab, midstream)
  expect planks.r > planks.b + 60 and not is_paving(planks)

  // The roads along the bottom of the map are the ones that no rider is on.
  quiet = empire.network.roads.filter(
    road => min(atlas.at(road.a).y, atlas.at(road.b).y) > 860
      and not atlas.crosses_river(road.a, road.b)
  )
  expect quiet.size > 0
  for road in quiet {
    expect is_paving(color_at(tab, Course.between(atlas, road.a, road.b).point(0.5)))
  }
}

test "towns fly the edict, over one small copy for each route" {
  set_time_limit(1200s)
  tab = open_world()
  empire = World(1).empire
  expect mosaic_at(tab, empire.atlas.places[0].flag()) == empire.edict.picture
  expect mosaic_at(tab, empire.atlas.places[4].flag()) == empire.edict.picture

  // Each copy has the carp's red in its middle, and the highlands have only two.
  slots = flags.slots_under(empire.atlas.places[4].flag(), [])
  expect slots.map(slot => glaze_at(tab, slot.center - vec2(1, 3)) == :vermilion)
    == [true, true, false]
}

test "riders carry the edict along the roads" {
  set_time_limit(1200s)
  tab = open_world()
  var empire = World(1).empire
  empire.step(2.0 / 60.0)  // The page has drawn two frames.
  in_the_open = empire.riders()
    .filter(rider => 0.3 < rider.progress < 0.7)
    .map(rider => Horseman.of(rider, empire.atlas))

  // The fox's blot covers the carp's belly.
  seen = in_the_open.filter(horseman => {
    belly = glaze_at(tab, horseman.middle_of_banner() + vec2(0, 2))
    belly == (if horseman.is_true { :vermilion } else { :ink })
  })

  // One or two may be behind a flag or another rider.
  expect seen.size >= max(in_the_open.size - 2, 4) and seen.any(horseman => not horseman.is_true)
}

test "the fox sits by the house that she has smudged, until she's sent away" {
  set_time_limit(1200s)
  tab = open_world()
  world = World(1)
  fur = (world.fox else panic("there's no fox")).at + vec2(-3, -9)
  (blot, marches) =
    (world.empire.atlas.at(great_pass) + vec2(0, 15), world.empire.atlas.at(2) + vec2(0, 40))
  skip_ahead(tab, 2s)
  expect is_orange(color_at(tab, fur))
  expect is_purple(color_at(tab, blot)) and is_purple(color_at(tab, marches))

  tab.click("Let the fox do the smudging")
  skip_ahead(tab, 14s)
  expect not is_orange(color_at(tab, fur))
  expect not is_purple(color_at(tab, blot)) and not is_purple(color_at(tab, marches))
}

test "a smudge at the only pass stains a region, and one at either of two leaves gaps" {
  set_time_limit(1200s)
  tab = open_world()
  atlas = World(1).empire.atlas
  (marches, highlands) = (atlas.at(2) + vec2(0, 40), atlas.at(5) + vec2(0, 40))
  expect not is_gray(color_at(tab, highlands))

  // The first click sends the fox away, and cleans the great pass.
  click_on(tab, atlas.at(great_pass + 1))
  click_on(tab, atlas.at(great_pass))
  skip_ahead(tab, 16s)
  expect is_purple(color_at(tab, atlas.at(great_pass) + vec2(0, 15)))
  expect is_purple(color_at(tab, marches)) and is_gray(color_at(tab, highlands))

  edict = edicts.all[0].picture
  blot = edicts.fault_of(great_pass, :smudge).marks
  flown = mosaic_at(tab, atlas.places[2].flag())
  for tile, glaze in flown.tiles { expect glaze == (blot[tile] else edict.tiles[tile]) }

  other_blot = edicts.fault_of(great_pass + 1, :smudge).marks
  for tile, glaze in mosaic_at(tab, atlas.places[5].flag()).tiles {
    expect glaze == (if other_blot[tile] is none { edict.tiles[tile] } else { :bare })
  }

  // Under that flag hang the two copies that disagreed, and just one of them has ink on it.
  inked = flags.slots_under(atlas.places[5].flag(), [])[..2]
    .count(slot => mosaic_at(tab, slot.center, width: 16).tiles.count(glaze => glaze == :ink) >= 5)
  expect inked == 1
}

// Whether any of several points along a road has this route's color. A rider may hide some.
fn has_ribbon(tab: BrowserTab, course: Course, route: Size) -> Bool {
  [3, 4, 5, 6, 7].any(tenths => route_color(color_at(tab, course.point(F32(tenths) / 10))) == route)
}

// The colors at 24 points on a house's ring.
fn colors_round(tab: BrowserTab, house: Vec2) -> List<TestColor> {
  List
    .filled_by(24, turn => house - vec2(0, 5) + direction(F32(turn) * 0.26) * marks.ring_radius)
    .map(at => color_at(tab, at))
}

fn red_points_round(tab: BrowserTab, house: Vec2) -> Int { colors_round(tab, house).count(is_red) }

fn has_bold_ring(tab: BrowserTab, house: Vec2) -> Bool { red_points_round(tab, house) == 24 }

test "choosing a province colors each of its routes, and rings its bottleneck" {
  set_time_limit(1200s)
  tab = open_world()
  empire = World(1).empire
  atlas = empire.atlas
  expect has_bold_ring(tab, atlas.at(great_pass))

  // The highlands are chosen by their land, and a province with three routes by its name.
  click_on(tab, atlas.at(4) + vec2(-45, 10))
  wait(20ms)
  expect not has_bold_ring(tab, atlas.at(great_pass))
  expect red_points_round(tab, atlas.at(great_pass)) >= 4  // It keeps a dashed ring.
  expect empire.province(4).plan.bottleneck.map(house => has_bold_ring(tab, atlas.at(house)))
    == [true, true]

  tab.click(atlas.places[9].name)
  wait(20ms)
  routes = empire.province(9).plan.routes
  expect routes.size == 3
  for index, houses in routes {
    expect has_ribbon(tab, Course.between(atlas, houses[0], houses[1]), index)
    expect has_ribbon(tab, Course.between(atlas, houses[houses.size - 1], 9), index)
  }
}

// The ring that's painted round a house of the first empire: all red, dark red, or dashed.
fn ring_round(tab: BrowserTab, name: Str) -> Strength? {
  atlas = World(1).empire.atlas
  colors = colors_round(tab, spot_of(atlas, name))
  if colors.all(is_red) { return :bold }
  if colors.count(is_dark_red) >= 18 { return :middling }
  if colors.count(is_red) >= 7 { :faint } else { none }
}

test "the three kinds of ring can be told apart, on a wide screen and on a phone" {
  set_time_limit(1200s)
  (width, height, pixel_ratio) = each((1328, 720, 1.0), (390, 800, 1.0), (390, 800, 2.0))
  tab = open_world()
  tab.resize(width, height, pixel_ratio: pixel_ratio)
  tab.click("Goldreed")
  wait(50ms)
  expect ring_round(tab, "Thunder Pass") == :bold and ring_round(tab, "Old Heron House") is none
  for name in ["Old Ox House", "Silver Bell House", "Red Plum House", "White Kettle House"] {
    expect ring_round(tab, name) == :middling
  }

  for name in [
    "Goose Pass", "Needle Pass", "Little Bell House", "Old Gourd House", "Blue Moth House",
    "Old Bell House",
  ] {
    expect ring_round(tab, name) == :faint
  }
}

test "the rings follow a change of roads at once, while paused" {
  set_time_limit(1200s)
  (tab, atlas) = (open_world(), World(1).empire.atlas)
  tab.click("Pause")
  drag_between(tab, atlas, "Thunder Pass", "Little Kettle House")
  drag_between(tab, atlas, "Thunder Pass", "Old Gourd House")
  wait(20ms)
  expect ring_round(tab, "Old Heron House") == :bold
    and ring_round(tab, "Thunder Pass") == :middling

  tab.click("Oxbow")
  wait(20ms)
  expect ring_round(tab, "Old Heron House") == :faint and ring_round(tab, "Thunder Pass") == :faint
}

test "the panel reports on the empire and the chosen province, as a forger does his work" {
  set_time_limit(1200s)
  tab = open_world()
  atlas = World(1).empire.atlas
  expect tab.texts(css("h2")) == ["“Spare the carp”", atlas.places[2].name]
  expect tab.texts(css(".tally")) == ["7 of 10 fly a true edict", "3 of 10 have three roads"]
  expect tab.texts(css(".province p"))
    == ["It believes 17 false tiles.", "Only one route. It's at the mercy of"]
  expect tab.count(css(".copy.missing")) == 2

  tab.click(atlas.places[great_pass].name)
  expect tab.texts(css(".faulty")) == ["0 of 5 faulty"]
  tab.click("Forge")
  tab.click(atlas.places[great_pass].name)
  tab.click("Pause")
  skip_ahead(tab, 12s)
  expect tab.texts(css(".faulty")) == ["1 of 5 faulty"]
  expect tab.texts(css(".belief")) == ["It believes 17 false tiles."]
  expect glaze_at(tab, atlas.at(great_pass) - vec2(0, 51)) == :ivory  // This is the forger's skull.

  tab.click("Fast")
  skip_ahead(tab, 4s)
  expect tab.texts(css(".belief")) == ["It believes 63 false tiles."]
  expect tab.attribute(css(".vote > svg rect:first-child"), "fill") == "rgb(148 39 208)"
  expect tab.attribute(css(".edict rect:first-child"), "fill") == "rgb(165 219 232)"
}

fn colors_along(tab: BrowserTab, course: Course) -> List<TestColor> {
  List.filled_by(9, step => color_at(tab, course.point(0.42 + F32(step) * 0.02)))
}

test "a drag sketches a road over the mountains, builds it, and tears it up" {
  set_time_limit(1200s)
  tab = open_world()
  empire = World(1).empire
  (atlas, stone) = (empire.atlas, empire.network.stone)
  trail =
    atlas.trails.first_where(one => atlas.crosses_mountains(one.a, one.b)) else panic("no trail")
  course = Course.between(atlas, trail.a, trail.b)
  expect colors_along(tab, course).count(color => is_paving(color) or is_gold(color)) == 0

  sketch_road(tab, course.from, course.to)
  expect colors_along(tab, course).count(is_gold) >= 4
  expect tab.texts(css(".hint")) == ["Let go to build this road, for {trail.cost} stone."]
  tab.pointer_up()
  tab.click("Pause")
  skip_ahead(tab, 5s)
  expect colors_along(tab, course).count(is_paving) >= 7
  expect tab.texts(css(".stock")) == ["1 of 5 faulty", "{stone - trail.cost} in store"]

  sketch_road(tab, course.to, course.from)
  expect colors_along(tab, course).count(is_red) >= 4
  tab.pointer_up()
  wait(300ms)
  expect colors_along(tab, course).count(is_paving) == 0
  expect tab.texts(css(".stone")) == ["{stone} in store"]
}

test "the surveyor's roads free a province from the smudged pass" {
  set_time_limit(1200s)
  tab = open_world()
  empire = World(1).empire
  tab.click("Let the fox do the smudging")
  click_on(tab, empire.atlas.at(great_pass))
  expect tab.has_text(css(".hint"), "at its mercy. Click to clean it.")
  cost = surveyor.cost_of(surveyor.roads_needed(empire.atlas, empire.network, 2) else [])
  tab.click("Surveyor's roads: {cost} stone")
  skip_ahead(tab, 16s)
  expect tab.texts(css(".province p")) == [
    "It flies the exact edict, in spite of 1 bad copy.",
    "Three independent routes, so no single house can mislead it.",
  ]
  expect mosaic_at(tab, empire.atlas.places[2].flag()) == empire.edict.picture
  expect tab.texts(css(".stone")) == ["{empire.network.stone - cost} in store"]
  expect tab.is_disabled("No roads to survey")
}

test "the wheel zooms in, a drag on open land pans, and 0 shows the whole map again" {
  set_time_limit(1200s)
  tab = open_world()
  empire = World(1).empire
  (flag, name) = (empire.atlas.places[9].flag(), empire.atlas.places[9].name)
  before = tab.bounding_box(name)
  point_to(tab, flag)
  tab.scroll_by(css("canvas"), 0.0, -400.0)
  zoomed = tab.bounding_box(name)
  expect zoomed.y > before.y + 20.0

  mouse.drag(tab, vec2(900, 700), vec2(850, 670))
  wait(20ms)
  panned = tab.bounding_box(name)
  expect (panned.x - zoomed.x + 50.0).abs() < 1.0 and (panned.y - zoomed.y + 30.0).abs() < 1.0
  expect mosaic_at(tab, flag) != empire.edict.picture

  tab.press("0")
  wait(20ms)
  expect tab.bounding_box(name) == before and mosaic_at(tab, flag) == empire.edict.picture
}

fn brightness(color: TestColor) -> Int { color.r + color.g + color.b }

test "junks sail by day, and at night the land is dark but for its lanterns and flags" {
  set_time_limit(1200s)
  tab = open_world()
  empire = World(1).empire
  junk = drifters.junks(empire.atlas.terrain, empire.time)[0]
  expect is_red(color_at(tab, junk.at + vec2(4 * junk.facing, -15)))

  (field, yard) = (vec2(1080, 20), empire.atlas.at(7) + vec2(-42, 5))
  by_day = brightness(color_at(tab, field))
  tab.click("Let the fox do the smudging")
  tab.click("Fast")
  skip_ahead(tab, 40s)
  expect brightness(color_at(tab, field)) < by_day * 2 / 3
  lit = color_at(tab, yard)
  expect lit.r > lit.b + 20
  expect mosaic_at(tab, empire.atlas.places[7].flag()) == edicts.all[3].picture
}

test "an edict that the player lays is flown by the capital, and then by the provinces" {
  set_time_limit(1200s)
  tab = open_world()
  places = World(1).empire.atlas.places
  tab.set_gpu_drawing(false)
  for step in ["Lay your own edict", "jade", "Fill", "gold", "Row 2, column 3", "Send"] {
    tab.click(step)
  }

  var laid = Mosaic.plain(:jade)
  laid.tiles[10] = :gold

  skip_ahead(tab, 1s)
  expect tab.texts(css(".edict h2")) == ["“Do as I say”"]
  expect tab.has_text(css(".belief"), "A newer one is on its way.")
  expect mosaic_at(tab, places[0].flag()) == laid and mosaic_at(tab, places[9].flag()) != laid

  skip_ahead(tab, 14s)
  expect mosaic_at(tab, places[9].flag()) == laid
}

// The seats whose land is painted like this, just below the town.
fn seats_where(tab: BrowserTab, is_so: fn(TestColor) -> Bool) -> List<Int> {
  atlas = World(1).empire.atlas
  List
    .filled_by(10, index => index + 1)
    .filter(seat => is_so(color_at(tab, atlas.at(seat) + vec2(0, 40))))
}

test "an all-purple edict stains no land, until a forger changes it" {
  set_time_limit(1200s)
  tab = open_undrawn()
  atlas = World(1).empire.atlas
  for step in ["Let the fox do the smudging", "Lay your own edict", "ink", "Fill", "Send"] {
    tab.click(step)
  }

  skip_ahead(tab, 1m)
  for town in 0..=10 {
    expect mosaic_at(tab, atlas.places[town].flag()) == Mosaic.plain(:ink)
  }

  expect seats_where(tab, is_purple).is_empty() and seats_where(tab, is_gray).is_empty()

  click_on(tab, atlas.at(great_pass))
  skip_ahead(tab, 2s)
  expect is_purple(color_at(tab, atlas.at(great_pass) + vec2(0, 15)))

  tab.click("Forge")
  for _ in 0..2 { click_on(tab, atlas.at(great_pass)) }
  skip_ahead(tab, 16s)
  expect seats_where(tab, is_purple) == [1, 2, 3]
  skull = edicts.fault_of(great_pass, :forgery).marks
  for seat in 1..=3 {
    for tile, glaze in mosaic_at(tab, atlas.places[seat].flag()).tiles {
      expect skull[tile] == glaze
    }
  }
}

test "riders under a true purple banner wear red, even past a smudged house" {
  set_time_limit(1200s)
  tab = open_undrawn()
  var world = World(1)
  atlas = world.empire.atlas

  // This world keeps step with the page's. After four frames, no edict is due just on a later one.
  wait(20ms)
  world.step(4.0 / 60.0)
  for step in ["Pause", "Lay your own edict", "ink", "Fill", "Send"] { tab.click(step) }
  world.empire.decree(Mosaic.plain(:ink))

  // Play starts on a whole second, so that there are 80 whole frames.
  pass_time(tab, 930ms)
  tab.click("Play")
  wait(20s)
  for _ in 0..80 { world.step(0.25) }
  tab.click("Pause")
  tab.resize(1328, 720, pixel_ratio: 2.0)  // A robe is only three pixels wide.
  skip_ahead(tab, 0s)

  in_the_open = world.empire.riders()
    .filter(rider => 0.3 < rider.progress < 0.7)
    .map(rider => Horseman.of(rider, atlas))
    .filter(horseman => atlas.places[..11].all(town => (town.flag() - horseman.at).length() > 70))
  for horseman in in_the_open {
    robe = vec2(0.5 * horseman.facing, -11.5 - sin(horseman.stride) * 0.9)
    expect is_red(color_at(tab, horseman.at + robe * horseman.scale))
    expect glaze_at(tab, horseman.middle_of_banner()) == :ink
  }

  expect in_the_open.size >= 4 and world.empire.mischief.has(great_pass)
  expect in_the_open.any(horseman => horseman.at.x < atlas.at(great_pass).x)
}

test "finishing every province sets off fireworks, and a new empire starts over" {
  set_time_limit(1200s)
  tab = open_world()
  places = World(1).empire.atlas.places
  tab.set_gpu_drawing(false)
  for seat in 1..=10 {
    tab.click(places[seat].name)
    if tab.is_enabled(css("button.primary")) { tab.click(css("button.primary")) }
  }

  skip_ahead(tab, 1s)
  expect tab.texts(css(".tally"))[1] == "10 of 10 have three roads"
  expect tab.has_text(css(".hint"), "Three roads to every province!")

  // The first burst is red, and one of its rays points straight to the right.
  burst = fireworks.bursts([places[0].flag()], 1.25)[0]
  expect List
      .filled_by(12, step => burst.center + vec2(36 + F32(step) * 2, 4))
      .count(at => is_red(color_at(tab, at)))
    >= 4

  names = tab.texts(css(".label"))
  tab.click("New empire")
  tab.click("Found a new one")
  skip_ahead(tab, 1s)
  expect tab.texts(css(".label")) != names and tab.has_text(css(".hint"), "Red rings")

  // The picture has moved with the names, each of which is just below its town's red roofs.
  for label in tab.bounding_boxes(css(".label")) {
    expect is_red(tab.color_at(css("canvas"), label.x + label.width / 2.0, label.y - 30.0 * 0.72))
  }
}

test "a hunt that starts while paused leaves no fox and no purple house, and seals the scrolls"
    with Lots = falling_on("Green Drum House") {
  set_time_limit(1200s)
  tab = open_undrawn()
  var world = World(1)
  world.step(2.0 / 60.0)  // The page has drawn two frames.
  atlas = world.empire.atlas
  tab.click("Pause")
  tab.click("Hunt a hidden scribe")
  tab.resize(1328, 720, pixel_ratio: 2.0)  // A seal is only three pixels wide.
  skip_ahead(tab, 1s)
  expect not is_orange(color_at(tab, (world.fox else panic("there's no fox")).at + vec2(-3, -9)))
  expect is_slate(color_at(tab, atlas.at(great_pass) - vec2(0, 15)))
  expect is_slate(color_at(tab, spot_of(atlas, "Green Drum House") - vec2(0, 5)))
  expect mosaic_at(tab, atlas.places[2].flag()).tiles.has(:ink)

  // Even those who carry the fox's blot wear red, under a scroll's seal.
  in_the_open = world.empire.riders()
    .filter(rider => 0.3 < rider.progress < 0.7)
    .map(rider => Horseman.of(rider, atlas))
  sealed = in_the_open.filter(horseman => {
    (turned, bob) = (vec2(horseman.facing, 1) * horseman.scale, vec2(0, sin(horseman.stride) * 0.9))
    [vec2(0.5, -11.5), vec2(-4.5, -27)].all(
      at => is_red(color_at(tab, horseman.at + (at - bob) * turned))
    )
  })

  expect sealed.size >= max(in_the_open.size - 2, 4)
    and sealed.any(horseman => not horseman.is_true)
}

// These fall on each of some houses in turn.
data LotsInTurn { scribes: List<Site> }

LotsInTurn is Lots {
  fn house(edit self, _places: [Site]) -> Site { @scribes.remove(0) }

  fn blot(self) -> Size { 7 }
}

// One edict's copy is spoiled between these two if he's in the first, and true if he's in the
// other.
fn drum_houses() -> List<Site> {
  ["Green Drum House", "Black Drum House"].map(name => site_named(World(1).empire.atlas, name))
}

// Starts a hunt, and looks at it for some moments by day and by night. It gives the page's words
// and the two houses' hints, and the colors over those houses and the road between them.
fn watch_the_drum_houses() -> (List<Text>, List<TestColor>) {
  (tab, atlas, houses) = (open_undrawn(), World(1).empire.atlas, drum_houses())
  road = Course.between(atlas, houses[0], houses[1])
  var words = List<Text>(), colors = List<TestColor>()
  tab.click("Hunt a hidden scribe")
  tab.click("Oxbow")
  for gap in [30s, 1s, 1s, 80s, 1s, 1s] {
    skip_ahead(tab, gap)
    for house in houses {
      point_to(tab, atlas.at(house))
      words.push(tab.screen())
    }

    for step in 0..=16 {
      for height in [5, 13, 31] {
        colors.push(color_at(tab, road.point(F32(step) / 16) - vec2(0, F32(height))))
      }
    }
  }

  tab.close()
  wait(150ms)  // The next tab opens on a whole second too, so that its frames fall the same way.
  (words, colors)
}

test "two houses that the copies can't tell apart give the same page and picture, day and night"
    with Lots = LotsInTurn { scribes: drum_houses() } {
  set_time_limit(1200s)
  (words, colors) = watch_the_drum_houses()
  (other_words, other_colors) = watch_the_drum_houses()
  expect words == other_words and words[0].contains("2 suspects")
  expect colors == other_colors
}

// The houses that have a suspect's mark on them, in alphabetical order.
fn marked(tab: BrowserTab) -> List<Text> {
  boxes = tab.bounding_boxes(css(".suspect"))
  under_a_mark = World(1).empire.atlas.places.filter(place => {
    at = on_canvas(tab, place.at - vec2(0, 10))
    boxes.any(box => box.x < at.x < box.x + box.width and box.y < at.y < box.y + box.height)
  })

  under_a_mark.map(place => place.name).sorted()
}

test "on a phone, a suspect shows both its mark and its ring, and a cleared house only its ring"
    with Lots = falling_on("Red Plum House") {
  set_time_limit(1200s)
  tab = open_undrawn()
  tab.resize(390, 800)
  tab.click("Hunt a hidden scribe")
  wait(20ms)
  expect marked(tab).size == 43
  pass_time(tab, 5s)
  for step in ["Lay your own edict", "jade", "Fill", "Send", "Goldreed"] { tab.click(step) }
  skip_ahead(tab, 1m)

  suspected: List<Text> = ["Red Plum House", "Silver Bell House", "White Kettle House"]
  expect tab.texts(css(".suspects button")) == suspected and marked(tab) == suspected
  expect tab.is_disabled("Old Ox House") and ring_round(tab, "Old Ox House") == :middling
  for name in suspected { expect ring_round(tab, name) == :middling }

  // A mark is large enough to see, and its corners stop short of the ring.
  scale = 390.0 / 1400.0
  expect tab.bounding_boxes(css(".suspect"))
    .all(box => 14.0 <= box.width < 2.0 * F64(marks.ring_radius) * scale)
  expect not tab.overflows_horizontally(css("aside"))

  tab.click("Give up")
  expect tab.count(css(".suspect")) == 0
}

// How many of the four arrows are painted round a house.
fn arrows_round(tab: BrowserTab, house: Vec2) -> Int {
  [vec2(1, 1), vec2(1, -1), vec2(-1, 1), vec2(-1, -1)].count(
    corner => is_gold(color_at(tab, house - vec2(0, 5) + corner * 31))
  )
}

// Whether the first of a catch's bursts is painted, as it is after 1.25 seconds.
fn has_fireworks(tab: BrowserTab, house: Vec2) -> Bool {
  burst = fireworks.for_a_catch(house, 1.25)[0]
  rays = List.filled_by(18, ray => burst.center + vec2(0, 4) + direction(F32(ray) * tau / 18) * 49)
  rays.count(at => is_red(color_at(tab, at))) >= 9
}

test "arrows point out his house until another is spoiled, with fireworks only if he's caught"
    with Lots = falling_on("Gray Hare House") {
  set_time_limit(1200s)
  (tab, atlas) = (open_undrawn(), World(1).empire.atlas)
  (accused, is_caught) = each(("Gray Hare House", true), ("Blue Carp House", false))
  house = spot_of(atlas, "Gray Hare House")
  tab.click("Hunt a hidden scribe")
  pass_time(tab, 1m)
  tab.click("Pause")
  click_on(tab, spot_of(atlas, accused))
  tab.click("Accuse")
  skip_ahead(tab, 1s)
  expect has_fireworks(tab, house) == is_caught

  skip_ahead(tab, 7s)
  expect arrows_round(tab, house) == 4 and not has_fireworks(tab, house)
  expect is_slate(color_at(tab, house - vec2(0, 5)))

  click_on(tab, atlas.at(60))
  skip_ahead(tab, 0s)
  expect arrows_round(tab, house) == 0
}

test "the end of a hunt is brought into view, on a zoomed map and in a phone's panel"
    with Lots = falling_on("Gray Hare House") {
  set_time_limit(1200s)
  tab = open_undrawn()
  tab.resize(390, 800)
  tab.click("Hunt a hidden scribe")
  tab.scroll_by(css("aside"), 0.0, -5000.0)
  for _ in 0..3 { tab.press("+") }
  wait(500ms)

  // His house is beside Cinnabar's name. The keyboard accuses one that's far from it.
  map = tab.bounding_box(css("canvas"))
  expect not tab.bounding_box("Cinnabar").overlaps(map)
  tab.press_in(css(".cursor"), "right")
  tab.press("enter")
  tab.press_in("Accuse", "enter")
  wait(500ms)
  expect tab.bounding_box("Map cursor, on Gray Hare House").overlaps(map)
  words = tab.bounding_box(css(".outcome"))
  expect words.y >= map.height and words.y + words.height <= 801.0
}

test "the player's work outlasts a lost GPU" {
  set_time_limit(1200s)
  tab = open_world()
  house = World(1).empire.atlas.at(60)
  click_on(tab, house)
  tab.lose_gpu(missing_for: 1s)
  skip_ahead(tab, 5s)
  expect is_purple(color_at(tab, house + vec2(0, 15)))
}

test "a browser with no GPU is told so" {
  expect open_tab("/").is_visible("This page needs WebGPU.")
}
