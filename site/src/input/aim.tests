// These tests ask what a point is on where the provinces' names crowd the sites, and then press
// such points on small maps.
import shading { vec2 }
import test_tabs { BoundingBox, BrowserTab, css, wait }
import ../court/works
import ../court/world { World }
import ../land/sites { great_pass }
import ../testing/empires { spot_of }
import ../testing/hands { finger, mouse }
import ../testing/places { middle_of, on_canvas }
import ../testing/readings { standing, standing_of }
import ../testing/tabs { open_paused }

// The canvases are those of a small phone, upright and on its side, and of a laptop. Every name is
// given more room than the longest takes there.
test "in many empires, the middle of a site or its diamond is the site's, and a name's is its own" {
  set_time_limit(120s)
  atlas = Atlas(each(0..30))
  for (canvas_size, name_size) in [
    (vec2(360, 300), vec2(70, 14)), (vec2(524, 340), vec2(95, 18)), (vec2(1046, 600), vec2(95, 18)),
  ] {
    lens = Lens { canvas_size }
    sizes = Map.of(List.filled_by(10, index => Site(index + 1)), seat => (seat, name_size))
    for site, place in atlas.places {
      // A diamond stands from 5 to 22 above a house's foot.
      for height in [0, 5, 22] {
        at = lens.to_canvas(place.at - vec2(0, F32(height)))
        expect target_at(atlas, lens, sizes, at) == :site(site)
      }
    }

    for seat, size in sizes {
      at = spots.name_spot(atlas, lens, seat) + vec2(0, size.y / 2)
      expect target_at(atlas, lens, sizes, at) == :name
    }
  }
}

// ## On the page

// The name of each suspect in the first empire, and the middle of its diamond.
fn diamonds(tab: BrowserTab) -> List<(Text, Vec2)> {
  var world = World(1)
  world.start_hunt(great_pass, 7)
  (suspected, boxes) = (world.empire.suspects(), tab.bounding_boxes(css(".suspect")))
  List.filled_by(
    boxes.size,
    index => (world.empire.atlas.places[suspected[index]].name, middle_of(boxes[index])),
  )
}

test "a tap on the middle of any diamond asks about its house, and so does a click over a name"
    with test_tabs {
  set_time_limit(1200s)
  (width, height) = each((390, 800), (844, 390), (768, 1024), (360, 640))
  tab = open_paused(width, height)
  tab.click("Hunt a hidden scribe")
  expect diamonds(tab).size == 43
  for (name, middle) in diamonds(tab) {
    for hand in [finger, mouse] {
      if hand == mouse and name != "Black Moth House" { continue }
      hand.press(tab, middle)
      wait(600ms)
      expect tab.texts(css("dialog h2")) == ["Accuse {name}?"]
      tab.tap("Keep hunting")
      wait(600ms)
    }
  }

  expect standing(tab) == ["Longmillet", "105 in store"]
}

test "on a phone, a tap on any house smudges or cleans it, and one on a name only chooses"
    with test_tabs {
  set_time_limit(1200s)
  (tab, atlas) = (open_paused(390, 800), World(1).empire.atlas)
  houses = atlas.places[great_pass..]
  expect houses.size == 73
  for house in houses {
    for faulty in [1, 0] {
      finger.press(tab, on_canvas(tab, house.at))
      expect standing(tab) == ["Longmillet", "{faulty} of 5 faulty", "105 in store"]
      wait(1s)
    }
  }

  for seat in atlas.places[1..great_pass] {
    finger.press(tab, middle_of(tab.bounding_box(seat.name)))
    expect standing(tab) == [seat.name, "0 of 5 faulty", "105 in store"]
  }
}

test "on a phone, a finger drags a road from a seat, or from a house beside a name" with test_tabs {
  set_time_limit(1200s)
  (tab, atlas) = (open_paused(390, 800), World(1).empire.atlas)
  for (from, to, stone) in [
    ("Cinnabar", "Gray Hare House", 108),
    ("Gray Hare House", "Cinnabar", 105),
    ("Gray Hare House", "Blue Carp House", 109),
  ] {
    finger.drag(tab, on_canvas(tab, spot_of(atlas, from)), on_canvas(tab, spot_of(atlas, to)))
    expect standing(tab) == ["Longmillet", "0 of 5 faulty", "{stone} in store"]
  }
}

test "a press on any site's middle goes to the site, and one elsewhere on a name to its province"
    with test_tabs {
  set_time_limit(1200s)
  (width, height, hand) = each((360, 640, finger), (800, 360, finger), (360, 640, mouse))
  tab = open_paused(width, height)
  var world = World(1), chosen: Site = 2
  world.send_fox_away()
  atlas = copy world.empire.atlas
  (middles, names) =
    (atlas.places.map(place => on_canvas(tab, place.middle())), tab.bounding_boxes(css(".label")))

  var crowded = 0
  for site, middle in middles {
    reach = BoundingBox { x: middle.x - 12, y: middle.y - 12, width: 24.0, height: 24.0 }
    if not names.any(name => name.overlaps(reach)) { continue }
    crowded += 1
    road = world.empire.network.roads.first_where(one => one.a == site or one.b == site)
    other = road.map(one => one.a + one.b - site) else panic("no road reaches it")

    // The second turn undoes the first.
    for _ in 0..2 {
      hand.press(tab, middle)
      if world.empire.network.is_seat(site) { chosen = site }
      if world.empire.network.is_house(site) { world.toggle_mischief(site, :smudge) }
      hand.drag(tab, middle, middles[other])
      works.between(world.empire, site, other).carry_out(edit world.empire)
      expect standing(tab) == standing_of(world, chosen)
    }
  }

  // The names take turns, so that each press has to change the chosen province.
  var on_names = 0
  for share in [0.05, 0.25, 0.5, 0.75, 0.95] {
    for index, name in names {
      at = vec2(F32(name.x + name.width * share), middle_of(name).y)
      if middles.any(middle => (middle - at).length() < 9) { continue }
      on_names += 1
      hand.press(tab, at)
      expect standing(tab) == standing_of(world, index + 1)
    }
  }

  expect crowded >= 20 and on_names >= 40
}

test "in new empires too, a finger on each diamond near a name asks about a house of its own"
    with test_tabs {
  set_time_limit(1200s)
  tab = open_paused(360, 640)
  for _ in 0..3 {
    for step in ["New empire", "Hunt a hidden scribe"] { tab.click(step) }
    names = tab.bounding_boxes(css(".label"))
    crowded =
      tab.bounding_boxes(css(".suspect")).filter(box => names.any(name => name.overlaps(box)))
    var asked = Set<Text>()
    for box in crowded {
      wait(600ms)
      finger.press(tab, middle_of(box))
      wait(600ms)
      for question in tab.texts(css("dialog h2")) { asked.add(question) }
      tab.press("escape")
    }

    expect asked.size == crowded.size and crowded.size > 0
    tab.click("Give up")
  }
}
