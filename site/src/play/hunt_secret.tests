// These tests check that nothing on the page or in the picture gives a hidden scribe away.
import shading { sin, vec2 }
import test_tabs { TestColor, wait }
import ../court/world { World }
import ../land/course { Course }
import ../land/sites { great_pass }
import ../lots { Lots, falling_on }
import ../rules/network { Site }
import ../testing/empires { site_named, spot_of }
import ../testing/hands { point_to }
import ../testing/pixels { color_at, horsemen_in_the_open, is_orange, is_red, is_slate, mosaic_at }
import ../testing/tabs { open_undrawn, skip_ahead }

with test_tabs

// These fall on each of some houses in turn.
data LotsInTurn { scribes: List<Site> }

LotsInTurn is Lots {
  fn house(edit self, _places: [Site]) -> Site { @scribes.remove(0) }

  fn blot(self) -> Size { 7 }
}

// One edict's copy is spoiled between these two if he's in the first, and true if he's in the
// other.
fn drum_houses() -> List<Site> {
  ["Green Drum House", "Black Drum House"].map(name => site_named(World(1).empire.atlas, name))
}

// Starts a hunt, and looks at it for some moments by day and by night. It gives the page's words
// and the two houses' hints, and the colors over those houses and the road between them.
fn watch_the_drum_houses() -> (List<Text>, List<TestColor>) {
  (tab, atlas, houses) = (open_undrawn(), World(1).empire.atlas, drum_houses())
  road = Course.between(atlas, houses[0], houses[1])
  var words = List<Text>(), colors = List<TestColor>()
  tab.click("Hunt a hidden scribe")
  tab.click("Oxbow")
  for gap in [30s, 1s, 1s, 80s, 1s, 1s] {
    skip_ahead(tab, gap)
    for house in houses {
      point_to(tab, atlas.at(house))
      words.push(tab.screen())
    }

    for step in 0..=16 {
      for height in [5, 13, 31] {
        colors.push(color_at(tab, road.point(F32(step) / 16) - vec2(0, F32(height))))
      }
    }
  }

  tab.close()
  wait(150ms)  // The next tab opens on a whole second too, so that its frames fall the same way.
  (words, colors)
}

test "a hunt that starts while paused leaves no fox and no purple house, and seals the scrolls"
    with Lots = falling_on("Green Drum House") {
  set_time_limit(1200s)
  tab = open_undrawn()
  var world = World(1)
  world.step(2.0 / 60.0)  // The page has drawn two frames.
  atlas = world.empire.atlas
  tab.click("Pause")
  tab.click("Hunt a hidden scribe")
  tab.resize(1328, 720, pixel_ratio: 2.0)  // A seal is only three pixels wide.
  skip_ahead(tab, 1s)
  expect not is_orange(color_at(tab, (world.fox else panic("there's no fox")).at + vec2(-3, -9)))
  expect is_slate(color_at(tab, atlas.at(great_pass) - vec2(0, 15)))
  expect is_slate(color_at(tab, spot_of(atlas, "Green Drum House") - vec2(0, 5)))
  expect mosaic_at(tab, atlas.places[2].flag()).tiles.has(:ink)

  // Even those who carry the fox's blot wear red, under a scroll's seal.
  in_the_open = horsemen_in_the_open(world.empire)
  sealed = in_the_open.filter(horseman => {
    (turned, bob) = (vec2(horseman.facing, 1) * horseman.scale, vec2(0, sin(horseman.stride) * 0.9))
    [vec2(0.5, -11.5), vec2(-4.5, -27)].all(
      at => is_red(color_at(tab, horseman.at + (at - bob) * turned))
    )
  })

  expect sealed.size >= max(in_the_open.size - 2, 4)
    and sealed.any(horseman => not horseman.is_true)
}

test "two houses that the copies can't tell apart give the same page and picture, day and night"
    with Lots = LotsInTurn { scribes: drum_houses() } {
  set_time_limit(2400s)
  (words, colors) = watch_the_drum_houses()
  (other_words, other_colors) = watch_the_drum_houses()
  expect words == other_words and words[0].contains("2 suspects")
  expect colors == other_colors
}
