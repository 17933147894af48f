// Helpers that read the words on the page.
import test_tabs { BrowserTab, css }
import ../court/world { World }
import ../rules/network { Site }

pub fn hint_in(tab: BrowserTab) -> Text { tab.texts(css(".hint"))[0] }

// How many provinces fly a true edict.
pub fn tally_in(tab: BrowserTab) -> Text { tab.texts(css(".tally"))[0] }

// The chosen province, the count of faulty houses unless a hunt is on, and the stone.
pub fn standing(tab: BrowserTab) -> List<Text> { tab.texts(css(".province h2, .stock")) }

// What `standing` should be in this world, outside a hunt.
pub fn standing_of(world: World, chosen_seat: Site) -> List<Text> {
  [
    world.empire.atlas.places[chosen_seat].name,
    "{world.empire.mischief.size} of 5 faulty",
    "{world.empire.network.stone} in store",
  ]
}
