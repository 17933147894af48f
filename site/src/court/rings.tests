import ../land/surveyor
import ../testing/empires { site_named }

// The names of the houses that have this ring while a province is chosen, in alphabetical order.
fn ringed(empire: Empire, chosen: Str, wanted: Strength) -> List<Text> {
  rings = due(empire, site_named(empire.atlas, chosen))
  rings.keys()
    .filter(house => rings.get(house) == wanted)
    .map(house => empire.atlas.places[house].name)
    .sorted()
}

fn tear_up(edit empire: Empire, one: Str, other: Str) {
  road = empire.network.road_between(site_named(empire.atlas, one), site_named(empire.atlas, other))
  empire.demolish(road else panic("there's no such road"))
}

const faint_at_first: List<Text> = [
  "Blue Moth House", "Goose Pass", "Little Bell House", "Needle Pass", "Old Bell House",
  "Old Gourd House",
]

test "provinces that aren't chosen only have their nearest bottlenecks ringed" {
  empire = Empire(1)
  expect ringed(empire, "Longmillet", :bold) == ["Thunder Pass"]
  expect ringed(empire, "Longmillet", :middling).is_empty()
  expect ringed(empire, "Longmillet", :faint) == faint_at_first
}

test "the chosen province's other houses are ringed, but not one that a road goes round" {
  empire = Empire(1)
  expect ringed(empire, "Goldreed", :bold) == ["Thunder Pass"]
  expect ringed(empire, "Goldreed", :middling)
    == ["Old Ox House", "Red Plum House", "Silver Bell House", "White Kettle House"]
  expect ringed(empire, "Goldreed", :faint) == faint_at_first

  expect ringed(empire, "Peachgate", :bold) == ["Goose Pass", "Needle Pass"]
  expect ringed(empire, "Peachgate", :middling) == ["Red Moth House", "White Hare House"]
  expect not ringed(empire, "Peachgate", :faint).has("Black Moth House")
}

test "a pass behind a nearer bottleneck keeps a ring, whichever province is chosen" {
  var empire = Empire(1)
  tear_up(edit empire, "Thunder Pass", "Little Kettle House")
  tear_up(edit empire, "Thunder Pass", "Old Gourd House")
  expect ringed(empire, "Longmillet", :bold) == ["Old Heron House"]
  expect ringed(empire, "Longmillet", :middling) == ["Thunder Pass"]

  expect ringed(empire, "Oxbow", :bold).is_empty() and ringed(empire, "Oxbow", :middling).is_empty()
  faint = ringed(empire, "Oxbow", :faint)
  expect faint.has("Old Heron House") and faint.has("Thunder Pass")
}

test "a pass that's in no bottleneck has no ring" {
  var empire = Empire(1)
  empire.build(surveyor.roads_needed(empire.atlas, empire.network, 2) else panic("no room"))
  expect not ringed(empire, "Longmillet", each(Strength.all)).has("Thunder Pass")
  expect ringed(empire, "Cinnabar", :bold) == ["Blue Carp House"]
  expect ringed(empire, "Cinnabar", :middling) == ["Gray Hare House"]
}

test "a province that's cut off has no rings of its own" {
  var empire = Empire(1)
  tear_up(edit empire, "Thunder Pass", "Blue Carp House")
  expect ringed(empire, "Longmillet", :bold) == ["Thunder Pass"]
  expect ringed(empire, "Longmillet", :middling) == ["Old Ox House"]
  expect ringed(empire, "Cinnabar", :bold).is_empty()
  expect ringed(empire, "Cinnabar", :middling).is_empty()
}

test "a smudge changes no ring" {
  var empire = Empire(1)
  before = due(empire, 3)
  empire.set_mischief(site_named(empire.atlas, "Old Ox House"), :smudge)
  expect due(empire, 3) == before
}
