// All of the words below the map, which say what a click, a drag or a key would do.
import ../court/edicts { Mischief }
import ../court/empire { Empire }
import ../court/works { Works }
import ../court/world { World }
import ../land/atlas { Atlas }
import ../land/sites { province_count }
import ../rules/network { Site }
import ../rules/routes

const too_many_faulty = "To spoil it, clean another house first."

// No hint in this empire is longer.
pub fn longest(atlas: Atlas) -> Text {
  names = atlas.places.map(place => place.name)
  house = names.max_by(name => name.size) else panic("there are no sites")
  "{house} {mercy_over(names[1..=province_count])}. {too_many_faulty}"
}

pub fn about_empire(empire: Empire) -> Text {
  if empire.is_hunting() {
    "Blue diamonds mark the suspects. Change a road, or accuse one."
  } else if empire.safe_count() == province_count {
    "Three roads to every province! No single house can change a flag now. Can two?"
  } else {
    "Red rings mark the bottlenecks. Smudge one, or build a road round it."
  }
}

pub fn about_site(world: World, site: Site, mischief: Mischief) -> Text {
  empire = world.empire
  place = empire.atlas.places[site]
  match place.kind {
    :capital => "The capital, where every edict begins."
    :seat => "{place.name}. Click to see its routes."
    :house => "{place.name} {duties_of(empire, site)}. {what_a_click_does(world, site, mischief)}"
  }
}

fn duties_of(empire: Empire, house: Site) -> Text {
  served = empire.provinces
    .map(province => province.plan)
    .filter(plan => plan.routes.any(route => route.has(house)))
  at_its_mercy =
    served.filter(plan => plan.routes.size == 1).map(plan => empire.atlas.places[plan.seat].name)
  if not at_its_mercy.is_empty() { return mercy_over(at_its_mercy) }
  if served.is_empty() { return "is on no route" }
  "copies for {served.size.with_noun("province", "provinces")}"
}

fn mercy_over(provinces: [Text]) -> Text { "has {listed(provinces)} at its mercy" }

fn listed(names: [Text]) -> Text {
  last = names.size - 1
  if last == 0 { names[0] } else { "{names[..last].join(", ")} and {names[last]}" }
}

fn what_a_click_does(world: World, house: Site, mischief: Mischief) -> Text {
  if world.empire.suspects().has(house) { return "It's a suspect. Click to accuse it." }
  if world.empire.is_hunting() { return "It's not a suspect." }
  if world.empire.mischief.has(house) { return "Click to clean it." }
  if not world.can_toggle(house) { return too_many_faulty }

  if mischief == :smudge { "Click to smudge it." } else { "Click to hire a forger." }
}

// A drag has no works until it has reached another site.
pub fn about_works(works: Works?) -> Text {
  plan = works else return "Drag to the end of a dotted line to build a road."
  match plan {
    :build(road) => "Let go to build this road, for {road.cost} stone."
    :demolish(road) => "Let go to tear up this road, and get {road.cost} stone back."
    :too_dear(road) => "This road needs {road.cost} stone. Tear up one that no rider uses."
    :blocked(:too_far) => "That's too far for one horse."
    :blocked(:no_house) => "A road needs a relay house at one end."
    :blocked(:sea) => "Horses can't cross the sea."
    :blocked(:site_in_the_way) => "Something stands in the way."
  }
}

pub table about_keys(is_dragging: Bool) -> Str {
  false => "The arrows move, Enter clicks, and R drags from here."
  true  => "The arrows drag, Enter lets go, and Escape gives up."
}
