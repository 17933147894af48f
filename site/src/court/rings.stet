// Which houses have a ring on the map, and how strong it is.
import ../rules/network { Site }
import ./empire { Empire }

pub type Strength = faint | middling | bold

// Stronger rings are put on later, and replace weaker ones.
pub fn due(empire: Empire, chosen_seat: Site) -> Map<Site, Strength> {
  var rings = Map<Site, Strength>()
  for province in empire.provinces {
    for house in province.plan.bottleneck { rings[house] = :faint }
    for house in province.plan.other_houses {
      if empire.atlas.places[house].is_pass { rings[house] = :faint }
    }
  }

  chosen = empire.province(chosen_seat).plan
  for house in chosen.other_houses { rings[house] = :middling }
  for house in chosen.bottleneck { rings[house] = :bold }
  rings
}
