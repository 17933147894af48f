// Which houses have a ring on the map, and how strong it is.
import ../land/sites { province_count }
import ../rules/bottlenecks
import ../rules/network { Site }
import ./empire { Empire, Province }

pub type Strength = faint | middling | bold

// Whether this house is in any bottleneck of this province, on today's roads.
spec fn holds_up(empire: Empire, house: Site, province: Province) -> Bool {
  bottlenecks.is_bottleneck_house(
    empire.network, province.plan.seat, province.plan.routes.size, house,
  )
}

// Whether a province has this house ringed even when it isn't chosen.
spec fn is_marked_by(empire: Empire, house: Site, province: Province) -> Bool {
  province.plan.nearest_bottleneck.has(house)
    or (empire.atlas.places.get(house)?.is_pass == true and holds_up(empire, house, province))
}

// Stronger rings are put on later, and replace weaker ones.
pub fn due(empire: Empire, chosen_seat: Site) -> Map<Site, Strength> {
  require 1 <= chosen_seat <= province_count
  spec own = empire.provinces[chosen_seat - 1]
  claim every house: Site {
    if own.plan.nearest_bottleneck.has(house) {
      result.get(house) == :bold
    } else if holds_up(empire, house, own) {
      result.get(house) == :middling
    } else if any province in empire.provinces { is_marked_by(empire, house, province) } {
      result.get(house) == :faint
    } else {
      not result.has(house)
    }
  }

  // No house that the chosen province hangs on is hidden, and no other is blamed.
  claim every house: Site {
    (result.get(house) == :bold or result.get(house) == :middling) == holds_up(empire, house, own)
  }

  // No region hangs on a pass unseen.
  claim every house, place in empire.atlas.places {
    every province in empire.provinces {
      if place.is_pass and holds_up(empire, house, province) { result.has(house) }
    }
  }

  var rings = Map<Site, Strength>()
  for index, province in empire.provinces {
    invariant every house: Site {
      rings.get(house)
        == (if any done in empire.provinces[..index] { is_marked_by(empire, house, done) } {
          some(Strength.faint)
        } else {
          none
        })
    }

    put(edit rings, marked_by(empire, province), :faint)
  }

  chosen = empire.province(chosen_seat).plan
  put(edit rings, chosen.other_houses, :middling)
  put(edit rings, chosen.nearest_bottleneck, :bold)
  rings
}

fn marked_by(empire: Empire, province: Province) -> List<Site> {
  proved require province.plan.suits(empire.network)
  claim every house: Site { result.has(house) == is_marked_by(empire, house, province) }

  passes = province.plan.other_houses.filter(house => empire.atlas.places[house].is_pass)
  province.plan.nearest_bottleneck + passes
}

fn put(edit rings: Map<Site, Strength>, houses: [Site], strength: Strength) {
  claim every site: Site {
    rings.get(site) == (if houses.has(site) { some(strength) } else { (old rings).get(site) })
  }

  for house in houses { rings[house] = strength }
}
