// Checks that no other bottleneck of the same size lies nearer the capital than the one that's
// shown.
//
// Such a rival has one house on each route, and no others. So a house that's on no route can't be
// part of it, and nor can one that a detour goes round.
import ./cuts { cuts_off, is_short_of, meets_once }
import ./network { Network, Site, capital }
import ./routes { Route, are_too_few, leads_to }

part nearest_proof

// Whether every route comes to the bottleneck no later than it comes to any rival.
pub spec fn is_nearest(network: Network, seat: Site, routes: [Route], bottleneck: [Site]) -> Bool {
  opaque
  every rival: List<Site> {
    if rival.size <= routes.size and cuts_off(network, rival, seat) {
      every route in routes {
        every step, house in route {
          if rival.has(house) {
            any passed in route[..step + 1] { bottleneck.has(passed) }
          }
        }
      }
    }
  }
}

// A house is near if it lies between the capital and every rival. This marks one after another,
// outward from the capital, until there are no more.
pub fn confirm(network: Network, seat: Site, routes: [Route], bottleneck: [Site]) -> Bool {
  proved require are_too_few(network, seat, routes)
  claim if result { is_nearest(network, seat, routes, bottleneck) }
  claim if result {
    every route in routes { route.all_distinct(house => house) }
  }

  if routes.any(route => doubles_back(route)) { return false }
  var is_near = List.filled_by(network.kinds.size, site => site == capital)
  proof capital_is_short(network, seat, routes)
  var has_grown = true
  while replace(edit has_grown, false) {
    invariant are_short_of_every_rival(network, seat, routes, is_near)

    for road in network.roads {
      (from, to) = if is_near[road.a] { (road.a, road.b) } else { (road.b, road.a) }
      if not is_near[from] or is_near[to] or not network.is_house(to) { continue }
      houses = shown_near_by(to, routes)
      proof are_near_indeed(network, seat, routes, from, to, houses)
      for house in houses {
        if not replace(edit is_near[house], true) { has_grown = true }
      }
    }
  }

  prove every rival: List<Site> {
    if is_rival(network, seat, routes, rival) {
      every house in rival { is_near.get(house) != true }
    }
  }

  routes.all(route => is_near_up_to(bottleneck, route, is_near))
}

fn doubles_back(route: [Site]) -> Bool {
  claim result == not route.all_distinct(house => house)

  for step, house in route {
    if route[..step].has(house) { return true }
  }

  false
}

// The houses before this one on its route, or the house itself if it's on none.
fn shown_near_by(house: Site, routes: [Route]) -> List<Site> {
  claim are_shown_near_by(house, routes, result)

  for route in routes {
    if route.find(house) is some(step) { return route[..step] }
  }

  [house]
}

fn is_near_up_to(bottleneck: [Site], route: [Site], is_near: [Bool]) -> Bool {
  claim if result {
    every step, house in route {
      is_near.get(house) == true or any passed in route[..step + 1] { bottleneck.has(passed) }
    }
  }

  stop = route.find_where(house => bottleneck.has(house)) else return false
  route[..stop].all(house => is_near[house])
}
