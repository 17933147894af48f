// Checks that no other bottleneck of the same size lies nearer the capital than the one that's
// shown.
//
// Such a rival has one house on each route, and no others. So a house that's on no route can't be
// part of it, and nor can one that a detour goes round.
import ./network { Network, Site, capital }
import ./routes { Route, are_independent, cuts_off, leads_to, wanted }

part nearest_proof

// Whether every route comes to the bottleneck no later than it comes to any rival.
pub spec fn is_nearest(network: Network, seat: Site, routes: [Route], bottleneck: [Site]) -> Bool {
  opaque
  every rival: List<Site> {
    if rival.size <= routes.size and cuts_off(network, rival, seat) {
      every route in routes {
        every step, house in route {
          if rival.has(house) {
            any passed in route[..step + 1] { bottleneck.has(passed) }
          }
        }
      }
    }
  }
}

// Clears one house after another, outward from the capital, until no more can be cleared.
pub fn confirm(network: Network, seat: Site, routes: [Route], bottleneck: [Site]) -> Bool {
  proved require fall_short(network, seat, routes)
  claim if result { is_nearest(network, seat, routes, bottleneck) }
  claim if result {
    every route in routes { route.all_distinct(house => house) }
  }

  if routes.any(route => doubles_back(route)) { return false }
  var is_cleared = List.filled_by(network.kinds.size, site => site == capital)
  proof capital_is_short(network, seat, routes)
  var has_grown = true
  while replace(edit has_grown, false) {
    invariant are_short_of_every_rival(network, seat, routes, is_cleared)

    for road in network.roads {
      (from, to) = if is_cleared[road.a] { (road.a, road.b) } else { (road.b, road.a) }
      if not is_cleared[from] or is_cleared[to] or not network.is_house(to) { continue }
      houses = cleared_by_reaching(to, routes)
      proof clears_rightly(network, seat, routes, from, to, houses)
      for house in houses {
        if not replace(edit is_cleared[house], true) { has_grown = true }
      }
    }
  }

  prove every rival: List<Site> {
    if is_rival(network, seat, routes, rival) {
      every house in rival { is_cleared.get(house) != true }
    }
  }

  routes.all(route => is_cleared_up_to(bottleneck, route, is_cleared))
}

fn doubles_back(route: [Site]) -> Bool {
  claim result == not route.all_distinct(house => house)

  for step, house in route {
    if route[..step].has(house) { return true }
  }

  false
}

// The houses before this one on its route, or the house itself if it's on none.
fn cleared_by_reaching(house: Site, routes: [Route]) -> List<Site> {
  claim are_cleared_by_reaching(house, routes, result)

  for route in routes {
    if route.find(house) is some(step) { return route[..step] }
  }

  [house]
}

fn is_cleared_up_to(bottleneck: [Site], route: [Site], is_cleared: [Bool]) -> Bool {
  claim if result {
    every step, house in route {
      is_cleared.get(house) == true or any passed in route[..step + 1] { bottleneck.has(passed) }
    }
  }

  stop = route.find_where(house => bottleneck.has(house)) else return false
  route[..stop].all(house => is_cleared[house])
}
