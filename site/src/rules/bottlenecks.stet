// Finds every house that's in a bottleneck, and not only the nearest.
//
// A bottleneck has one house on each route. So each house of a route is tried in turn, together
// with each house of the other route if there are two.
import ./network { Network, Site, capital }
import ./routes { Route, cuts_off, wanted }

// Whether these are as many different houses as the province has routes, and they cut it off.
pub spec fn is_bottleneck(network: Network, seat: Site, route_count: Size, houses: [Site]) -> Bool {
  0 < route_count < wanted
    and houses.size == route_count
    and houses.all_distinct(house => house)
    and (every house in houses { network.is_house(house) })
    and cuts_off(network, houses, seat)
}

pub spec fn is_bottleneck_house(
  network: Network,
  seat: Site,
  route_count: Size,
  house: Site,
) -> Bool {
  opaque
  any houses: List<Site> {
    is_bottleneck(network, seat, route_count, houses) and houses.has(house)
  }
}

// The bottleneck houses that aren't in `closest`, route by route and from the capital outward.
pub fn others(network: Network, seat: Site, routes: [Route], closest: [Site]) -> List<Site> {
  routes
    .flat_map(route => route)
    .filter(house => not closest.has(house) and is_in_a_bottleneck(network, seat, routes, house))
}

fn is_in_a_bottleneck(network: Network, seat: Site, routes: [Route], house: Site) -> Bool {
  if routes.size == 1 { return is_cut_off(network, [house], seat) }

  other_route = if routes[0].has(house) { routes[1] } else { routes[0] }
  other_route.any(partner => is_cut_off(network, [house, partner], seat))
}

// Spreads out from the capital, by every road that avoids these houses.
fn is_cut_off(network: Network, houses: [Site], seat: Site) -> Bool {
  var is_near = List.filled_by(network.kinds.size, site => site == capital)
  var has_grown = true
  while replace(edit has_grown, false) {
    for road in network.roads {
      (from, to) = if is_near[road.a] { (road.a, road.b) } else { (road.b, road.a) }
      if not is_near[from] or is_near[to] { continue }
      if to == seat { return false }
      if network.is_house(to) and not houses.has(to) { (is_near[to], has_grown) = (true, true) }
    }
  }

  true
}
