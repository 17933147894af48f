// Finds every house that's in a bottleneck, and not only the nearest.
//
// A bottleneck has one house on each route. So each house of a route is tried in turn, together
// with each house of the other route if there are two.
import ./cuts { cuts_off, is_fenced_in, is_short_of, leaks }
import ./network { Network, Site, capital }
import ./routes { Route, are_independent, are_too_few, leads_to, wanted }

part bottlenecks_proof

// Whether these are as many different houses as the province has routes, and they cut it off.
pub spec fn is_bottleneck(network: Network, seat: Site, route_count: Size, houses: [Site]) -> Bool {
  0 < route_count < wanted
    and houses.size == route_count
    and houses.all_distinct(house => house)
    and (every house in houses { network.is_house(house) })
    and cuts_off(network, houses, seat)
}

pub spec fn is_bottleneck_house(
  network: Network,
  seat: Site,
  route_count: Size,
  house: Site,
) -> Bool {
  opaque
  any houses: List<Site> {
    is_bottleneck(network, seat, route_count, houses) and houses.has(house)
  }
}

// Whether these are the bottleneck houses, with none missing, none extra and none twice.
pub spec fn are_exactly(network: Network, seat: Site, route_count: Size, houses: [Site]) -> Bool {
  opaque
  houses.all_distinct(house => house) and every site: Site {
    houses.has(site) == is_bottleneck_house(network, seat, route_count, site)
  }
}

// Those of these houses that are in some bottleneck but not in the nearest, in the same order.
pub spec fn others_among(
  network: Network,
  seat: Site,
  route_count: Size,
  nearest_bottleneck: [Site],
  houses: [Site],
) -> [Site] {
  houses.filter(
    house => not nearest_bottleneck.has(house)
      and is_bottleneck_house(network, seat, route_count, house)
  )
}

// The bottleneck houses that aren't in the nearest, route by route and from the capital outward.
pub fn others(
  network: Network,
  seat: Site,
  routes: [Route],
  nearest_bottleneck: [Site],
) -> List<Site> {
  proved require are_too_few(network, seat, routes)
  proved require every route in routes { route.all_distinct(house => house) }
  proved require nearest_bottleneck.size == routes.size
    and cuts_off(network, nearest_bottleneck, seat)
  claim are_exactly(network, seat, routes.size, nearest_bottleneck + result)
  claim result
    == others_among(network, seat, routes.size, nearest_bottleneck, routes.flat_map(route => route))

  on_routes = routes.flat_map(route => route)
  var found = List<Site>()
  for index, house in on_routes {
    invariant found
      == others_among(network, seat, routes.size, nearest_bottleneck, on_routes[..index])

    if not nearest_bottleneck.has(house) and is_in_a_bottleneck(network, seat, routes, house) {
      found.push(house)
    }
  }

  proof pass_each_house_once(routes)
  prove found.all_distinct(house => house)
  proof complete_the_nearest(network, seat, routes, nearest_bottleneck, found)
  found
}

fn is_in_a_bottleneck(network: Network, seat: Site, routes: [Route], house: Site) -> Bool {
  proved require are_too_few(network, seat, routes) and any route in routes { route.has(house) }
  claim result == is_bottleneck_house(network, seat, routes.size, house)

  if routes.size == 1 { return is_cut_off(network, [house], seat) }

  other_route = if routes[0].has(house) { routes[1] } else { routes[0] }
  proof has_a_partner(network, seat, routes, house, other_route)
  other_route.any(partner => is_cut_off(network, [house, partner], seat))
}

// Spreads out from the capital, by every road that avoids these houses.
fn is_cut_off(network: Network, houses: [Site], seat: Site) -> Bool {
  proved require network.is_seat(seat) and every house in houses { network.is_house(house) }
  claim result == cuts_off(network, houses, seat)

  proof cuts.ends_short(network, houses, [])
  var is_near = List.filled_by(network.kinds.size, site => site == capital)
  var has_grown = true
  while replace(edit has_grown, false) {
    invariant are_short_of(network, houses, is_near)

    // A round that reaches nothing new has found that no road leads out.
    invariant has_grown or is_fenced_in(network, is_near, houses, seat)

    for index, road in network.roads {
      invariant has_grown or every done in network.roads[..index] {
        not leaks(network, is_near, houses, seat, done.a, done.b)
          and not leaks(network, is_near, houses, seat, done.b, done.a)
      }

      (from, to) = if is_near[road.a] { (road.a, road.b) } else { (road.b, road.a) }
      if not is_near[from] or is_near[to] { continue }
      if to == seat {
        prove not cuts_off(network, houses, seat) by {
          if cuts_off(network, houses, seat) {
            cuts.stops_short_of_the_seat(network, seat, houses, from)
          }
        }

        return false
      }

      if network.is_house(to) and not houses.has(to) {
        proof cuts.rides_on(network, houses, from, to)
        (is_near[to], has_grown) = (true, true)
      }
    }
  }

  prove every way: Route {
    if leads_to(network, way, seat) {
      any house in houses { way.has(house) }
    }
  } by {
    cuts.meets_the_bottleneck(network, is_near, houses, seat, way)
  }

  true
}
