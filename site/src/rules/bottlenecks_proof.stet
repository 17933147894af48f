// Why trying the houses of the routes finds every bottleneck.
part of bottlenecks

// Whether the near sites are the capital and some houses that a rider can reach, avoiding `houses`.
spec fn are_short_of(network: Network, houses: [Site], is_near: [Bool]) -> Bool {
  is_near.size == network.kinds.size and is_near[capital] and every site in 0..is_near.size {
    if is_near[site] {
      (site == capital or network.is_house(site)) and is_short_of(network, houses, site)
    }
  }
}

// As few houses as there are routes can only cut a province off if each is on a route of its own.
proof fn is_on_the_routes(network: Network, seat: Site, routes: [Route], houses: [Site]) {
  require are_too_few(network, seat, routes)
  require houses.size == routes.size and cuts_off(network, houses, seat)
  claim every house in houses {
    any route in routes { route.has(house) }
  }

  claim routes.is_empty() or is_bottleneck(network, seat, routes.size, houses)
  claim if routes.size == 2 {
    (routes[0].has(houses[0]) and routes[1].has(houses[1]))
      or (routes[0].has(houses[1]) and routes[1].has(houses[0]))
  }

  cuts.has_one_house_on_each_route(network, seat, routes, houses)
  if routes.size == 2 {
    prove any house in houses { routes[0].has(house) }
    prove any house in houses { routes[1].has(house) }
  }
}

proof fn names_a_house(network: Network, seat: Site, route_count: Size, houses: List<Site>) {
  require is_bottleneck(network, seat, route_count, houses)
  claim every house in houses { is_bottleneck_house(network, seat, route_count, house) }
}

proof fn are_found_on_the_routes(network: Network, seat: Site, routes: [Route]) {
  require are_too_few(network, seat, routes)
  claim every site: Site {
    if is_bottleneck_house(network, seat, routes.size, site) {
      any route in routes { route.has(site) }
    }
  }

  prove every houses: List<Site> {
    if is_bottleneck(network, seat, routes.size, houses) {
      every house in houses {
        any route in routes { route.has(house) }
      }
    }
  } by {
    is_on_the_routes(network, seat, routes, houses)
  }
}

// With two routes, a bottleneck house cuts the province off along with a house of the other route.
proof fn has_a_partner(
  network: Network,
  seat: Site,
  routes: [Route],
  house: Site,
  other_route: Route,
) {
  require are_too_few(network, seat, routes) and routes.size == 2
  require other_route == (if routes[0].has(house) { routes[1] } else { routes[0] })
  claim if is_bottleneck_house(network, seat, 2, house) {
    any partner in other_route { cuts_off(network, [house, partner], seat) }
  }

  prove every houses: List<Site> {
    if is_bottleneck(network, seat, 2, houses) and houses.has(house) {
      any partner in other_route { cuts_off(network, [house, partner], seat) }
    }
  } by {
    is_on_the_routes(network, seat, routes, houses)
    partner = if houses[0] == house { houses[1] } else { houses[0] }
    prove other_route.has(partner)
    prove cuts_off(network, [house, partner], seat)
  }
}

proof fn pass_each_house_once(routes: [Route]) {
  require routes.size < wanted and are_independent(routes)
  require every route in routes { route.all_distinct(house => house) }
  claim routes.flat_map(route => route).all_distinct(house => house)

  if routes.size == 2 { prove routes == [routes[0], routes[1]] }
}

// The nearest bottleneck and the houses that were found on the routes make up all that there are.
proof fn complete_the_nearest(
  network: Network,
  seat: Site,
  routes: [Route],
  nearest_bottleneck: List<Site>,
  found: [Site],
) {
  require are_too_few(network, seat, routes)
  require nearest_bottleneck.size == routes.size and cuts_off(network, nearest_bottleneck, seat)
  require found.all_distinct(house => house)
  require every site: Site {
    found.has(site)
      == (not nearest_bottleneck.has(site)
        and is_bottleneck_house(network, seat, routes.size, site)
        and any route in routes { route.has(site) })
  }

  claim are_exactly(network, seat, routes.size, nearest_bottleneck + found)

  is_on_the_routes(network, seat, routes, nearest_bottleneck)
  are_found_on_the_routes(network, seat, routes)
  if routes.size > 0 {
    names_a_house(network, seat, routes.size, nearest_bottleneck)
  }

  prove (nearest_bottleneck + found).all_distinct(house => house)
  prove every site: Site {
    (nearest_bottleneck + found).has(site) == is_bottleneck_house(network, seat, routes.size, site)
  }
}
