// Why each house that `confirm` marks as near lies between the capital and every rival bottleneck.
part of nearest

// Whether these are real and independent routes, but fewer than are wanted.
pub spec fn are_too_few(network: Network, seat: Site, routes: [Route]) -> Bool {
  network.is_seat(seat)
    and routes.size < wanted
    and are_independent(routes)
    and every route in routes { leads_to(network, route, seat) }
}

spec fn is_rival(network: Network, seat: Site, routes: [Route], rival: [Site]) -> Bool {
  rival.size <= routes.size and cuts_off(network, rival, seat)
}

// Whether a rider can set out through these houses, and meet neither the rival nor any house twice.
spec fn is_open_way(network: Network, rival: [Site], way: [Site]) -> Bool {
  way.all_distinct(house => house)
    and (every house in way { network.is_house(house) and not rival.has(house) })
    and (way.is_empty() or network.joins(capital, way[0]))
    and (every step in 1..way.size { network.joins(way[step - 1], way[step]) })
}

pub spec fn is_short_of(network: Network, rival: [Site], site: Int) -> Bool {
  opaque
  any way: Route {
    is_open_way(network, rival, way) and site == (way.last() else capital)
  }
}

spec fn is_short_of_every_rival(network: Network, seat: Site, routes: [Route], site: Int) -> Bool {
  every rival: List<Site> {
    if is_rival(network, seat, routes, rival) { is_short_of(network, rival, site) }
  }
}

spec fn are_short_of_every_rival(
  network: Network,
  seat: Site,
  routes: [Route],
  is_near: [Bool],
) -> Bool {
  every site in 0..is_near.size {
    if is_near[site] { is_short_of_every_rival(network, seat, routes, site) }
  }
}

spec fn are_shown_near_by(house: Site, routes: [Route], houses: [Site]) -> Bool {
  (houses == [house] and every route in routes { not route.has(house) }) or any route in routes {
    route.get(houses.size) == house and houses == route[..houses.size]
  }
}

proof fn capital_is_short(network: Network, seat: Site, routes: [Route]) {
  claim is_short_of_every_rival(network, seat, routes, capital)

  prove every rival: List<Site> { is_short_of(network, rival, capital) } by {
    ends_short(network, rival, [])
  }
}

proof fn are_near_indeed(
  network: Network,
  seat: Site,
  routes: [Route],
  from: Site,
  to: Site,
  houses: [Site],
) {
  require are_too_few(network, seat, routes)
  require every route in routes { route.all_distinct(house => house) }
  require is_short_of_every_rival(network, seat, routes, from)
  require network.joins(from, to) and network.is_house(to)
  require are_shown_near_by(to, routes, houses)
  claim every house in houses { is_short_of_every_rival(network, seat, routes, house) }

  prove every rival: List<Site> {
    if is_rival(network, seat, routes, rival) {
      every house in houses { is_short_of(network, rival, house) }
    }
  } by {
    has_one_house_on_each_route(network, seat, routes, rival)
    if routes.first_where(route => route.has(to)) is some(route) {
      detour_goes_round(network, seat, rival, route, from, houses.size)
    } else {
      rides_on(network, rival, from, to)
    }
  }
}

pub proof fn has_one_house_on_each_route(
  network: Network,
  seat: Site,
  routes: [Route],
  rival: [Site],
) {
  require are_too_few(network, seat, routes) and is_rival(network, seat, routes, rival)
  claim every house in rival {
    any route in routes { route.has(house) }
  }

  claim every route in routes { meets_once(route, rival) }

  if routes.size > 0 {
    prove any house in rival { routes[0].has(house) }
  }

  if routes.size > 1 {
    prove any house in rival { routes[1].has(house) }
  }
}

spec fn meets_once(route: [Site], rival: [Site]) -> Bool {
  every one in rival {
    every other in rival {
      if route.has(one) and route.has(other) { one == other }
    }
  }
}

// If the rival's house came before the detour's end, the detour and the rest of the route would be
// a way round it.
proof fn detour_goes_round(
  network: Network,
  seat: Site,
  rival: [Site],
  route: [Site],
  from: Site,
  step: Size,
) {
  require network.is_seat(seat)
    and leads_to(network, route, seat)
    and cuts_off(network, rival, seat)
  require route.all_distinct(house => house) and meets_once(route, rival)
  require step < route.size
    and is_short_of(network, rival, from)
    and network.joins(from, route[step])
  claim every house in route[..step] { is_short_of(network, rival, house) }

  if route[..step].any(house => rival.has(house)) {
    rides_along(network, rival, from, route[step..])
    stops_short_of_the_seat(network, seat, rival, route[route.size - 1])
  } else {
    ends_short(network, rival, [])

    // Otherwise the route itself is open that far.
    rides_along(network, rival, capital, route[..step])
  }
}

pub proof fn stops_short_of_the_seat(network: Network, seat: Site, rival: [Site], site: Site) {
  require cuts_off(network, rival, seat)
    and network.is_house(site)
    and is_short_of(network, rival, site)
  claim not network.joins(site, seat)
}

proof fn rides_along(network: Network, rival: [Site], from: Site, houses: [Site]) {
  require is_short_of(network, rival, from)
    and (houses.is_empty() or network.joins(from, houses[0]))
  require every house in houses { network.is_house(house) and not rival.has(house) }
  require every step in 1..houses.size { network.joins(houses[step - 1], houses[step]) }
  claim every house in houses { is_short_of(network, rival, house) }

  if houses.size > 0 {
    rides_on(network, rival, from, houses[0])
    rides_along(network, rival, houses[0], houses[1..])
  }
}

pub proof fn rides_on(network: Network, rival: [Site], from: Site, to: Site) {
  require is_short_of(network, rival, from) and network.joins(from, to)
  require network.is_house(to) and not rival.has(to)
  claim is_short_of(network, rival, to)

  prove every way: Route {
    if is_open_way(network, rival, way) and from == (way.last() else capital) {
      is_short_of(network, rival, to)
    }
  } by {
    if way.find(to) is some(step) {
      ends_short(network, rival, way[..step + 1])
    } else {
      pigeonhole_in_range(way, house => Int(house), 1, network.kinds.size)
      ends_short(network, rival, way + [to])
    }
  }
}

pub proof fn ends_short(network: Network, rival: [Site], way: Route) {
  require is_open_way(network, rival, way)
  claim is_short_of(network, rival, way.last() else capital)
}
