// Why each house that `confirm` marks as near lies between the capital and every rival bottleneck.
part of nearest

spec fn is_rival(network: Network, seat: Site, routes: [Route], rival: [Site]) -> Bool {
  rival.size <= routes.size and cuts_off(network, rival, seat)
}

spec fn is_short_of_every_rival(network: Network, seat: Site, routes: [Route], site: Int) -> Bool {
  every rival: List<Site> {
    if is_rival(network, seat, routes, rival) { is_short_of(network, rival, site) }
  }
}

spec fn are_short_of_every_rival(
  network: Network,
  seat: Site,
  routes: [Route],
  is_near: [Bool],
) -> Bool {
  every site in 0..is_near.size {
    if is_near[site] { is_short_of_every_rival(network, seat, routes, site) }
  }
}

spec fn are_shown_near_by(house: Site, routes: [Route], houses: [Site]) -> Bool {
  (houses == [house] and every route in routes { not route.has(house) }) or any route in routes {
    route.get(houses.size) == house and houses == route[..houses.size]
  }
}

proof fn capital_is_short(network: Network, seat: Site, routes: [Route]) {
  claim is_short_of_every_rival(network, seat, routes, capital)

  prove every rival: List<Site> { is_short_of(network, rival, capital) } by {
    cuts.ends_short(network, rival, [])
  }
}

proof fn are_near_indeed(
  network: Network,
  seat: Site,
  routes: [Route],
  from: Site,
  to: Site,
  houses: [Site],
) {
  require are_too_few(network, seat, routes)
  require every route in routes { route.all_distinct(house => house) }
  require is_short_of_every_rival(network, seat, routes, from)
  require network.joins(from, to) and network.is_house(to)
  require are_shown_near_by(to, routes, houses)
  claim every house in houses { is_short_of_every_rival(network, seat, routes, house) }

  prove every rival: List<Site> {
    if is_rival(network, seat, routes, rival) {
      every house in houses { is_short_of(network, rival, house) }
    }
  } by {
    cuts.has_one_house_on_each_route(network, seat, routes, rival)
    if routes.first_where(route => route.has(to)) is some(route) {
      detour_goes_round(network, seat, rival, route, from, houses.size)
    } else {
      cuts.rides_on(network, rival, from, to)
    }
  }
}

// If the rival's house came before the detour's end, the detour and the rest of the route would be
// a way round it.
proof fn detour_goes_round(
  network: Network,
  seat: Site,
  rival: [Site],
  route: [Site],
  from: Site,
  step: Size,
) {
  require network.is_seat(seat)
    and leads_to(network, route, seat)
    and cuts_off(network, rival, seat)
  require route.all_distinct(house => house) and meets_once(route, rival)
  require step < route.size
    and is_short_of(network, rival, from)
    and network.joins(from, route[step])
  claim every house in route[..step] { is_short_of(network, rival, house) }

  if route[..step].any(house => rival.has(house)) {
    rides_along(network, rival, from, route[step..])
    cuts.stops_short_of_the_seat(network, seat, rival, route[route.size - 1])
  } else {
    cuts.ends_short(network, rival, [])

    // Otherwise the route itself is open that far.
    rides_along(network, rival, capital, route[..step])
  }
}

proof fn rides_along(network: Network, rival: [Site], from: Site, houses: [Site]) {
  require is_short_of(network, rival, from)
    and (houses.is_empty() or network.joins(from, houses[0]))
  require every house in houses { network.is_house(house) and not rival.has(house) }
  require every step in 1..houses.size { network.joins(houses[step - 1], houses[step]) }
  claim every house in houses { is_short_of(network, rival, house) }

  if houses.size > 0 {
    cuts.rides_on(network, rival, from, houses[0])
    rides_along(network, rival, houses[0], houses[1..])
  }
}
