// What it takes for some houses to cut a province off. The checks in routes.stet, nearest.stet and
// bottlenecks.stet all rest on this.
import ./network { Network, Site, capital }
import ./routes { Route, are_too_few, leads_to }

// Whether every way from the capital to the seat goes through one of these houses.
pub spec fn cuts_off(network: Network, houses: [Site], seat: Site) -> Bool {
  every way: Route {
    if leads_to(network, way, seat) {
      any house in houses { way.has(house) }
    }
  }
}

// ## They do if the sites on the capital's side are fenced in

// Whether the near sites include the capital but not the seat, and every road out of them ends at
// the bottleneck or at some other province's seat.
pub fn is_fenced_in(network: Network, is_near: [Bool], bottleneck: [Site], seat: Site) -> Bool {
  proved require network.is_seat(seat)
  claim never panics

  is_near.size == network.kinds.size
    and is_near[capital]
    and not is_near[seat]
    and bottleneck.all(house => network.is_house(house))
    and network.roads.all(
      road => not leaks(network, is_near, bottleneck, seat, road.a, road.b)
        and not leaks(network, is_near, bottleneck, seat, road.b, road.a)
    )
}

pub fn leaks(
  network: Network,
  is_near: [Bool],
  bottleneck: [Site],
  seat: Site,
  from: Site,
  to: Site,
) -> Bool {
  is_near[from]
    and not is_near[to]
    and (to == seat or (network.is_house(to) and not bottleneck.has(to)))
}

// A way that avoided the bottleneck would stay among the near sites, and so never reach the seat.
pub proof fn meets_the_bottleneck(
  network: Network,
  is_near: [Bool],
  bottleneck: [Site],
  seat: Site,
  way: Route,
) {
  require network.is_seat(seat)
    and is_fenced_in(network, is_near, bottleneck, seat)
    and leads_to(network, way, seat)
  claim any house in bottleneck { way.has(house) }

  if not bottleneck.any(house => way.has(house)) {
    prove every step in 0..way.size { is_near[way[step]] }
  }
}

// ## They don't if a rider can get past them to the seat

// Whether a rider can set out through these houses, and meet none that's closed and none twice.
spec fn is_open_way(network: Network, closed: [Site], way: [Site]) -> Bool {
  way.all_distinct(house => house)
    and (every house in way { network.is_house(house) and not closed.has(house) })
    and (way.is_empty() or network.joins(capital, way[0]))
    and (every step in 1..way.size { network.joins(way[step - 1], way[step]) })
}

// Whether a rider can get to this site from the capital, when these houses are closed.
pub spec fn is_short_of(network: Network, closed: [Site], site: Int) -> Bool {
  opaque
  any way: Route {
    is_open_way(network, closed, way) and site == (way.last() else capital)
  }
}

pub proof fn ends_short(network: Network, closed: [Site], way: Route) {
  require is_open_way(network, closed, way)
  claim is_short_of(network, closed, way.last() else capital)
}

pub proof fn rides_on(network: Network, closed: [Site], from: Site, to: Site) {
  require is_short_of(network, closed, from) and network.joins(from, to)
  require network.is_house(to) and not closed.has(to)
  claim is_short_of(network, closed, to)

  prove every way: Route {
    if is_open_way(network, closed, way) and from == (way.last() else capital) {
      is_short_of(network, closed, to)
    }
  } by {
    if way.find(to) is some(step) {
      ends_short(network, closed, way[..step + 1])
    } else {
      pigeonhole_in_range(way, house => Int(house), 1, network.kinds.size)
      ends_short(network, closed, way + [to])
    }
  }
}

pub proof fn stops_short_of_the_seat(network: Network, seat: Site, closed: [Site], site: Site) {
  require cuts_off(network, closed, seat)
    and network.is_house(site)
    and is_short_of(network, closed, site)
  claim not network.joins(site, seat)
}

// ## If they're no more than the routes, each route has just one

pub proof fn has_one_house_on_each_route(
  network: Network,
  seat: Site,
  routes: [Route],
  cut: [Site],
) {
  require are_too_few(network, seat, routes)
    and cut.size <= routes.size
    and cuts_off(network, cut, seat)
  claim every house in cut {
    any route in routes { route.has(house) }
  }

  claim every route in routes { meets_once(route, cut) }

  if routes.size > 0 {
    prove any house in cut { routes[0].has(house) }
  }

  if routes.size > 1 {
    prove any house in cut { routes[1].has(house) }
  }
}

pub spec fn meets_once(route: [Site], cut: [Site]) -> Bool {
  every one in cut {
    every other in cut {
      if route.has(one) and route.has(other) { one == other }
    }
  }
}
