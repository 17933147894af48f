// The court's plan for reaching one province. The search proposes it, and it's checked here.
import ./bottlenecks
import ./cuts { cuts_off }
import ./nearest { is_nearest }
import ./network { Network, Site, capital }
import ./search

pub const wanted = 3

// The relay houses that an edict passes, from the capital outward.
pub type Route = List<Site>

// `other_houses` are the bottleneck houses that aren't in the one that's nearest the capital.
pub type Plan {
  pub readonly seat: Site,
  pub readonly routes: List<Route>,
  pub readonly nearest_bottleneck: List<Site>,
  pub readonly other_houses: List<Site>,
}
  claim @routes.size <= wanted and are_independent(@routes)
  // Each route that's short of three is explained by a bottleneck with one house for each route.
  claim @nearest_bottleneck.size == (if @routes.size < wanted { @routes.size } else { 0 })

// Whether no two of the routes share a relay house.
pub spec fn are_independent(routes: [Route]) -> Bool {
  every later in 0..routes.size {
    every earlier in 0..later {
      every house in routes[earlier] { not routes[later].has(house) }
    }
  }
}

// Whether a rider can go by road from the capital to the seat, through just these relay houses.
pub spec fn leads_to(network: Network, route: [Site], seat: Site) -> Bool {
  route.size > 0
    and network.joins(capital, route[0])
    and network.joins(route[route.size - 1], seat)
    and (every house in route { network.is_house(house) })
    and (every step in 1..route.size { network.joins(route[step - 1], route[step]) })
}

// Whether these are real and independent routes, but fewer than are wanted.
pub spec fn are_too_few(network: Network, seat: Site, routes: [Route]) -> Bool {
  network.is_seat(seat)
    and routes.size < wanted
    and are_independent(routes)
    and every route in routes { leads_to(network, route, seat) }
}

// Whether the plan is true of these roads: each route can be ridden, any bottleneck is real and is
// the nearest, and the other houses are the rest of the bottleneck houses, in the routes' order.
pub spec fn Plan.suits(self, network: Network) -> Bool {
  (every route in @routes { leads_to(network, route, @seat) })
    and (@routes.size == wanted or cuts_off(network, @nearest_bottleneck, @seat))
    and (@routes.size == wanted or is_nearest(network, @seat, @routes, @nearest_bottleneck))
    and bottlenecks.are_exactly(network, @seat, @routes.size, @nearest_bottleneck + @other_houses)
    and @other_houses == bottlenecks.others_among(
      network,
      @seat,
      @routes.size,
      @nearest_bottleneck,
      @routes.flat_map(route => route),
    )
}

pub fn Plan.new(network: Network, seat: Site) -> Plan {
  require network.is_seat(seat)
  claim result.seat == seat and result.suits(network)

  search.Proposal { routes, bottleneck, is_near } =
    search.propose(network.kinds, network.roads, seat, wanted)
  if routes.size > wanted or share_a_house(routes) { panic("the routes aren't independent") }
  if not routes.all(route => can_ride(network, route, seat)) { panic("a route leaves the road") }
  if routes.size == wanted {
    return Plan { seat, routes, nearest_bottleneck: [], other_houses: [] }
  }

  if bottleneck.size != routes.size or not cuts.is_fenced_in(network, is_near, bottleneck, seat) {
    panic("there's a way round the bottleneck")
  }

  if not nearest.confirm(network, seat, routes, bottleneck) { panic("there's a nearer bottleneck") }

  prove every way: Route {
    if leads_to(network, way, seat) {
      any house in bottleneck { way.has(house) }
    }
  } by {
    cuts.meets_the_bottleneck(network, is_near, bottleneck, seat, way)
  }

  other_houses = bottlenecks.others(network, seat, routes, bottleneck)
  Plan { seat, routes, nearest_bottleneck: bottleneck, other_houses }
}

pub fn Plan.has_its_roads(self, network: Network) -> Bool {
  claim result == every route in @routes { leads_to(network, route, @seat) }

  @routes.all(route => can_ride(network, route, @seat))
}

// The court misses nothing. Up to three, it has as many routes as anyone could find.
pub proof fn finds_all_there_are(network: Network, seat: Site, rival: [Route]) {
  require network.is_seat(seat) and rival.size <= wanted and are_independent(rival)
  require every route in rival { leads_to(network, route, seat) }
  claim if Plan(network, seat) returns plan { plan.routes.size >= rival.size }

  if Plan(network, seat) returns plan and plan.routes.size < rival.size {
    needs_a_house_each(network, seat, rival, plan.nearest_bottleneck)
  }
}

// Independent routes can't get through the same house of a bottleneck.
proof fn needs_a_house_each(network: Network, seat: Site, routes: [Route], bottleneck: [Site]) {
  require routes.size <= wanted and are_independent(routes)
  require every route in routes { leads_to(network, route, seat) }
  require cuts_off(network, bottleneck, seat)

  claim routes.size <= bottleneck.size

  if routes.size > 0 {
    prove any house in bottleneck { routes[0].has(house) }
  }

  if routes.size > 1 {
    prove any house in bottleneck { routes[1].has(house) }
  }

  if routes.size > 2 {
    prove any house in bottleneck { routes[2].has(house) }
  }
}

fn share_a_house(routes: [Route]) -> Bool {
  claim result == not are_independent(routes)

  for later in 0..routes.size {
    for earlier in 0..later {
      if routes[earlier].any(house => routes[later].has(house)) { return true }
    }
  }

  false
}

fn can_ride(network: Network, route: [Site], seat: Site) -> Bool {
  claim result == leads_to(network, route, seat)

  if route.is_empty() or not route.all(house => network.is_house(house)) { return false }
  for step in 1..route.size {
    if not network.joins(route[step - 1], route[step]) { return false }
  }

  network.joins(capital, route[0]) and network.joins(route[route.size - 1], seat)
}
