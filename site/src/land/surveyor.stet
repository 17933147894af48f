// The court's surveyor, who works out which roads would give a province its three routes.
import ../rules/network { Network, Road, Site }
import ../rules/routes
import ../rules/search
import ./atlas { Atlas }
import ./sites { province_count }

// The cheapest roads that would do it, which are none at all if the province has three routes.
// The answer is `none` if the land leaves no room for three.
pub fn roads_needed(atlas: Atlas, network: Network, seat: Site) -> List<Road>? {
  needed_among(priced_trails(atlas, network), atlas, network, seat)
}

// The roads for whichever province is cheapest to finish, or no roads if none can be helped.
pub fn next_works(atlas: Atlas, network: Network) -> List<Road> {
  priced = priced_trails(atlas, network)
  var choices = List<List<Road>>()
  for seat in 1..=province_count {
    if needed_among(priced, atlas, network, seat) is some(roads) and not roads.is_empty() {
      choices.push(roads)
    }
  }

  choices.min_by(roads => cost_of(roads)) else []
}

pub fn cost_of(roads: [Road]) -> Int { roads.sum(road => Int(road.cost)) }

// The search looks for the shortest routes, so it finds the cheapest if prices stand in for
// lengths.
fn priced_trails(atlas: Atlas, network: Network) -> List<Road> {
  atlas.trails.map(trail => Road {
    ..trail,
    length: if network.joins(trail.a, trail.b) { 0 } else { trail.cost },
  })
}

fn needed_among(priced: [Road], atlas: Atlas, network: Network, seat: Site) -> List<Road>? {
  found = search.propose(network.kinds, priced, seat, routes.wanted).routes
  if found.size < routes.wanted { return none }
  found
    .flat_map(route => atlas.trails_along(route, seat))
    .filter(road => not network.joins(road.a, road.b))
}
