import random
import ../rules/network { Kind, capital }
import ../rules/routes { Plan }
import ./atlas { atlas_with_trails }
import ./founding

// A new empire that has lost some of its roads at random, and has all the stone that it could need.
fn ruined_empire(seed: Int) -> (Atlas, Network) {
  (atlas, founded) = founding.found(u32(seed))
  var network = Network(founded.kinds[1..], stone: 10_000), rng = random.new(seed)
  for road in founded.roads {
    if rng.below(30) >= seed % 4 { network.build(road) }
  }

  (atlas, network)
}

fn with_roads(take network: Network, roads: [Road]) -> Network {
  for road in roads { network.build(road) }
  network
}

// The least that any set of these trails costs, of those that give the seat three routes.
fn least_cost(network: Network, seat: Site, trails: [Road]) -> Int? {
  if Plan(network, seat).routes.size == 3 { return 0 }
  first = try trails.first()
  if_built = (try least_cost(with_roads(network, [first]), seat, trails[1..])) + first.cost
  min(if_built, least_cost(network, seat, trails[1..]) else if_built)
}

test "on a small map, the surveyor agrees with trying every set of trails" (seed: u32) {
  var network = Network([Kind.seat, Kind.seat] + List.filled(6, Kind.house), stone: 1000)
  var rng = random.new(seed), trails = List<Road>()
  for b in 3..9 {
    for a in 0..b {
      trails.push(Road { a, b, length: u16(rng.below(99)), cost: u16(1 + rng.below(9)) })
    }
  }

  rng.shuffle(edit trails)
  trails.truncate(20)
  network = with_roads(network, trails[..9])
  needed = roads_needed(atlas_with_trails(trails), network, 1)
  expect needed.map(roads => cost_of(roads)) == least_cost(network, 1, trails[9..])
  if needed is some(roads) { expect Plan(with_roads(network, roads), 1).routes.size == 3 }
}

// One step in changing a set of routes, and the stone that it costs or saves. A rider enters a site
// at twice its number, and leaves it at the next.
data Swap { from: Int, to: Int, stone: Int }

// Each house or trail can be taken up if no route has it, or given back if one does.
fn swaps_for(plan: Plan, atlas: Atlas, network: Network) -> List<Swap> {
  var swaps = List<Swap>(), legs = Set<(Site, Site)>()
  for route in plan.routes {
    stops = [capital] + route + [plan.seat]
    for leg in 1..stops.size { legs.add((stops[leg - 1], stops[leg])) }
  }

  for house in 0..network.kinds.size {
    if plan.routes.any(route => route.has(house)) {
      swaps.push(Swap { from: 2 * house + 1, to: 2 * house, stone: 0 })
    } else if network.is_house(house) {
      swaps.push(Swap { from: 2 * house, to: 2 * house + 1, stone: 0 })
    }
  }

  for trail in atlas.trails {
    stone = if network.joins(trail.a, trail.b) { 0 } else { Int(trail.cost) }
    for (start, end) in [(trail.a, trail.b), (trail.b, trail.a)] {
      swaps.push(Swap { from: 2 * start + 1, to: 2 * end, stone })
      if legs.has((start, end)) {
        swaps.push(Swap { from: 2 * end, to: 2 * start + 1, stone: -stone })
      }
    }
  }

  swaps
}

// Whether some round of swaps saves stone. If none does, the savings soon stop growing.
fn can_save_stone(swaps: [Swap], site_count: Size) -> Bool {
  var best = List.filled(2 * site_count, 0)
  for _ in 0..=best.size {
    before = copy best
    for swap in swaps {
      best[swap.to] = min(best[swap.to], best[swap.from] + swap.stone)
    }

    if best == before { return false }
  }

  true
}

// A real map has too many sets of trails to try. But any other three routes differ from these by
// rounds of swaps, so they can only be cheaper if some round is.
test "on a real map, the surveyor's roads give three routes, and no rerouting would save stone" {
  (atlas, network) = ruined_empire(each(0..16))
  for seat in 1..=province_count {
    roads = roads_needed(atlas, network, seat) else panic("there's no room for three")
    plan = Plan(with_roads(network, roads), seat)
    ridden = atlas.trails_ridden(plan)
    expect plan.routes.size == 3 and roads.all(road => ridden.has(road))
    expect not can_save_stone(swaps_for(plan, atlas, network), network.kinds.size)
  }
}

test "the next works are those of the province that's cheapest to finish" {
  (atlas, network) = ruined_empire(each(0..8))
  choices = List
    .filled_by(province_count, index => roads_needed(atlas, network, index + 1) else [])
    .filter(roads => not roads.is_empty())
  works = next_works(atlas, network)
  expect choices.has(works) and choices.all(roads => cost_of(roads) >= cost_of(works))
}
