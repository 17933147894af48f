import random
import ./network { Kind, Road }

// Site 0 is the capital, sites 1 and 2 are seats, and the rest are houses.
const site_count = 10
const seat = 1

fn network_of(pairs: [(Site, Site)], lengths: [u16] = []) -> Network {
  var network = Network([Kind.seat, Kind.seat] + List.filled(site_count - 3, Kind.house), stone: 0)
  for index, (a, b) in pairs {
    if a == b { continue }
    road = Road { a: min(a, b), b: max(a, b), length: lengths.get(index) else 1, cost: 0 }
    if network.can_build(road) { network.build(road) }
  }

  network
}

test "three routes need no bottleneck" {
  plan = Plan(network_of([(0, 3), (0, 4), (0, 5), (3, 1), (4, 1), (5, 6), (6, 1)]), seat)
  expect plan.routes == [[3], [4], [5, 6]] and plan.nearest_bottleneck.is_empty()
}

test "a province that no road reaches has no routes, and no house is to blame" {
  plan = Plan(network_of([(0, 3), (4, 1)]), seat)
  expect plan.routes.is_empty() and plan.nearest_bottleneck.is_empty()
}

test "a route can't go through another province's seat" {
  plan = Plan(network_of([(0, 3), (3, 1), (0, 4), (4, 2), (2, 5), (5, 1)]), seat)
  expect plan.routes == [[3]] and plan.nearest_bottleneck == [3]
}

// The capital and the houses that it reaches, once those whose bits are set in `closed` are shut.
fn reached_despite(network: Network, closed: Int) -> List<Site> {
  var reached: List<Site> = [capital]
  for _ in 0..site_count {
    for site in 3..site_count {
      is_open = (closed >> site) & 1 == 0
      if is_open and not reached.has(site) and reached.any(from => network.joins(from, site)) {
        reached.push(site)
      }
    }
  }

  reached
}

fn is_reachable(network: Network, closed: Int) -> Bool {
  reached_despite(network, closed).any(from => network.joins(from, seat))
}

// By Menger's theorem, this is also the most routes that share no house.
fn fewest_houses_that_cut_off(network: Network) -> Int {
  var fewest = wanted
  for closed in 0..(1 << site_count) by 8 {
    if closed.count_ones() < fewest and not is_reachable(network, closed) {
      fewest = closed.count_ones()
    }
  }

  fewest
}

// Of the smallest sets of houses that cut the seat off, the one that's nearest the capital leaves
// it the fewest sites.
fn check_by_brute_force(network: Network) {
  (plan, fewest) = (Plan(network, seat), fewest_houses_that_cut_off(network))
  expect plan.routes.size == fewest
  if fewest == wanted {
    expect plan.nearest_bottleneck.is_empty() and plan.other_houses.is_empty()
    return
  }

  smallest = List
    .filled_by(1 << (site_count - 3), houses => houses << 3)
    .filter(closed => closed.count_ones() == fewest and not is_reachable(network, closed))
  nearest = smallest.min_by(closed => reached_despite(network, closed).size)
  expect nearest == plan.nearest_bottleneck.sum(house => 1 << house)

  in_any = List
    .filled_by(site_count, site => Site(site))
    .filter(site => smallest.any(closed => (closed >> site) & 1 == 1))
  expect (plan.nearest_bottleneck + plan.other_houses).sorted() == in_any
}

test "of several bottlenecks, the one nearest the capital is shown" {
  expect Plan(network_of([(0, 5), (5, 3), (3, 4), (4, 1)]), seat).nearest_bottleneck == [5]

  // House 9 is a way round 3, and nothing goes round 6.
  two_lanes: List<(Site, Site)> = [
    (0, 3), (3, 4), (4, 5), (5, 1), (0, 6), (6, 7), (7, 1), (0, 9), (9, 4),
  ]
  network = network_of(two_lanes)
  plan = Plan(network, seat)
  expect plan.nearest_bottleneck == [4, 6]
  expect not nearest.confirm(network, seat, plan.routes, [5, 6])
  expect not nearest.confirm(network, seat, plan.routes, [4, 7])
}

test "the other bottleneck houses are listed route by route, from the capital outward" {
  expect Plan(network_of([(0, 5), (5, 4), (4, 3), (3, 1)]), seat).other_houses == [4, 3]

  plan = Plan(network_of([(0, 9), (9, 8), (8, 7), (7, 1), (0, 3), (3, 5), (5, 4), (4, 1)]), seat)
  expect plan.routes == [[9, 8, 7], [3, 5, 4]] and plan.other_houses == [8, 7, 5, 4]
}

test "a way round a house counts, unless it goes through another province's seat" {
  lane: List<(Site, Site)> = [(0, 3), (3, 4), (4, 5), (5, 1)]
  expect Plan(network_of(lane + [(3, 6), (6, 5)]), seat).other_houses == [5]
  expect Plan(network_of(lane + [(3, 2), (2, 5)]), seat).other_houses == [4, 5]
}

test "a house may only be in a bottleneck with a partner that isn't the nearest" {
  // The road from 3 to 7 goes round 4 and 6 at once, so 4 needs 7.
  lanes: List<(Site, Site)> = [(0, 3), (3, 4), (4, 1), (0, 6), (6, 7), (7, 1), (3, 7)]
  plan = Plan(network_of(lanes), seat)
  expect plan.nearest_bottleneck == [3, 6] and plan.other_houses == [4, 7]
}

test "on any roads, the search passes its check and agrees with trying every set of houses" (
  seed: u32,
) {
  var rng = random.new(seed)
  pairs =
    List.filled_by(rng.below(70), _ => (Site(rng.below(site_count)), Site(rng.below(site_count))))
  network = network_of(pairs, List.filled_by(pairs.size, _ => u16(rng.below(20))))
  check_by_brute_force(network)
}

test "the same holds of all 16,384 ways to join four houses to the capital, the seat and each other" {
  set_time_limit(120s)
  var possible = List<(Site, Site)>()
  for house in 3..7 {
    possible.extend([(capital, house), (seat, house)])
    for other in 3..house { possible.push((other, house)) }
  }

  for chosen in 0..(1 << possible.size) {
    var pairs = List<(Site, Site)>()
    for bit, pair in possible {
      if (chosen >> bit) & 1 == 1 { pairs.push(pair) }
    }

    network = network_of(pairs)
    check_by_brute_force(network)
  }
}
