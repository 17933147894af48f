// The roads that an empire starts with. They reach every province, and leave work for the player.
import shading { random }
import ../rules/network { Network, Road, Site }
import ../rules/routes { Plan }
import ./atlas { Atlas }
import ./sites { great_pass, province_count }
import ./surveyor

// The store holds this much more than the surveyor would need to finish the empire.
const spare_stone = 12

// It tries one land after another, until one makes a good game. About one in five does.
pub fn found(seed: u32) -> (Atlas, Network) {
  for attempt in 0..200 {
    atlas = Atlas(Int(seed) + attempt * 1001)
    roads = old_roads(atlas)
    if not has_a_story(atlas, paved(atlas, roads, 0)) { continue }
    if cost_to_finish(atlas, roads) is some(cost) {
      return (atlas, paved(atlas, roads, cost + spare_stone))
    }
  }

  panic("no land makes a good game")
}

fn paved(atlas: Atlas, roads: [Road], stone_left: Int) -> Network {
  kinds = atlas.places[1..].map(place => place.kind)
  var network = Network(kinds, u32(surveyor.cost_of(roads) + stone_left))
  for road in roads { network.build(road) }
  network
}

pub fn plans_for(network: Network) -> List<Plan> {
  claim result.size == province_count
  claim every index, plan in result { plan.seat == index + 1 and plan.suits(network) }

  List.filled_by(province_count, province => Plan(network, province + 1))
}

// Every province is reached, some by three routes, and the mountains' passes are the bottlenecks.
fn has_a_story(atlas: Atlas, network: Network) -> Bool {
  plans = plans_for(network)
  plans.count(plan => plan.routes.size == routes.wanted) >= 3 and plans.all(plan => {
    match atlas.terrain.region(atlas.at(plan.seat)) {
      :marches => plan.nearest_bottleneck == [great_pass]
      :highlands => plan.nearest_bottleneck == [great_pass + 1, great_pass + 2]
      :heartland => plan.routes.size >= 2
    }
  })
}

fn cost_to_finish(atlas: Atlas, roads: [Road]) -> Int? {
  plenty = 10_000
  var network = paved(atlas, roads, plenty)
  loop {
    works = surveyor.next_works(atlas, network)
    if works.is_empty() { break }
    for road in works { network.build(road) }
  }

  if plans_for(network).any(plan => plan.routes.size < routes.wanted) { return none }
  plenty - network.stone
}

// A tidy web of short roads, of which some that no route uses have fallen out of repair.
fn old_roads(atlas: Atlas) -> List<Road> {
  var roads = List<Road>()
  for trail in atlas.trails {
    if trail.length > 185 or atlas.crosses_mountains(trail.a, trail.b) { continue }
    if not roads.any(road => clash(atlas, road, trail)) { roads.push(trail) }
  }

  used = plans_for(paved(atlas, roads, 0)).flat_map(plan => atlas.trails_ridden(plan))
  for road in copy roads {
    if used.has(road) or atlas.places[road.a].is_pass or random(road.a * 131 + road.b) < 0.25 {
      continue
    }

    if min(roads_at(roads, road.a), roads_at(roads, road.b)) > 2 {
      roads.retain(other => other != road)
    }
  }

  roads
}

fn roads_at(roads: [Road], site: Site) -> Int {
  roads.count(road => road.a == site or road.b == site)
}

// Whether two roads cross, or leave one site in nearly the same direction.
fn clash(atlas: Atlas, one: Road, other: Road) -> Bool {
  (start, span) = (atlas.at(one.a), atlas.at(one.b) - atlas.at(one.a))
  (other_start, other_span) = (atlas.at(other.a), atlas.at(other.b) - atlas.at(other.a))
  alignment = span.normalize_or_zero().dot(other_span.normalize_or_zero())
  if one.a == other.a or one.b == other.b { return alignment > 0.74 }
  if one.a == other.b or one.b == other.a { return alignment < -0.74 }

  gap = other_start - start
  span.cross(gap) * span.cross(gap + other_span) < 0
    and other_span.cross(gap) * other_span.cross(gap - span) < 0
}
