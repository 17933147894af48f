// All that never changes about one empire: its land, its sites, and where a road could go.
import shading { Vec2, saturate }
import ../rules/network { Road, Site, capital }
import ../rules/routes { Plan }
import ./sites { Place, province_count }
import ./terrain { Terrain }

// No road between two sites is longer than this.
const reach: F32 = 235

const paces_per_stone: F32 = 45
const bridge_cost = 2
const mountain_cost = 10

// `trails` has each road that could be built, shortest first.
pub type Atlas {
  pub readonly terrain: Terrain,
  pub readonly places: List<Place>,
  pub readonly trails: List<Road> = [],
}

// Why no road can go between two sites.
pub type Obstacle = no_house | too_far | sea | site_in_the_way

pub fn Atlas.new(seed: Int) -> Atlas {
  land = Terrain(seed)
  var atlas = Atlas { terrain: land, places: sites.settle(land, seed) }
  for b in 0..atlas.places.size {
    for a in 0..b {
      if atlas.obstacle(a, b) is none { atlas.trails.push(atlas.measure(a, b)) }
    }
  }

  atlas.trails.sort_by(trail => trail.length)
  atlas
}

pub fn Atlas.at(self, site: Site) -> Vec2 { @places[site].at }

// The site that a pointer is on, if it's within `slack` of one.
pub fn Atlas.site_near(self, at: Vec2, slack: F32) -> Site? {
  var nearest: Site? = none, least = slack
  for site, place in @places {
    gap = (place.middle() - at).length() - place.radius()
    if gap < least { (nearest, least) = (site, gap) }
  }

  nearest
}

// The nearest site that lies within 45 degrees of a direction. Distance is counted across and then
// down, since with that measure, heading for any site in these steps is sure to get there.
pub fn Atlas.site_toward(self, from: Site, direction: Vec2) -> Site? {
  var nearest: Site? = none, least = F32.max_value()
  for site, place in @places {
    way = place.at - @at(from)
    (ahead, aside) = (way.dot(direction), way.cross(direction).abs())
    if site != from and aside <= ahead and ahead + aside < least {
      (nearest, least) = (site, ahead + aside)
    }
  }

  nearest
}

// The capital or the seat whose land this is: the nearest on the same side of the mountains.
pub fn Atlas.town_ruling(self, at: Vec2) -> Site {
  towns = List
    .filled_by(province_count + 1, town => Site(town))
    .filter(town => @terrain.region(@at(town)) == @terrain.region(at))
  nearest =
    towns.min_by(town => (@at(town) - terrain.meander(at)).length_squared().to_int_clamped())
  nearest else panic("a region has no town")
}

pub fn Atlas.trail_between(self, one: Site, other: Site) -> Road? {
  @trails.first_where(trail => trail.joins(one, other))
}

// The roads that a route takes, from the capital to the seat.
pub fn Atlas.trails_along(self, route: [Site], seat: Site) -> List<Road> {
  stops = [capital] + route + [seat]
  List.filled_by(
    stops.size - 1,
    leg => @trail_between(stops[leg], stops[leg + 1]) else panic("a route leaves the trails"),
  )
}

// The roads that a plan's riders take, route by route.
pub fn Atlas.trails_ridden(self, plan: Plan) -> List<Road> {
  plan.routes.flat_map(route => @trails_along(route, plan.seat))
}

pub fn Atlas.obstacle(self, a: Site, b: Site) -> Obstacle? {
  (from, to) = (@at(a), @at(b))
  if (to - from).length() > reach { return :too_far }
  if @places[a].kind != :house and @places[b].kind != :house { return :no_house }
  for step in 1..8 {
    if @terrain.distance_to_coast(from.mix(to, F32(step) / 8)) < 12 { return :sea }
  }

  for site, place in @places {
    clearance: F32 = if place.kind == :house { 30 } else { 50 }
    is_on_site = site != a and site != b and distance_to_line(place.at, from, to) < clearance
    is_behind_flag = place.kind != :house and distance_to_line(place.flag(), from, to) < 36
    if is_on_site or is_behind_flag { return :site_in_the_way }
  }

  none
}

fn Atlas.measure(self, a: Site, b: Site) -> Road {
  length = (@at(b) - @at(a)).length()
  var cost = (length / paces_per_stone).ceil().to_int_clamped()
  if @crosses_river(a, b) { cost += bridge_cost }
  if @crosses_mountains(a, b) { cost += mountain_cost }
  Road { a, b, length: u16(length.to_int_clamped()), cost: u16(cost) }
}

pub fn Atlas.crosses_river(self, a: Site, b: Site) -> Bool {
  @terrain.across_river(@at(a)) * @terrain.across_river(@at(b)) < 0
}

// A road to a pass doesn't count, since the way through is already there.
pub fn Atlas.crosses_mountains(self, a: Site, b: Site) -> Bool {
  not @places[a].is_pass
    and not @places[b].is_pass
    and @terrain.region(@at(a)) != @terrain.region(@at(b))
}

pub fn distance_to_line(at: Vec2, from: Vec2, to: Vec2) -> F32 {
  along = saturate((at - from).dot(to - from) / max((to - from).length_squared(), 0.001))
  (at - from.mix(to, along)).length()
}
