// The empire's sites, the roads between them, and the stone that paves those roads.

// A site is known by its place in a Network's list.
pub type Site = Size

// Only a relay house passes an edict on. A seat is a province's chief town, where a route ends.
pub type Kind = capital | house | seat

pub const capital: Site = 0

// A road runs both ways, so its ends are kept in order. `cost` is in blocks of stone.
pub data Road { a: Site, b: Site, length: u16, cost: u16 } where a < b

pub fn Road.joins(self, one: Site, other: Site) -> Bool {
  (@a == one and @b == other) or (@a == other and @b == one)
}

pub type Network {
  pub readonly kinds: List<Kind>,
  pub readonly roads: List<Road>,
  pub readonly stone: Size,
  pub readonly supply: u32,
}
  claim @kinds.first() == some(:capital)
  // Every road has a relay house on it, so no edict reaches a province without being recopied.
  claim every road in @roads {
    road.b < @kinds.size and (@kinds[road.a] == :house or @kinds[road.b] == :house)
  }
  // No two roads join the same sites.
  claim every later in 0..@roads.size {
    every earlier in 0..later { not @roads[earlier].joins(@roads[later].a, @roads[later].b) }
  }
  // Stone is never made or lost. It's either in the store or in a road.
  claim @stone + @roads.sum(road => Int(road.cost)) == @supply
  claim every method { @supply == old @supply and @kinds == old @kinds }

// The capital is site 0, and `others` are the sites after it.
pub fn Network.new(others: [Kind], stone: u32) -> Network {
  var kinds: List<Kind> = [:capital]
  kinds.extend(others)
  Network { kinds, roads: [], stone, supply: stone }
}

pub fn Network.is_house(self, site: Site) -> Bool { site < @kinds.size and @kinds[site] == :house }

pub fn Network.is_seat(self, site: Site) -> Bool { site < @kinds.size and @kinds[site] == :seat }

pub fn Network.joins(self, one: Site, other: Site) -> Bool {
  @roads.any(road => road.joins(one, other))
}

pub fn Network.road_between(self, one: Site, other: Site) -> Road? {
  @roads.first_where(road => road.joins(one, other))
}

pub fn Network.can_build(self, road: Road) -> Bool {
  road.b < @kinds.size
    and (@is_house(road.a) or @is_house(road.b))
    and not @joins(road.a, road.b)
    and road.cost <= @stone
}

pub fn Network.build(edit self, road: Road) {
  require @can_build(road)
  claim @roads == old @roads + [road]
  claim @stone == old @stone - road.cost

  @roads.push(road)
  @stone -= road.cost
}

// Tears up the road between two sites, if there is one, and puts its stone back in the store.
pub fn Network.demolish(edit self, one: Site, other: Site) {
  claim not @joins(one, other)
  claim every road in old @roads { road.joins(one, other) or @roads.has(road) }
  claim every road in @roads { (old @roads).has(road) }

  index = @roads.find_where(road => road.joins(one, other)) else return
  @stone += @roads.remove(index).cost
}
