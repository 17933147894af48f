// Looks for routes that share no relay house, as a cheapest flow. Nothing here is proved. It only
// proposes an answer, which routes.stet checks.
//
// Each site is split into a front door and a back door. Roads lead from back doors to front doors,
// and only one route can walk through a house from front to back.
import ./network { Kind, Road, Site, capital }

// A route is the relay houses that it passes, in order. If there are fewer routes than were wanted,
// `is_near` marks the sites that an edict can reach and leave without entering the `bottleneck`.
pub data Proposal { routes: List<List<Site>>, bottleneck: List<Site>, is_near: List<Bool> }

// Arcs come in pairs. An arc at an odd index runs against the one before it, and following it takes
// back a step of an earlier route.
data Arc { from: Size, to: Size, length: Int, room: Int }

fn front_door(site: Site) -> Size { 2 * site }

fn back_door(site: Site) -> Size { 2 * site + 1 }

// Finds as many routes as it can, up to `wanted`, with the least length in all.
pub fn propose(kinds: [Kind], roads: [Road], seat: Site, wanted: Size) -> Proposal {
  var arcs = arcs_of(kinds, roads, wanted)
  for _ in 0..wanted {
    arrivals = shortest_ways(arcs, 2 * kinds.size)
    if arrivals[front_door(seat)] is none {
      is_near =
        List.filled_by(kinds.size, site => site == capital or arrivals[back_door(site)] is not none)
      bottleneck: List<Site> = List
        .filled_by(kinds.size, site => Site(site))
        .filter(
          site => kinds[site] == :house
            and arrivals[front_door(site)] is not none
            and not is_near[site]
        )
      return Proposal { routes: routes_in(arcs, seat), bottleneck, is_near }
    }

    send_one_more(edit arcs, arrivals, seat)
  }

  Proposal { routes: routes_in(arcs, seat), bottleneck: [], is_near: [] }
}

// A road has room for every route, so that only houses can be a bottleneck.
fn arcs_of(kinds: [Kind], roads: [Road], wanted: Size) -> List<Arc> {
  var arcs = List<Arc>()
  for site, kind in kinds {
    if kind == :house {
      add_pair(edit arcs, front_door(site), back_door(site), length: 0, room: 1)
    }
  }

  for road in roads {
    add_pair(edit arcs, back_door(road.a), front_door(road.b), road.length, room: wanted)
    add_pair(edit arcs, back_door(road.b), front_door(road.a), road.length, room: wanted)
  }

  arcs
}

fn add_pair(edit arcs: List<Arc>, from: Size, to: Size, length: Int, room: Int) {
  arcs.push(Arc { from, to, length, room })
  arcs.push(Arc { from: to, to: from, length: -length, room: 0 })
}

// For each door, the last arc of the shortest way to it from the capital, if there's any way. This
// is Bellman and Ford's method, since a step that's taken back has a negative length.
fn shortest_ways(arcs: [Arc], door_count: Size) -> List<Size?> {
  var arrivals: List<Size?> = List.filled(door_count, none)
  var distances: List<Int?> = List.filled(door_count, none)
  distances[back_door(capital)] = 0
  var has_improved = true
  while replace(edit has_improved, false) {
    for index, arc in arcs {
      if arc.room == 0 { continue }
      distance = (distances[arc.from] else continue) + arc.length
      if distances[arc.to] is some(known) and known <= distance { continue }
      (distances[arc.to], arrivals[arc.to], has_improved) = (distance, index, true)
    }
  }

  arrivals
}

fn send_one_more(edit arcs: List<Arc>, arrivals: [Size?], seat: Site) {
  var door = front_door(seat)
  while arrivals[door] is some(index) {
    arcs[index].room -= 1
    arcs[index ^ 1].room += 1
    door = arcs[index].from
  }
}

// The routes that the flow makes up. An arc is in use if there's room to take it back.
fn routes_in(arcs: [Arc], seat: Site) -> List<List<Site>> {
  var used = List<Arc>()
  for index in 0..arcs.size by 2 {
    if arcs[index + 1].room > 0 { used.push(arcs[index]) }
  }

  used.filter(arc => arc.from == back_door(capital)).map(first => follow(used, first, seat))
}

fn follow(used: [Arc], first: Arc, seat: Site) -> List<Site> {
  var houses = List<Site>(), site = first.to / 2
  while site != seat {
    houses.push(site)
    onward = used.first_where(arc => arc.from == back_door(site)) else panic("a route stops short")
    site = onward.to / 2
  }

  houses
}
