// An edict on its way to one province, with a rider on each route.
import ../land/atlas { Atlas }
import ../rules/mosaic { Mosaic }
import ../rules/network { Network, Road, Site, capital }
import ../rules/routes { Plan }
import ../rules/scribes { Faults, Report }

// In the map's units for each second.
const riding_speed = 80.0

// `faults` are the ones that its riders have met or are going to. They all stood at one moment, or
// else a single smudge that was moved from house to house could spoil two copies of one edict.
pub type Dispatch {
  pub readonly number: Size,
  pub readonly plan: Plan,
  pub readonly edict: Mosaic,
  pub readonly faults: Faults,
  sent_at: F64,
  roads: List<List<Road>>,
}
  claim @roads.size == @plan.routes.size
  claim every index, houses in @plan.routes { @roads[index].size == houses.size + 1 }

// `progress` runs from 0 to 1 along the road that he's on. He has no `banner` if his scroll is
// sealed.
pub data Rider { from: Site, to: Site, progress: F32, banner: Banner? }

// The copy in a rider's hand, as anyone can see it.
pub data Banner { picture: Mosaic, is_true: Bool }

pub fn Dispatch.new(
  number: Size,
  atlas: Atlas,
  plan: Plan,
  edict: Mosaic,
  faults: Faults,
  now: F64,
) -> Dispatch {
  roads = plan.routes.map(route => atlas.trails_along(route, plan.seat))
  Dispatch { number, plan, sent_at: now, edict, faults, roads }
}

// How many houses a route's rider has passed, and how far he is along the next road. It's none
// once he has arrived.
fn Dispatch.whereabouts(self, route: Size, now: F64) -> (Size, F32)? {
  var ridden = (now - @sent_at) * riding_speed
  for passed, road in @roads[route] {
    if ridden < F64(road.length) { return (passed, F32(ridden / F64(road.length))) }
    ridden -= F64(road.length)
  }

  none
}

pub fn Dispatch.riders(self, now: F64, is_sealed: Bool = false) -> List<Rider> {
  claim every network: Network {
    if @plan.has_its_roads(network) {
      every rider in result { network.joins(rider.from, rider.to) }
    }
  }

  claim every rider in result { (rider.banner is none) == is_sealed }

  var riders = List<Rider>()
  for index, houses in @plan.routes {
    (passed, progress) = @whereabouts(index, now) else continue
    riders.push(Rider {
      from: if passed == 0 { capital } else { houses[passed - 1] },
      to: if passed == houses.size { @plan.seat } else { houses[passed] },
      progress,
      banner: if is_sealed { none } else { @banner_after(houses[..passed]) },
    })
  }

  riders
}

fn Dispatch.banner_after(self, houses: [Site]) -> Banner {
  picture = scribes.copy_along(@edict, houses, @faults)
  Banner { picture, is_true: picture == @edict }
}

// The governor waits for the last rider before he compares the copies.
pub fn Dispatch.has_arrived(self, now: F64) -> Bool {
  for route in 0..@roads.size {
    if @whereabouts(route, now) is not none { return false }
  }

  true
}

pub fn Dispatch.report(self) -> Report { scribes.deliver(@edict, @plan, @faults) }

// Takes up the faults as they now stand, at the houses that no rider has passed. An edict that
// bears the mark of a fault which has gone picks up no new one.
pub fn Dispatch.meet(edit self, faults: Faults, now: F64) {
  claim identical(self, Dispatch { ..old self, faults: @faults })
  claim scribes.are_among(@faults, faults) or scribes.are_among(@faults, old @faults)
  claim every house: Site {
    (had, has) = ((old @faults).get(house), @faults.get(house))
    if (old self).has_passed(house, now) {
      has == had
    } else if had != faults.get(house) and (old self).outlasts_a_fault(faults, now) {
      has is none
    } else {
      has == faults.get(house)
    }
  }

  passed = @houses_passed(now)
  if @faults.any((house, fault) => passed.has(house) and faults.get(house) != fault) {
    @faults.retain((house, fault) => passed.has(house) or faults.get(house) == fault)
  } else {
    var met = faults
    met.retain((house, _) => not passed.has(house) or @faults.has(house))
    @faults = met
  }
}

fn Dispatch.houses_passed(self, now: F64) -> List<Site> {
  claim every house: Site { result.has(house) == @has_passed(house, now) }

  var passed = List<Site>()
  for index, houses in @plan.routes {
    passed.extend(houses[..@whereabouts(index, now)?.0 else houses.size])
  }

  passed
}

// Whether some rider has been through this house.
pub spec fn Dispatch.has_passed(self, house: Site, now: F64) -> Bool {
  any index, houses in @plan.routes {
    houses[..@whereabouts(index, now)?.0 else houses.size].has(house)
  }
}

// Whether some rider carries the work of a fault that isn't among these.
pub spec fn Dispatch.outlasts_a_fault(self, faults: Faults, now: F64) -> Bool {
  any house, fault in @faults { @has_passed(house, now) and faults.get(house) != fault }
}
