// The empire as it runs: edicts set out, riders arrive, and the player changes roads and houses.
import ../land/atlas { Atlas }
import ../land/founding
import ../land/sites { province_count }
import ../rules/mosaic { Mosaic }
import ../rules/network { Network, Road, Site }
import ../rules/routes { Plan, Route }
import ../rules/scribes { Faults, Report }
import ../rules/suspects
import ./annals { Annals, Departure }
import ./edicts { Edict, Mischief }
import ./hunt { Hunt }
import ./post { Dispatch, Rider }

// Only a few houses can be faulty at once.
pub const most_faulty = 5

// The court sends riders to one province at a time, and changes its edict after some full rounds.
const seconds_between_dispatches = 0.4
const dispatches_per_edict = 10 * province_count

// `report` is what the province flies. It came by the dispatch that has this `number`.
pub data Province { plan: Plan, report: Report, number: Size }

// The provinces are in the order of their seats, which are sites 1 and up. Dispatches are numbered
// as they set out, since the time can't put those of a paused game in order. `mischief` is what
// the player can see. A hidden scribe is only in `hunt`, which no other module can read.
pub type Empire {
  pub readonly atlas: Atlas,
  pub readonly network: Network,
  pub readonly provinces: List<Province>,
  pub readonly mischief: Map<Site, Mischief> = Map(),
  pub readonly edict: Edict,
  pub readonly time: F64 = 0.0,
  hunt: Hunt? = none,
  own_edict: Mosaic? = none,
  dispatches: List<Dispatch> = [],
  next_number: Size,
  sent_count: Int = 0,
  past: ProofOnly<Annals>,
}
  claim @mischief.size <= most_faulty
  claim every house, _ in @mischief { @network.is_house(house) }
  // During a hunt no house shows as faulty, and nothing has changed since its first edict set out.
  claim if @hunt is some(chase) {
    @mischief.size == 0
      and @network.is_house(chase.scribe)
      and chase.first_number <= @next_number
      and every number, sent in @past.departures {
        number < chase.first_number or sent.moment == @past.moments.size - 1
      }
  }
  // Only an arrival clears a suspect, and he stays where he is.
  claim every method except [step, receive, start_hunt, end_hunt, change_scribes] {
    identical(@hunt, old @hunt)
  }
  // Each province has a plan of its own, which is true of the roads as they are now.
  claim @provinces.size == province_count
  claim every index, province in @provinces {
    province.plan.seat == index + 1 and province.plan.suits(@network)
  }
  // An edict that's on its way still has its roads, and a rider for each route that there is now.
  claim every dispatch in @dispatches {
    1 <= dispatch.plan.seat <= province_count
      and dispatch.plan.routes.size == @provinces[dispatch.plan.seat - 1].plan.routes.size
      and dispatch.plan.has_its_roads(@network)
  }
  // Each flag is the vote on an edict that was sent to it, whose faults all stood at once.
  claim every province in @provinces {
    @past.account_for_flag(province.number, province.plan.seat, province.report)
  }
  claim every dispatch in @dispatches { @past.account_for_dispatch(dispatch) }
  // The annals are up to date, and are never rewritten.
  claim @past.departures.size == @next_number
  claim @past.moments.size > 0
    and identical(@past.moments[@past.moments.size - 1], faults_of(@mischief, @hunt))
  claim every method { (old @past.departures).is_prefix_of(@past.departures) }
  // A flag only gives way to one that was sent later, with a copy for each route that there is now.
  claim every method {
    every index, province in @provinces {
      was = (old @provinces)[index]
      (province.number == was.number and province.report == was.report)
        or (province.number > was.number
          and province.report.copies.size == province.plan.routes.size)
    }
  }
  // Only a house's turning faulty or careful changes an edict that's on its way.
  claim every method except [set_mischief, start_hunt, end_hunt, change_scribes] {
    every dispatch in @dispatches {
      dispatch.number >= old @next_number or any was in old @dispatches { identical(was, dispatch) }
    }
  }
  // Houses and roads only change when they're told to.
  claim every method except [set_mischief, start_hunt, end_hunt, change_scribes] {
    identical(@mischief, old @mischief) and identical(@past.moments, old @past.moments)
  }
  claim every method except [build, demolish, change_roads] { @network == old @network }
  claim every method { @network.supply == old @network.supply }

// What one faulty house can do to the flag that the player sees, however the fault is moved about
// and whatever becomes of the roads: nothing against three copies, and only gaps against two.
pub proof fn one_house_is_outvoted(empire: Empire, seat: Site) {
  require 1 <= seat <= province_count
  require empire.past.have_one_fault_at_a_time(empire.provinces[seat - 1].number)

  spec flag = empire.provinces[seat - 1].report
  spec sent = empire.past.departures[empire.provinces[seat - 1].number]
  claim if flag.copies.size == 3 { flag.belief == sent.edict and flag.verdict() == :exact }
  claim if flag.copies.size == 2 { flag.verdict() != :misled }

  prove every faults: Faults {
    if empire.past.account_for_faults(sent, faults) { faults.size <= 1 }
  } by {
    annals.one_at_most(empire.past, empire.provinces[seat - 1].number, faults)
  }
}

// That goes for every edict that sets out during a hunt, however many houses were faulty before it.
pub proof fn a_hunt_has_one_fault(empire: Empire, number: Size) {
  require empire.hunt is some(chase) and chase.first_number <= number < empire.next_number
  claim empire.past.have_one_fault_at_a_time(number)
}

pub fn Empire.new(seed: u32) -> Empire {
  (atlas, network) = founding.found(seed)
  edict = edicts.all[0]
  mischief = Map<Site, Mischief>()

  // The first edict has already reached every province.
  plans = founding.plans_for(network)
  faults = edicts.faults_of(mischief)
  provinces = List.filled_by(province_count, number => Province {
    plan: plans[number],
    report: scribes.deliver(edict.picture, plans[number], faults),
    number,
  })

  spec past = Annals {
    moments: [faults],
    departures: plans.map(plan => Departure { edict: edict.picture, plan, moment: 0 }),
  }

  Empire {
    atlas,
    network,
    provinces,
    mischief,
    edict,
    next_number: province_count,
    past: proof_only(past),
  }
}

pub fn Empire.province(self, seat: Site) -> read Province {
  claim result.plan.seat == seat

  @provinces[seat - 1]
}

// Today's routes, to all of the provinces.
pub fn Empire.routes(self) -> List<Route> { @provinces.flat_map(province => province.plan.routes) }

// How many provinces have all three of their routes.
pub fn Empire.safe_count(self) -> Int {
  @provinces.count(province => province.plan.routes.size == routes.wanted)
}

pub fn Empire.riders(self) -> List<Rider> {
  claim every rider in result { @network.joins(rider.from, rider.to) }
  claim every rider in result { (rider.banner is none) == @is_hunting() }

  @dispatches.flat_map(dispatch => dispatch.riders(@time, is_sealed: @is_hunting()))
}

// ## Time

pub fn Empire.step(edit self, seconds: F64) {
  // No edict is lost. It rides on until it arrives, and is then flown unless a later one is.
  claim every dispatch in old @dispatches {
    if dispatch.has_arrived(@time) {
      @provinces[dispatch.plan.seat - 1].number >= dispatch.number
    } else {
      any riding in @dispatches { riding.number == dispatch.number }
    }
  }

  // A new flag is the vote on the very copies that its riders carried.
  claim every index, province in @provinces {
    province.number == (old @provinces)[index].number
      or province.number >= old @next_number
      or any dispatch in old @dispatches {
        dispatch.number == province.number and dispatch.report() == province.report
      }
  }

  // A suspect is cleared if an edict that doesn't fit arrives, and not otherwise. `receive` says
  // the same in one claim, for these edicts and any that set out in this step.
  claim @is_hunting() == old @is_hunting()
  claim if old @hunt is some(was) and @hunt is some(chase) {
    chase.continues(was) and every house in chase.suspects {
      was.suspects.has(house) and every dispatch in old @dispatches {
        if dispatch.has_arrived(@time) { was.allows(house, dispatch) }
      }
    }
  }

  claim if old @hunt is some(was) and @hunt is some(chase) {
    every house in was.suspects {
      chase.suspects.has(house) or any dispatch: Dispatch {
        (dispatch.number >= old @next_number
            or any riding in old @dispatches { identical(riding, dispatch) })
          and @past.account_for_dispatch(dispatch)
          and dispatch.has_arrived(@time)
          and not was.allows(house, dispatch)
      }
    }
  }

  @time += seconds
  while F64(@sent_count) * seconds_between_dispatches <= @time {
    invariant every dispatch in @dispatches {
      dispatch.number >= old @next_number or any was in old @dispatches { identical(was, dispatch) }
    }

    @send_next()
  }

  @receive()
}

// Takes in each edict whose last rider has arrived.
fn Empire.receive(edit self) {
  claim hunt.follows_from(@hunt, old @hunt, old @dispatches, @time)

  for index, dispatch in @dispatches {
    invariant every done in @dispatches[..index] {
      if done.has_arrived(@time) { @provinces[done.plan.seat - 1].number >= done.number }
    }

    invariant hunt.follows_from(@hunt, old @hunt, @dispatches[..index], @time)

    if not dispatch.has_arrived(@time) { continue }
    if edit @hunt is some(chase) { chase.weigh(dispatch) }

    // An edict can be overtaken by a later one, if a new road has shortened the way.
    edit province = @provinces[dispatch.plan.seat - 1]
    if dispatch.number > province.number {
      (province.report, province.number) = (dispatch.report(), dispatch.number)
    }
  }

  now = @time
  @dispatches.retain(dispatch => not dispatch.has_arrived(now))
}

fn Empire.send_next(edit self) {
  @edict = @edict_of_the_day()

  // Neighbors have neighboring numbers, so going in threes sends each party a different way.
  @send(@sent_count * 3 % province_count + 1)
  @sent_count += 1
}

fn Empire.edict_of_the_day(self) -> Edict {
  if @own_edict is some(picture) { return Edict { title: "Do as I say", picture } }
  edicts.all[@sent_count / dispatches_per_edict % edicts.all.size]
}

// Sends the player's own picture from now on, or goes back to the emperor's if it's none.
pub fn Empire.decree(edit self, take picture: Mosaic?) {
  @own_edict = picture
  @edict = @edict_of_the_day()
}

fn Empire.send(edit self, seat: Site) {
  require 1 <= seat <= province_count
  spec departure = Departure {
    edict: old @edict.picture,
    plan: old @provinces[seat - 1].plan,
    moment: old @past.moments.size - 1,
  }

  claim @past.departures == old @past.departures + [departure]
  claim any dispatch in @dispatches { dispatch.number == old @next_number }

  dispatch = Dispatch(@next_number, @atlas, @province(seat).plan, @edict.picture, @faults(), @time)
  @past = proof_only(Annals { ..@past, departures: @past.departures + [departure] })
  @dispatches.push(dispatch)
  @next_number += 1
}

// ## Faulty houses

fn faults_of(mischief: Map<Site, Mischief>, hidden: Hunt?) -> Faults {
  if hidden is some(chase) { chase.faults() } else { edicts.faults_of(mischief) }
}

fn Empire.faults(self) -> Faults { faults_of(@mischief, @hunt) }

pub fn Empire.can_corrupt(self, house: Site) -> Bool {
  @hunt is none
    and @network.is_house(house)
    and (@mischief.has(house) or @mischief.size < most_faulty)
}

// What a house has copied stays as it is. A careful house spoils nothing for the riders who are yet
// to come, and a faulty one only spares them if they carry a fault that has since gone.
spec fn Empire.has_caught_up(self, before: [Dispatch]) -> Bool {
  @dispatches.size == before.size and every index, was in before {
    every site: Site {
      met = @dispatches[index].faults.get(site)
      if was.has_passed(site, @time) {
        met == was.faults.get(site)
      } else {
        met == @faults().get(site) or (met is none and was.outlasts_a_fault(@faults(), @time))
      }
    }
  }
}

// Makes a house faulty, or careful again if `mischief` is none. It's secret, so no route changes.
pub fn Empire.set_mischief(edit self, house: Site, mischief: Mischief?) {
  require not @is_hunting() and (mischief is none or @can_corrupt(house))
  claim identical(@provinces, old @provinces)
  claim @mischief.get(house) == mischief
  claim every other: Site {
    other == house or @mischief.get(other) == (old @mischief).get(other)
  }

  claim identical(@past.moments, old @past.moments + [@faults()])

  claim @has_caught_up(old @dispatches)

  var changed = @mischief
  if mischief is some(kind) { changed[house] = kind } else { _ = changed.swap_remove(house) }
  @change_scribes(changed, none)
}

// The old faults go and the new ones come in one moment, so they never stand together.
fn Empire.change_scribes(edit self, take mischief: Map<Site, Mischief>, take hidden: Hunt?) {
  proved require mischief.size <= most_faulty
    and every house, _ in mischief { @network.is_house(house) }
  proved require if hidden is some(chase) {
    mischief.size == 0 and @network.is_house(chase.scribe) and chase.first_number == @next_number
  }

  (faults, now) = (faults_of(mischief, hidden), @time)
  (@mischief, @hunt) = (mischief, hidden)
  @past = proof_only(Annals { ..@past, moments: @past.moments + [faults] })
  for edit dispatch in @dispatches { dispatch.meet(faults, now) }
}

// ## The hunt

pub fn Empire.is_hunting(self) -> Bool { @hunt is not none }

// There are none outside a hunt.
pub fn Empire.suspects(self) -> List<Site> {
  if @hunt is some(chase) { chase.suspects } else { [] }
}

// Cleans every house, and hides a scribe in this one. `lot` gives his blot its shape.
pub fn Empire.start_hunt(edit self, scribe: Site, lot: Size) {
  require not @is_hunting()
  claim @hunt is some(chase)
    and chase.scribe == scribe
    and chase.first_number == @next_number
    and chase.blot == edicts.blot(lot)
  claim every house: Site {
    @suspects().has(house) == suspects.is_on_any(@routes(), house)
  }

  claim identical(@provinces, old @provinces) and @has_caught_up(old @dispatches)
  claim identical(@past.moments, old @past.moments + [@faults()]) and @faults().size == 1

  @change_scribes(Map(), Hunt(scribe, edicts.blot(lot), @routes(), @next_number))
}

// Cleans the scribe's house, and tells which it was.
pub fn Empire.end_hunt(edit self) -> Site {
  claim old @hunt?.scribe == result and not @is_hunting() and @mischief.size == 0
  claim identical(@provinces, old @provinces) and @has_caught_up(old @dispatches)
  claim identical(@past.moments, old @past.moments + [@faults()]) and @faults().size == 0

  scribe = @hunt?.scribe else panic("no hunt is on")
  @change_scribes(Map(), none)
  scribe
}

// ## Roads

pub fn Empire.build(edit self, roads: [Road]) {
  require roads.all(road => @atlas.trails.has(road))
  claim @network.roads == old @network.roads + roads

  var network = @network
  for road in roads { network.build(road) }
  @change_roads(network)
}

pub fn Empire.demolish(edit self, road: Road) {
  claim not @network.joins(road.a, road.b)
  claim every other in old @network.roads {
    other.joins(road.a, road.b) or @network.roads.has(other)
  }

  claim every other in @network.roads { (old @network.roads).has(other) }

  var network = @network
  network.demolish(road.a, road.b)
  @change_roads(network)
}

// Riders are called back if they've lost a road, or if their province now has more routes or
// fewer. A fresh party sets out in their place.
fn Empire.change_roads(edit self, take network: Network) {
  proved require network.kinds == @network.kinds and network.supply == @network.supply
  claim every dispatch in old @dispatches {
    routes_now = @provinces[dispatch.plan.seat - 1].plan.routes
    if dispatch.plan.has_its_roads(@network) and dispatch.plan.routes.size == routes_now.size {
      any riding in @dispatches { riding.number == dispatch.number }
    }
  }

  plans = founding.plans_for(network)
  rerouted = plans.filter(plan => plan.routes != @province(plan.seat).plan.routes)
  @dispatches.retain(
    dispatch => dispatch.plan.routes.size == plans[dispatch.plan.seat - 1].routes.size
      and dispatch.plan.has_its_roads(network)
  )
  for index, edit province in @provinces { province.plan = plans[index] }
  @network = network
  for plan in rerouted { @send(plan.seat) }
}
