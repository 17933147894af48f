import random
import ../land/sites { great_pass }
import ../land/surveyor
import ../rules/mosaic { Glaze }
import ../rules/scribes { Verdict }
import ../testing/empires { finish_roads }

fn run(edit empire: Empire, seconds: Int) {
  for _ in 0..seconds * 4 { empire.step(0.25) }
}

fn verdicts(empire: Empire) -> List<Verdict> {
  empire.provinces.map(province => province.report.verdict())
}

test "one smudge at the pass misleads all of the marches, until it's cleaned" {
  var empire = Empire(1)
  empire.set_mischief(great_pass, :smudge)
  run(edit empire, 25)
  expect verdicts(empire) == List.filled(3, Verdict.misled) + List.filled(7, :exact)

  empire.set_mischief(great_pass, none)
  run(edit empire, 25)
  expect verdicts(empire) == List.filled(10, :exact)
}

test "a new edict reaches every province" {
  var empire = Empire(1)
  run(edit empire, 39)
  expect empire.edict == edicts.all[0]
  run(edit empire, 25)
  expect empire.edict == edicts.all[1]
  expect empire.provinces.all(province => province.report.belief == edicts.all[1].picture)
}

test "the player's own edict stands until it's withdrawn" {
  var empire = Empire(1)
  empire.decree(Mosaic.plain(:jade))
  run(edit empire, 50)
  expect empire.provinces.all(province => province.report.belief == Mosaic.plain(:jade))

  empire.decree(none)
  expect empire.edict == edicts.all[1]
}

test "tearing up the roads to the pass cuts the marches off, and calls their riders back" {
  var empire = Empire(1)
  run(edit empire, 10)
  for road in empire.network.roads.filter(
    road => road.joins(great_pass, road.a) or road.joins(great_pass, road.b)
  ) {
    empire.demolish(road)
    expect empire.riders().all(rider => empire.network.joins(rider.from, rider.to))
  }

  empire.step(0.01)
  expect verdicts(empire)[..3] == [:cut_off, :cut_off, :cut_off]
}

test "with three roads everywhere, one forger fools nobody, however he's moved about" (seed: u8) {
  var empire = Empire(u32(seed % 4)), rng = random.new(seed), house = Site(great_pass)
  finish_roads(edit empire)
  for _ in 0..60 {
    empire.set_mischief(house, none)
    rider = rng.choice(empire.riders()) else panic("nobody is riding")
    if empire.network.is_house(rider.to) { house = rider.to }
    empire.set_mischief(house, :forgery)
    empire.step(rng.float())
    expect verdicts(empire) == List.filled(10, :exact)
  }
}

test "purple that the edict has spoils no rider and misleads nobody, even past a smudge" {
  var empire = Empire(1)
  empire.decree(Mosaic.plain(:ink))
  empire.set_mischief(great_pass, :smudge)
  for _ in 0..60 {
    run(edit empire, 1)
    expect empire.riders().all(rider => rider.banner?.is_true == true)
    expect verdicts(empire) == List.filled(10, :exact)
  }

  expect empire.provinces.all(
    province => province.report.copies.all(one => one == Mosaic.plain(:ink))
  )
}

test "two forgers on different routes fool a province that has three" {
  var empire = Empire(1)
  plan = empire.provinces.map(province => province.plan).first_where(one => one.routes.size == 3)
    else panic("no such plan")
  empire.set_mischief(plan.routes[0][0], :forgery)
  empire.set_mischief(plan.routes[2][0], :forgery)
  run(edit empire, 20)
  expect empire.province(plan.seat).report.verdict() == :misled
}

test "only relay houses can be corrupted, and only five at once" {
  var empire = Empire(1)
  expect not empire.can_corrupt(0) and not empire.can_corrupt(3)
  for house in 20..25 { empire.set_mischief(house, :smudge) }
  expect empire.can_corrupt(24) and not empire.can_corrupt(25)
}

// Builds or tears up a road, or moves the one forger to a house on some route.
fn meddle(edit empire: Empire, edit rng: random.Rng) {
  used = empire.provinces.flat_map(province => empire.atlas.trails_ridden(province.plan))
  match rng.below(4) {
    0 => if rng.choice(used) is some(road) { empire.demolish(road) }
    1 => if rng.choice(used) is some(road) and empire.network.is_house(road.b) {
      for house in empire.mischief.keys() { empire.set_mischief(house, none) }
      empire.set_mischief(road.b, :forgery)
    }
    else => if rng.choice(empire.atlas.trails) is some(road) and empire.network.can_build(road) {
      empire.build([road])
    }
  }
}

test "however roads change under the riders, plans are fresh and three routes beat one forger" {
  set_time_limit(120s)
  seed = each(0..6)
  var empire = Empire(u32(seed)), rng = random.new(seed)
  for _ in 0..150 {
    meddle(edit empire, edit rng)
    before = empire.provinces.map(province => province.number)
    empire.step(rng.float() * 2.0)
    expect empire.provinces.map(province => province.plan) == founding.plans_for(empire.network)
    expect empire.riders().all(rider => empire.network.joins(rider.from, rider.to))
    for index, province in empire.provinces {
      expect province.number >= before[index]
      if province.number > before[index] and province.plan.routes.size == 3 {
        expect province.report.verdict() == :exact
      }
    }
  }
}

test "of two edicts that set out during one pause, the older never replaces the newer" {
  var empire = Empire(1)
  run(edit empire, 1)
  (seat, older, newer) = (Site(2), Mosaic.plain(:jade), Mosaic.plain(:gold))
  road = empire.atlas.trails_along(empire.province(seat).plan.routes[0], seat)[0]

  // The older one goes round a missing road, and the newer goes straight along it.
  empire.decree(older)
  empire.demolish(road)
  empire.decree(newer)
  empire.build([road])

  var flown = List<Mosaic>()
  for _ in 0..20 * 60 {
    empire.step(1.0 / 60.0)
    flag = empire.province(seat).report.belief
    if flown.last() != flag { flown.push(flag) }
  }

  expect flown.map(flag => flag.tiles[0]) == [:sky, :gold]
}

test "a new road sends fresh riders at once, and only to the provinces whose routes it changes" {
  var empire = Empire(1)
  before = empire.provinces.map(province => province.plan.routes)
  empire.build(surveyor.roads_needed(empire.atlas, empire.network, 2) else panic("no room"))
  for index, province in empire.provinces {
    sent = empire.dispatches.map(dispatch => dispatch.plan).filter(plan => plan.seat == index + 1)
    expect sent == (if province.plan.routes == before[index] { [] } else { [province.plan] })
  }

  expect 0 < empire.dispatches.size < province_count
}

// What a house makes of a copy, going by the map as the player sees it.
fn recopied_by(empire: Empire, house: Site, take picture: Mosaic) -> Mosaic {
  kind = empire.mischief.get(house) else return picture
  for tile, mark in edicts.fault_of(house, kind).marks {
    picture.tiles[tile] = mark else picture.tiles[tile]
  }

  picture
}

fn picture_of(rider: Rider) -> Mosaic { rider.banner?.picture else panic("his scroll is sealed") }

// Each rider, by his dispatch's number and the site that he's heading for or has left.
fn riders_by(empire: Empire, site_of: fn(Rider) -> Site) -> Map<(Size, Site), Rider> {
  var riders = Map<(Size, Site), Rider>()
  for dispatch in empire.dispatches {
    for rider in dispatch.riders(empire.time) { riders[(dispatch.number, site_of(rider))] = rider }
  }

  riders
}

test "whatever is smudged or cleaned, a rider's copy is only spoiled by a house that's faulty then" (
  seed: u8,
) {
  set_time_limit(120s)
  var empire = Empire(1), rng = random.new(seed), last_cleaning = 0
  run(edit empire, 4)
  for _ in 0..40 {
    arriving = riders_by(empire, rider => rider.to)
    near = rng.choice(empire.riders()) else panic("nobody is riding")
    house = if rng.below(2) == 0 { near.from } else { near.to }
    if rng.below(3) == 0 and rng.choice(empire.mischief.keys()) is some(faulty) {
      empire.set_mischief(faulty, none)
      last_cleaning = empire.next_number
    } else if empire.can_corrupt(house) and not empire.mischief.has(house) {
      empire.set_mischief(house, if rng.below(2) == 0 { :smudge } else { :forgery })
    }

    empire.step(0.5)
    for (number, left), rider in riders_by(empire, rider => rider.from) {
      before = picture_of(arriving.get((number, left)) else continue)

      // A faulty house may spare an edict that set out before another was cleaned.
      is_spared = number < last_cleaning and picture_of(rider) == before
      expect is_spared or picture_of(rider) == recopied_by(empire, left, before)
    }
  }
}

// Tears up a road of some route, builds one, or changes the edict to or from one of this glaze.
fn change_the_ways(edit empire: Empire, edit rng: random.Rng, glaze: Glaze) {
  plan = empire.province(Site(rng.below(province_count)) + 1).plan
  used = empire.atlas.trails_ridden(plan)
  match rng.below(6) {
    0 => if rng.choice(used) is some(road) { empire.demolish(road) }
    1 => empire.decree(if rng.below(2) == 0 { Mosaic.plain(glaze) } else { none })
    else => if rng.choice(empire.atlas.trails) is some(road) and empire.network.can_build(road) {
      empire.build([road])
    }
  }
}

test "whatever becomes of the roads, the suspects are the houses that the scribe could be in" {
  set_time_limit(120s)
  (seed, glaze) = (each(0..12), each(Glaze.jade, :ink))
  var empire = Empire(u32(seed % 3)), rng = random.new(seed)
  empire.set_mischief(great_pass, :forgery)
  run(edit empire, 5)

  // This model looks at no copy. A house is a suspect while it has been on just the routes that the
  // scribe has, of the edicts that have set out and arrived.
  var expected = Set.of(empire.routes().flat_map(route => route)).keys().sorted()
  scribe = rng.choice(expected) else panic("no routes")
  older = empire.dispatches.map(dispatch => dispatch.number)
  empire.start_hunt(scribe, Size(seed))
  for _ in 0..100 {
    change_the_ways(edit empire, edit rng, glaze)
    riding = copy empire.dispatches
    empire.step(rng.float() * 0.6)
    for dispatch in riding {
      if older.has(dispatch.number) or not dispatch.riders(empire.time).is_empty() { continue }
      for route in dispatch.plan.routes {
        expected.retain(house => route.has(house) == route.has(scribe))
      }
    }

    expect empire.suspects().sorted() == expected
  }
}

test "an edict that's overtaken still counts, and one that's called back doesn't" {
  var empire = Empire(1)
  route = empire.province(2).plan.routes[0]
  road = empire.atlas.trails_along(route, 2)[0]
  empire.start_hunt(great_pass, 7)

  // An edict sets out round a missing road, and the next goes straight along it.
  empire.demolish(road)
  detour = empire.province(2).plan.routes[0].filter(house => not route.has(house))
  slow = empire.dispatches.first_where(one => one.plan.seat == 2) else panic("none was sent")
  empire.build([road])
  is_called_back = each(false, true)
  if is_called_back {
    empire.demolish(empire.atlas.trails_along(slow.plan.routes[0], 2)[0])
  }

  // Only Longmillet's edicts ride, so that no other clears anyone.
  empire.dispatches.retain(one => one.plan.seat == 2)
  empire.sent_count = 1000
  while empire.province(2).number <= slow.number { empire.step(0.01) }
  expect empire.suspects().sorted() == route.sorted() and not detour.is_empty()

  run(edit empire, 20)
  shared = route.filter(house => slow.plan.routes[0].has(house))
  expect shared.size < route.size
  expect empire.suspects().sorted() == (if is_called_back { route } else { shared }).sorted()
}
