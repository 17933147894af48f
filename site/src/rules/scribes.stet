// How an edict is recopied along its routes, and what a province makes of the copies.
import ./mosaic { Glaze, Mosaic, Tile, tile_count }
import ./network { Site }
import ./routes { Plan, Route }

// What a faulty house does to each copy. It lays these glazes, and copies the other tiles truly.
// If it has a `spare` glaze, it lays that in their place on an edict that would hide them all.
pub data Fault { marks: [Glaze?; tile_count], spare: Glaze? = none }

pub type Faults = Map<Site, Fault>

pub spec fn are_among(few: Faults, all: Faults) -> Bool {
  every house, fault in few { all.get(house) == fault }
}

// Whether the edict already has this fault's glaze on each tile that it marks.
spec fn Fault.is_hidden_by(self, edict: Mosaic) -> Bool {
  every tile in 0..tile_count { @marks[tile] is none or @marks[tile] == edict.tiles[tile] }
}

// What it lays on this tile of a copy of the edict, if anything.
spec fn Fault.mark_on(self, edict: Mosaic, tile: Tile) -> Glaze? {
  glaze = try @marks[tile]
  if @is_hidden_by(edict) { @spare else glaze } else { glaze }
}

// The spare glaze, if this edict calls for it.
fn Fault.spare_for(self, edict: Mosaic) -> Glaze? {
  claim result == (if @is_hidden_by(edict) { @spare } else { none })

  spare = try @spare
  for tile, mark in @marks {
    if mark is some(glaze) and glaze != edict.tiles[tile] { return none }
  }

  spare
}

fn Fault.recopy(self, original: Mosaic, edict: Mosaic) -> Mosaic {
  claim every tile in 0..tile_count {
    result.tiles[tile] == (@mark_on(edict, tile) else original.tiles[tile])
  }

  // Without a spare glaze, the edict makes no difference to what's laid.
  claim if @spare is none {
    every tile in 0..tile_count {
      result.tiles[tile] == (@marks[tile] else original.tiles[tile])
    }
  }

  spare = @spare_for(edict)
  var spoiled = original
  for tile, mark in @marks {
    if mark is some(glaze) { spoiled.tiles[tile] = spare else glaze }
  }

  spoiled
}

// The copy that leaves the last of these houses.
pub fn copy_along(edict: Mosaic, houses: [Site], faults: Faults) -> Mosaic {
  claim if is_clean(houses, faults) { result == edict }
  claim is_made_by(result, edict, houses, faults)

  var carried = edict
  for house in houses {
    if faults.get(house) is some(fault) { carried = fault.recopy(carried, edict) }
  }

  carried
}

// Whether this is the copy that these houses make of the edict, one after another.
pub spec fn is_made_by(made: Mosaic, edict: Mosaic, houses: [Site], faults: Faults) -> Bool {
  every tile in 0..tile_count {
    made.tiles[tile] == (last_mark(edict, houses, faults, tile) else edict.tiles[tile])
  }
}

// What's laid on a tile by the last of these houses that marks it, if any does.
spec fn last_mark(edict: Mosaic, houses: [Site], faults: Faults, tile: Tile) -> Glaze? {
  house = try houses.last()
  if faults.get(house) is some(fault) and fault.mark_on(edict, tile) is some(glaze) { return glaze }
  last_mark(edict, houses[..houses.size - 1], faults, tile)
}

spec fn is_clean(houses: [Site], faults: Faults) -> Bool {
  every house in houses { not faults.has(house) }
}

// Houses that only lay what the edict has on a tile already do that tile no harm.
pub proof fn true_marks_do_no_harm(edict: Mosaic, route: [Site], faults: Faults, tile: Tile) {
  require every house, fault in faults {
    if route.has(house) and fault.marks[tile] is some(glaze) {
      glaze == edict.tiles[tile] and fault.spare is none
    }
  }

  claim copy_along(edict, route, faults).tiles[tile] == edict.tiles[tile]

  if route.size > 0 {
    true_marks_do_no_harm(edict, route[..route.size - 1], faults, tile)
  }
}

// Whether this is the only faulty house, and it spills ink, or soot where ink wouldn't show.
pub spec fn blots_alone(house: Site, faults: Faults) -> Bool {
  faults.get(house) is some(fault)
    and fault.marks.has(some(:ink))
    and fault.spare == :soot
    and every other, _ in faults { other == house }
}

// Such a house spoils every copy that goes through it, and no other, whatever the edict.
pub proof fn a_lone_blot_shows(house: Site, edict: Mosaic, route: [Site], faults: Faults) {
  require blots_alone(house, faults)
  claim (copy_along(edict, route, faults) != edict) == route.has(house)

  prove every tile in 0..tile_count {
    if route.has(house) and faults.get(house) is some(fault) {
      last_mark(edict, route, faults, tile) == fault.mark_on(edict, tile)
    }
  } by {
    a_lone_mark_stays(house, edict, route, faults, tile)
  }
}

proof fn a_lone_mark_stays(house: Site, edict: Mosaic, route: [Site], faults: Faults, tile: Tile) {
  require every other, _ in faults { other == house }
  claim if faults.get(house) is some(fault) {
    last_mark(edict, route, faults, tile)
      == (if route.has(house) { fault.mark_on(edict, tile) } else { none })
  }

  if route.size > 0 {
    a_lone_mark_stays(house, edict, route[..route.size - 1], faults, tile)
  }
}

// One edict as a province received it: a copy for each route, and what the governor rebuilt.
pub type Report {
  pub readonly edict: Mosaic,
  pub readonly routes: List<Route>,
  pub readonly copies: List<Mosaic>,
  pub readonly belief: Mosaic,
}
  claim @copies.size == @routes.size and @belief == mosaic.rebuild(@copies)

pub fn deliver(edict: Mosaic, plan: Plan, faults: Faults) -> Report {
  spec route_count = plan.routes.size
  claim result.edict == edict and result.routes == plan.routes and result.copies.size == route_count

  // Each copy is the one that its own route made.
  claim every index, route in plan.routes { is_made_by(result.copies[index], edict, route, faults) }

  // Three routes outvote one faulty house, whichever it is and whatever it does.
  claim if route_count == 3 and faults.size <= 1 { result.belief == edict }

  // They also outvote any number of faulty houses, so long as two of the routes avoid them all.
  claim if plan.routes.count(route => is_clean(route, faults)) >= 2 { result.belief == edict }

  // With two routes, one faulty house can leave a tile bare, but can't pass off a false one.
  claim if route_count == 2 and faults.size <= 1 {
    every tile in 0..tile_count {
      result.belief.tiles[tile] == edict.tiles[tile] or result.belief.tiles[tile] == :bare
    }
  }

  // One route is enough while all of its houses are careful.
  claim if route_count == 1 and is_clean(plan.routes[0], faults) { result.belief == edict }

  copies = plan.routes.map(route => copy_along(edict, route, faults))
  proof one_house_spoils_one_route(plan, faults)
  proof true_copies_win(edict, copies)
  Report { edict, routes: plan.routes, copies, belief: mosaic.rebuild(copies) }
}

proof fn one_house_spoils_one_route(plan: Plan, faults: Faults) {
  claim if faults.size <= 1 {
    every later in 0..plan.routes.size {
      every earlier in 0..later {
        is_clean(plan.routes[earlier], faults) or is_clean(plan.routes[later], faults)
      }
    }
  }
}

proof fn true_copies_win(edict: Mosaic, copies: [Mosaic]) {
  require copies.size <= 3
  claim if copies.count(one => one == edict) >= 2 { mosaic.rebuild(copies) == edict }
}

// Which of a plan's routes this copy came by. It's none if the court has since given that one up.
pub fn Report.route_of(self, index: Size, plan: Plan) -> Size? {
  require index < @copies.size
  claim if result is some(route) {
    plan.routes.get(route) == @routes[index]
  } else {
    not plan.routes.has(@routes[index])
  }

  plan.routes.find(@routes[index])
}

// A province is `misled` if it believes any false tile, and `unsure` if it only has gaps.
pub type Verdict = exact | unsure | misled | cut_off

pub fn Report.verdict(self) -> Verdict {
  claim (result == :exact) == (@copies.size > 0 and @belief == @edict)
  claim (result == :cut_off) == @copies.is_empty()
  claim (result == :misled) == any tile in 0..tile_count { @is_false(tile) }
  claim (result == :unsure)
    == (@copies.size > 0
      and (every tile in 0..tile_count { not @is_false(tile) })
      and (any tile in 0..tile_count {
        @belief.tiles[tile] == :bare and @edict.tiles[tile] != :bare
      }))

  if @copies.is_empty() { return :cut_off }
  if @belief == @edict { return :exact }
  if @false_tiles() > 0 { :misled } else { :unsure }
}

spec fn Report.is_false(self, tile: Tile) -> Bool {
  @belief.tiles[tile] != :bare and @belief.tiles[tile] != @edict.tiles[tile]
}

pub fn Report.bare_tiles(self) -> Int { @belief.tiles.count(glaze => glaze == :bare) }

pub fn Report.false_tiles(self) -> Int {
  claim result == range_list(0, tile_count).count(tile => @is_false(tile))
  claim (result > 0) == any tile in 0..tile_count { @is_false(tile) }

  var count = 0
  for tile, glaze in @belief.tiles {
    if glaze != :bare and glaze != @edict.tiles[tile] { count += 1 }
  }

  count
}
