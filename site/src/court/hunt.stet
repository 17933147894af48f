// A hunt for one careless scribe: where he is, and where the court thinks that he could be.
import ../rules/network { Site }
import ../rules/routes { Route }
import ../rules/scribes { Fault, Faults }
import ../rules/suspects
import ./post { Dispatch }

// Dispatches from `first_number` on have set out since it began.
pub type Hunt {
  pub readonly scribe: Site,
  pub readonly blot: Fault,
  pub readonly first_number: Size,
  pub readonly suspects: List<Site>,
}
  claim @suspects.has(@scribe)
  claim @blot.marks.has(some(:ink)) and @blot.spare == :soot

pub fn Hunt.new(scribe: Site, blot: Fault, routes: [Route], first_number: Size) -> Hunt {
  require routes.any(route => route.has(scribe))
  require blot.marks.has(some(:ink)) and blot.spare == :soot

  Hunt { scribe, blot, first_number, suspects: suspects.houses_on(routes) }
}

pub fn Hunt.faults(self) -> Faults {
  claim result.size == 1 and result.get(@scribe) == @blot
  claim every house: Site { result.has(house) == (house == @scribe) }

  var faults = Faults()
  faults[@scribe] = @blot
  faults
}

// Whether an edict that has arrived leaves this house under suspicion.
pub spec fn Hunt.allows(self, house: Site, dispatch: Dispatch) -> Bool {
  dispatch.number < @first_number or suspects.fits(house, dispatch.report())
}

// Whether this is the same hunt, with the same scribe in the same house.
pub spec fn Hunt.continues(self, was: Hunt) -> Bool {
  identical(self, Hunt { ..was, suspects: @suspects })
}

// Whether a hunt is as it was before, but for the suspects that those of these edicts clear which
// have arrived by now.
pub spec fn follows_from(after: Hunt?, before: Hunt?, dispatches: [Dispatch], now: F64) -> Bool {
  was = before else return after is none
  chase = after else return false
  chase.continues(was) and every house: Site {
    chase.suspects.has(house)
      == (was.suspects.has(house) and every dispatch in dispatches {
        if dispatch.has_arrived(now) { was.allows(house, dispatch) }
      })
  }
}

// Takes in an edict that has arrived. An older one may bear the marks of other houses, or have
// passed his before he came, so it says nothing.
pub fn Hunt.weigh(edit self, dispatch: Dispatch) {
  proved require dispatch.number < @first_number or scribes.blots_alone(@scribe, dispatch.faults)
  claim @continues(old self)
  claim every house: Site {
    @suspects.has(house) == ((old @suspects).has(house) and (old self).allows(house, dispatch))
  }

  if dispatch.number < @first_number { return }
  report = dispatch.report()

  // His own house fits, so it's never cleared.
  prove every index, route in report.routes {
    route.has(@scribe) == (report.copies[index] != report.edict)
  } by {
    scribes.a_lone_blot_shows(@scribe, dispatch.edict, route, dispatch.faults)
  }

  @suspects.retain(house => not suspects.is_cleared_by(house, report))
}
