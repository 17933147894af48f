// A hunt for one careless scribe: where he is, and where the court thinks that he could be.
import ../rules/network { Site }
import ../rules/routes { Route }
import ../rules/scribes { Fault, Faults }
import ../rules/suspects
import ./post { Dispatch }

// Dispatches from `first_number` on have set out since it began.
pub type Hunt {
  pub readonly scribe: Site,
  pub readonly blot: Fault,
  pub readonly first_number: Size,
  pub readonly suspects: List<Site>,
}

pub fn Hunt.new(scribe: Site, blot: Fault, routes: [Route], first_number: Size) -> Hunt {
  require routes.any(route => route.has(scribe))

  Hunt { scribe, blot, first_number, suspects: suspects.houses_on(routes) }
}

pub fn Hunt.faults(self) -> Faults {
  var faults = Faults()
  faults[@scribe] = @blot
  faults
}

// Takes in an edict that has arrived. An older one may bear the marks of other houses, or have
// passed his before he came, so it says nothing.
pub fn Hunt.weigh(edit self, dispatch: Dispatch) {
  if dispatch.number < @first_number { return }
  report = dispatch.report()
  @suspects.retain(house => not suspects.is_cleared_by(house, report))
}
