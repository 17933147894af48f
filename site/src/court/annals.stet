// An empire's past, which only proofs read. Nothing is kept of it as the page runs.
import ../rules/mosaic { Mosaic }
import ../rules/network { Site }
import ../rules/routes { Plan }
import ../rules/scribes { Report }
import ./edicts { Mischief }
import ./post { Dispatch }

// `moments` has the faulty houses as they stood at first, and after each change. `departures` has
// each dispatch as it set out, by its number.
pub spec data Annals { moments: List<Map<Site, Mischief>>, departures: List<Departure> }

// `moment` is the one that it set out in.
pub spec data Departure { edict: Mosaic, plan: Plan, moment: Int }

// Whether there has never been more than one faulty house at once, since this dispatch set out.
pub spec fn Annals.have_one_fault_at_a_time(self, number: Size) -> Bool {
  sent = @departures.get(number) else return false
  every moment, mischief in @moments { moment < sent.moment or mischief.size <= 1 }
}

// Whether a dispatch is as it set out, but for having the faults of some one moment since.
pub spec fn Annals.account_for_dispatch(self, dispatch: Dispatch) -> Bool {
  sent = @departures.get(dispatch.number) else return false
  dispatch.edict == sent.edict and dispatch.plan == sent.plan and any moment, mischief in @moments {
    moment >= sent.moment and identical(dispatch.faults, edicts.faults_of(mischief))
  }
}

// Whether this dispatch was for this seat, and the report is what its routes made of its edict
// with the faults of some one moment since it set out.
pub spec fn Annals.account_for_flag(self, number: Size, seat: Site, report: Report) -> Bool {
  sent = @departures.get(number) else return false
  sent.plan.seat == seat and any moment, mischief in @moments {
    moment >= sent.moment
      and report == scribes.deliver(sent.edict, sent.plan, edicts.faults_of(mischief))
  }
}
