// An empire's past, which only proofs read. Nothing is kept of it as the page runs.
import ../rules/mosaic { Mosaic }
import ../rules/network { Site }
import ../rules/routes { Plan }
import ../rules/scribes { Fault, Faults, Report }
import ./post { Dispatch }

// `moments` has the faults as they stood at first, and after each change, hidden or not.
// `departures` has each dispatch as it set out, by its number.
pub spec data Annals { moments: List<Faults>, departures: List<Departure> }

// `moment` is the one that it set out in.
pub spec data Departure { edict: Mosaic, plan: Plan, moment: Int }

// Whether there has never been more than one faulty house at once, since this dispatch set out.
pub spec fn Annals.have_one_fault_at_a_time(self, number: Size) -> Bool {
  sent = @departures.get(number) else return false
  every moment, standing in @moments { moment < sent.moment or standing.size <= 1 }
}

// Whether these faults all stood together at some moment since a departure, and include each one
// that has stood all along.
pub spec fn Annals.account_for_faults(self, sent: Departure, faults: Faults) -> Bool {
  (any moment, standing in @moments {
    moment >= sent.moment and scribes.are_among(faults, standing)
  })
    and every house: Site {
      every fault: Fault {
        if @has_stood_since(sent, house, fault) { faults.get(house) == fault }
      }
    }
}

spec fn Annals.has_stood_since(self, sent: Departure, house: Site, fault: Fault) -> Bool {
  every moment, standing in @moments { moment < sent.moment or standing.get(house) == fault }
}

// An edict meets one fault at most, if there has never been more than one at once.
pub proof fn one_at_most(past: Annals, number: Size, faults: Faults) {
  require past.have_one_fault_at_a_time(number)
  require past.account_for_faults(past.departures[number], faults)
  claim faults.size <= 1
}

// Whether a dispatch is as it set out, but for the faults that it has met since.
pub spec fn Annals.account_for_dispatch(self, dispatch: Dispatch) -> Bool {
  sent = @departures.get(dispatch.number) else return false
  dispatch.edict == sent.edict
    and dispatch.plan == sent.plan
    and @account_for_faults(sent, dispatch.faults)
}

// Whether this dispatch was for this seat, and the report is what its routes made of its edict
// with the faults that it met.
pub spec fn Annals.account_for_flag(self, number: Size, seat: Site, report: Report) -> Bool {
  sent = @departures.get(number) else return false
  sent.plan.seat == seat and any faults: Faults {
    @account_for_faults(sent, faults) and report == scribes.deliver(sent.edict, sent.plan, faults)
  }
}
