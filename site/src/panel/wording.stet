// The sentences that the page shows about a province, a hunt, and leaving an empire.
import ../rules/mosaic { Mosaic }
import ../rules/routes { Plan }
import ../rules/scribes { Report }

// Where there's a bottleneck, its houses are listed straight after this.
pub fn about_routes(plan: Plan) -> Text {
  match plan.routes.size {
    0 => "No road reaches it."
    1 => "Only one route. It's at the mercy of"
    2 => "Only two independent routes. Every way there goes through one of"
    else => "Three independent routes, so no single house can mislead it."
  }
}

// The houses are listed straight after this, if there are any.
pub fn about_other_houses(plan: Plan) -> Text? {
  if plan.other_houses.is_empty() { return none }
  subject = if plan.other_houses.size == 1 { "This house" } else { "Each of these" }
  role = if plan.routes.size == 1 { "a bottleneck too" } else { "half of another bottleneck" }
  "{subject} is {role}:"
}

// Why a flag lags behind today's routes or today's edict, if it does.
pub fn about_delay(report: Report, plan: Plan, edict: Mosaic) -> Text? {
  if report.copies.is_empty() { return none }
  if report.routes.sorted() != plan.routes.sorted() { return "That came by its old routes." }
  if report.edict != edict { "A newer one is on its way." } else { none }
}

pub fn about_belief(report: Report) -> Text {
  bad_copies = report.copies.count(one => one != report.edict)
  bare = report.bare_tiles().with_noun("tile", "tiles")
  wrong = report.false_tiles().with_noun("false tile", "false tiles")
  match report.verdict() {
    :cut_off => "It has no edict to fly."
    :unsure => "The copies disagree, which leaves {bare} bare."
    :misled if report.bare_tiles() > 0 => "It believes {wrong}, and has {bare} bare."
    :misled => "It believes {wrong}."
    :exact if bad_copies > 0 =>
      "It flies the exact edict, in spite of {bad_copies.with_noun("bad copy", "bad copies")}."
    :exact => "It flies the exact edict."
  }
}

pub fn about_outcome(is_caught: Bool, house: Str) -> Text {
  if is_caught {
    "Caught! The scribe was in {house}."
  } else {
    "He escaped. The scribe was in {house}."
  }
}

// What a new empire would cost the player, if anything.
pub table about_leaving(is_hunting: Bool, has_changed_roads: Bool) -> Str? {
  true  | true  => "The scribe will escape, and the roads that you've built will be lost."
  true  | false => "The scribe will escape."
  false | true  => "The roads that you've built will be lost."
  false | false => none
}
