import ../court/edicts
import ../land/founding
import ../rules/network { Network }
import ../rules/scribes { Faults, spill }

// What's said of this seat when the first house on each of its first routes inks these tiles.
fn said_of(seat: Size, spills: [List<Int>]) -> Text {
  plan = Plan(founding.found(1).1, seat)
  var faults = Faults()
  for route, tiles in spills { faults[plan.routes[route][0]] = spill(tiles) }
  about_belief(scribes.deliver(edicts.all[0].picture, plan, faults))
}

expect said_of(1, []) == "It flies the exact edict."
expect said_of(1, [[3]]) == "It believes 1 false tile."
expect said_of(4, [[3, 4]]) == "The copies disagree, which leaves 2 tiles bare."
expect said_of(4, [[3, 4, 5], [3, 4]]) == "It believes 2 false tiles, and has 1 tile bare."
expect said_of(9, [[3]]) == "It flies the exact edict, in spite of 1 bad copy."
expect said_of(9, [[3], [4], [5]]) == "It flies the exact edict, in spite of 3 bad copies."

test "a flag that's out of date says why, and no newer edict is promised where no road leads" {
  network = founding.found(1).1
  (plan, roadless) = (Plan(network, 1), Plan(Network(network.kinds[1..], stone: 0), 1))
  (carp, cat) = (edicts.all[0].picture, edicts.all[1].picture)
  report = scribes.deliver(carp, plan, Faults())
  expect about_delay(report, plan, carp) is none
  expect about_delay(report, plan, cat) == "A newer one is on its way."
  expect about_delay(report, roadless, cat) == "That came by its old routes."
  expect about_delay(scribes.deliver(carp, roadless, Faults()), roadless, cat) is none
}
