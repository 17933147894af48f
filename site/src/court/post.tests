import ../land/founding
import ./edicts

// The first province that has three routes, with the first edict just setting out for it.
fn fresh_dispatch() -> Dispatch {
  (atlas, network) = founding.found(1)
  plan =
    founding.plans_for(network).first_where(one => one.routes.size == 3) else panic("no such plan")
  Dispatch(1, atlas, plan, edicts.all[0].picture, Faults(), now: 0.0)
}

fn smudged(house: Site) -> Faults {
  Map.of([house], site => (site, edicts.fault_of(site, :smudge)))
}

// A moment after this route's rider has left its first house.
fn past_first_house(dispatch: Dispatch, route: Size) -> F64 {
  F64(dispatch.roads[route][0].length) / riding_speed + 0.01
}

test "a rider's copy is true until he has passed the smudged house" {
  var dispatch = fresh_dispatch()
  house = dispatch.plan.routes[0][0]
  dispatch.meet(smudged(house), now: 0.1)
  moment = past_first_house(dispatch, 0)
  (before, after) = (dispatch.riders(moment - 0.02)[0], dispatch.riders(moment)[0])
  expect (before.from, before.to, before.banner?.is_true) == (capital, house, some(true))
    and before.progress > 0.98
  expect (after.from, after.banner?.is_true) == (house, some(false)) and after.progress < 0.02
}

test "a smudge behind the rider comes too late to spoil his copy" {
  var dispatch = fresh_dispatch()
  dispatch.meet(smudged(dispatch.plan.routes[0][0]), past_first_house(dispatch, 0))
  expect dispatch.report().copies.all(one => one == dispatch.edict)
}

test "one smudge that's moved ahead of a second rider doesn't spoil both copies" {
  var dispatch = fresh_dispatch()
  dispatch.meet(smudged(dispatch.plan.routes[0][0]), now: 0.1)
  longest = dispatch.plan.routes[1..].max_by(route => route.size) else panic("one route")
  dispatch.meet(smudged(longest[longest.size - 1]), past_first_house(dispatch, 0))
  expect dispatch.report().copies.count(one => one != dispatch.edict) == 1
}

test "an edict has arrived just when no rider is left on the road" {
  dispatch = fresh_dispatch()
  for tenth in 0..200 {
    now = F64(tenth) / 10.0
    expect dispatch.has_arrived(now) == dispatch.riders(now).is_empty()
  }

  expect dispatch.riders(0.0).size == 3 and dispatch.has_arrived(20.0)
}

fn forgers(houses: [Site]) -> Faults {
  Map.of(houses, site => (site, edicts.fault_of(site, :forgery)))
}

test "a house that's cleaned before its rider comes copies truly, whatever happened behind another" {
  var dispatch = fresh_dispatch()
  (behind, ahead) = (dispatch.plan.routes[0][0], dispatch.plan.routes[1][2])
  dispatch.meet(forgers([behind, ahead]), now: 0.1)
  dispatch.meet(forgers([ahead]), past_first_house(dispatch, 0))
  dispatch.meet(forgers([]), past_first_house(dispatch, 0))
  expect dispatch.report().copies.map(one => one == dispatch.edict) == [false, true, true]
  expect dispatch.report().verdict() == :exact
}

test "a smudge that came too late for one rider doesn't shield another from the next smudge" {
  var dispatch = fresh_dispatch()
  (behind, ahead) = (dispatch.plan.routes[0][0], dispatch.plan.routes[1][2])
  dispatch.meet(forgers([behind]), past_first_house(dispatch, 0))
  dispatch.meet(forgers([behind, ahead]), past_first_house(dispatch, 0))
  expect dispatch.report().copies.map(one => one == dispatch.edict) == [true, false, true]
}
