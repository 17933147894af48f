import ../court/edicts
import ../court/empire { Empire }
import ./mosaic { Mosaic }
import ./scribes { Faults }

expect houses_on([[5, 6], [7], [6, 8, 5]]) == [5, 6, 7, 8]

test "he hides where another house is on just the same routes" {
  // 5 is on every route that 6 and 7 are on, but on one more.
  expect hiding_places([[5, 6, 7], [5, 8], [9, 7, 6]]) == [6, 7]
  expect hiding_places([[5, 6], [7, 8], [9]]) == [5, 6, 7, 8]
}

test "if the routes tell every house apart, any house on one will do" {
  expect hiding_places([[5, 6], [6, 7], [8]]) == [5, 6, 7, 8]
  expect hiding_places([]).is_empty()
}

test "houses go together if each route has all of them or none" {
  routes: List<Route> = [[5, 6, 7], [8], [7, 6, 9]]
  expect go_together(routes, [6, 7]) and not go_together(routes, [5, 6, 7])
  expect go_together(routes, [20, 21]) and not go_together(routes, [8, 20])
}

test "a true copy clears its route, and a spoiled one clears the rest, even if it's outvoted" {
  plan = Empire(1).province(9).plan
  (houses, edict) = (List.filled_by(100, house => Site(house)), Mosaic.plain(:jade))
  faults = Map.of(plan.routes[1][..1], house => (house, edicts.fault_of(house, :smudge)))
  spoiled = scribes.deliver(edict, plan, faults)
  expect spoiled.verdict() == :exact
  expect houses.filter(house => not is_cleared_by(house, spoiled)) == plan.routes[1].sorted()

  clean = scribes.deliver(edict, plan, Faults())
  expect houses.filter(house => is_cleared_by(house, clean)) == houses_on(plan.routes).sorted()
}
