// How the court reasons from routes and copies to the houses where one careless scribe could be.
import ./network { Site }
import ./routes { Route }
import ./scribes { Report }

pub spec fn is_on_any(routes: [Route], house: Site) -> Bool {
  any route in routes { route.has(house) }
}

// Whether a house is on some route, and on exactly the same routes as another.
spec fn has_a_twin(routes: [Route], house: Site) -> Bool {
  is_on_any(routes, house) and any other: Site {
    other != house and every route in routes { route.has(other) == route.has(house) }
  }
}

// Each house that's on any of these routes, once.
pub fn houses_on(routes: [Route]) -> List<Site> {
  claim every house: Site { result.has(house) == is_on_any(routes, house) }
  claim every house in result { result.count(other => other == house) == 1 }

  var houses = List<Site>()
  passed = routes.flat_map(route => route)
  for index, house in passed {
    invariant every site: Site { houses.has(site) == passed[..index].has(site) }

    if not houses.has(house) { houses.push(house) }
  }

  houses
}

// He likes a house that today's routes can't tell from another, so that it takes a road to catch
// him.
pub fn hiding_places(routes: [Route]) -> List<Site> {
  spec are_twins = any house: Site { has_a_twin(routes, house) }
  claim every house: Site {
    result.has(house)
      == (if are_twins { has_a_twin(routes, house) } else { is_on_any(routes, house) })
  }

  houses = houses_on(routes)
  twins = houses.filter(
    house => houses.any(other => other != house and go_together(routes, [house, other]))
  )
  if twins.is_empty() { houses } else { twins }
}

// Whether each route has all of these houses, or none of them.
pub fn go_together(routes: [Route], houses: [Site]) -> Bool {
  claim result == every route in routes {
    every one in houses {
      every other in houses { route.has(one) == route.has(other) }
    }
  }

  routes.all(
    route => houses.all(house => route.has(house)) or not houses.any(house => route.has(house))
  )
}

// Whether a scribe in this house would have spoiled just the copies that came spoiled.
pub spec fn fits(house: Site, report: Report) -> Bool {
  every index, route in report.routes { route.has(house) == (report.copies[index] != report.edict) }
}

// A true copy clears every house on its route, and a spoiled one every house off its route.
pub fn is_cleared_by(house: Site, report: Report) -> Bool {
  claim result == not fits(house, report)

  for index, route in report.routes {
    is_true = report.copies[index] == report.edict
    if is_true == route.has(house) { return true }
  }

  false
}
