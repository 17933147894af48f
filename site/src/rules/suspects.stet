// How the court reasons from routes and copies to the houses where one careless scribe could be.
import ./network { Site }
import ./routes { Route }
import ./scribes { Report }

// Each house that's on any of these routes, once.
pub fn houses_on(routes: [Route]) -> List<Site> {
  var houses = List<Site>()
  for house in routes.flat_map(route => route) {
    if not houses.has(house) { houses.push(house) }
  }

  houses
}

// He likes a house that today's routes can't tell from another, so that it takes a road to catch
// him.
pub fn hiding_places(routes: [Route]) -> List<Site> {
  houses = houses_on(routes)
  twins = houses.filter(
    house => houses.any(other => other != house and go_together(routes, [house, other]))
  )
  if twins.is_empty() { houses } else { twins }
}

// Whether each route has all of these houses, or none of them.
pub fn go_together(routes: [Route], houses: [Site]) -> Bool {
  routes.all(
    route => houses.all(house => route.has(house)) or not houses.any(house => route.has(house))
  )
}

// A true copy clears every house on its route, and a spoiled one every house off its route.
pub fn is_cleared_by(house: Site, report: Report) -> Bool {
  for index, route in report.routes {
    is_true = report.copies[index] == report.edict
    if is_true == route.has(house) { return true }
  }

  false
}
