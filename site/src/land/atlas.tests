import shading { vec2 }
import ../rules/network { Kind }

// An atlas of just these sites, on land that isn't mirrored.
fn atlas_of(spots: [(Kind, F32, F32)]) -> Atlas {
  places = spots.map(((kind, x, y)) => Place { at: vec2(x, y), kind, name: "" })
  Atlas { terrain: Terrain(1), places }
}

// An atlas for the surveyor, who only reads its trails.
pub fn atlas_with_trails(trails: [Road]) -> Atlas {
  Atlas { terrain: Terrain(1), places: [], trails }
}

test "a road is stopped by distance, the sea, another site, or the lack of a relay house" {
  atlas = atlas_of([
    (:capital, 800, 400), (:seat, 800, 600), (:house, 900, 400), (:house, 1000, 400),
    (:house, 1100, 950), (:house, 1200, 950),
  ])
  expect atlas.obstacle(0, 2) is none and atlas.obstacle(2, 3) is none
  expect atlas.obstacle(1, 2) == :site_in_the_way  // It would run behind the seat's flag.
  expect atlas.obstacle(0, 1) == :no_house
  expect atlas.obstacle(1, 3) == :too_far
  expect atlas.obstacle(0, 3) == :site_in_the_way
  expect atlas.obstacle(4, 5) == :sea
}

test "a road costs more over the river, and much more over the mountains" {
  atlas = atlas_of([(:house, 300, 300), (:house, 500, 300), (:house, 700, 300), (:house, 700, 500)])
  expect atlas.measure(0, 1).cost == 15
  expect atlas.measure(1, 2).cost == 7
  expect atlas_of([(:house, 800, 400), (:house, 800, 600)]).measure(0, 1)
    == Road { a: 0, b: 1, length: 200, cost: 5 }
}

test "from any site, steps in the direction that points most nearly at another one get there" {
  set_time_limit(120s)
  atlas = Atlas(each(0..6))
  for goal in 0..atlas.places.size {
    for start in 0..atlas.places.size {
      var here = start, steps = 0
      while here != goal {
        way = atlas.at(goal) - atlas.at(here)
        direction = [vec2(1, 0), vec2(-1, 0), vec2(0, 1), vec2(0, -1)].first_where(
          one => way.dot(one) >= way.cross(one).abs()
        )
        here = atlas.site_toward(here, direction else panic("no way")) else panic("a dead end")
        steps += 1
        expect steps < 40
      }
    }
  }
}
