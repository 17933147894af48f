// What would come of dragging from one site to another.
import ../land/atlas { Obstacle }
import ../rules/network { Road, Site }
import ./empire { Empire }

pub type Works = build(Road) | demolish(Road) | too_dear(Road) | blocked(Obstacle)

pub fn between(empire: Empire, one: Site, other: Site) -> Works {
  require one != other

  if empire.network.road_between(one, other) is some(road) { return :demolish(road) }
  if empire.atlas.trail_between(one, other) is some(trail) {
    return if empire.network.can_build(trail) { :build(trail) } else { :too_dear(trail) }
  }

  obstacle = empire.atlas.obstacle(min(one, other), max(one, other))
  :blocked(obstacle else panic("a trail is missing from the atlas"))
}

pub fn Works.carry_out(self, edit empire: Empire) {
  match self {
    :build(road) => empire.build([road])
    :demolish(road) => empire.demolish(road)
    :too_dear(_) | :blocked(_) => return
  }
}
