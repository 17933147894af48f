// A fox with an inky tail, who smudges one house after another while the player only watches.
import random { Rng }
import shading { Vec2, vec2 }
import ../land/sites { great_pass }
import ../rules/network { Site }
import ./empire { Empire }

const trotting_speed: F32 = 130
const seconds_at_a_house = 24.0

// She sits this far from the house that she's smudging.
const to_her_seat = vec2(-46, 58)

// `has_smudged` is false if she's still on her way, or found the house faulty already.
pub type Fox {
  pub readonly at: Vec2,
  pub readonly house: Site = great_pass,
  pub readonly seconds_sat: F64 = 0.0,
  pub readonly has_smudged: Bool = false,
  rng: Rng,
}

// She starts at the great pass, where she can do the most harm.
pub fn Fox.new(empire: Empire) -> Fox {
  Fox {
    at: empire.atlas.at(great_pass) + to_her_seat,
    rng: random.new(empire.time.to_int_clamped()),
  }
}

pub fn Fox.way_to_go(self, empire: Empire) -> Vec2 { empire.atlas.at(@house) + to_her_seat - @at }

pub fn Fox.step(edit self, edit empire: Empire, seconds: F64) {
  (way, stride) = (@way_to_go(empire), trotting_speed * F32(seconds))
  if way.length() > stride + 0.01 {
    @at += way.normalize_or_zero() * stride
    return
  }

  @at += way
  @seconds_sat += seconds
  if @seconds_sat > seconds_at_a_house {
    @leave(edit empire)
    (@house, @seconds_sat) = (@next_house(empire), 0.0)
  } else if not empire.mischief.has(@house) and empire.can_corrupt(@house) {
    empire.set_mischief(@house, :smudge)
    @has_smudged = true
  }
}

// Her smudge goes when she does.
pub fn Fox.leave(edit self, edit empire: Empire) {
  if replace(edit @has_smudged, false) { empire.set_mischief(@house, none) }
}

// She tries the houses that routes use, and likes a bottleneck best.
fn Fox.next_house(edit self, empire: Empire) -> Site {
  var choices = List<Site>()
  for province in empire.provinces {
    choices.extend(province.plan.routes.filter_map(route => route.first()))
    for _ in 0..2 { choices.extend(province.plan.nearest_bottleneck) }
  }

  here = @house
  @rng.choice(choices.filter(house => house != here)) else here
}
