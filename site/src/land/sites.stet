// Chooses where the capital, the provinces' seats and the relay houses stand.
import math { tau }
import random { Rng }
import shading { Vec2, direction, vec2 }
import ../rules/network { Kind }
import ./names { Names }
import ./terrain { Terrain, map_size }

pub data Place { at: Vec2, kind: Kind, name: Text, is_pass: Bool = false }

// Its buildings stand on `at`, and their middle is this far above that.
pub const middle_rise: F32 = 4

pub fn Place.middle(self) -> Vec2 { @at - vec2(0, middle_rise) }

// About how far its buildings spread.
pub fn Place.radius(self) -> F32 {
  match @kind {
    :house => 18
    :seat => 40
    :capital => 60
  }
}

// The middle of the flag that flies over a town.
pub fn Place.flag(self) -> Vec2 {
  @at - vec2(0, if @kind == :capital { 88 } else { 80 })
}

// The seats come straight after the capital, and then the pass into the marches.
pub const province_count = 10
pub const great_pass = province_count + 1

const capital_spot = vec2(790, 470)

const seat_spots: [Vec2; province_count] = [
  vec2(150, 190), vec2(120, 520), vec2(170, 850), vec2(1110, 150), vec2(1300, 310),
  vec2(530, 230), vec2(770, 160), vec2(550, 820), vec2(930, 720), vec2(1260, 710),
]

const house_spacing: F32 = 88
const most_places = 100

type Settlers { terrain: Terrain, rng: Rng, names: Names, places: List<Place> = [] }

pub fn settle(terrain: Terrain, seed: Int) -> List<Place> {
  var rng = random.new(seed)
  names = Names(edit rng)
  var settlers = Settlers { terrain, rng, names }
  settlers.found_towns()
  for at in terrain.passes() {
    name = settlers.names.passes.pop() else panic("there are more passes than names")
    settlers.places.push(Place { at, kind: :house, name, is_pass: true })
  }

  // Houses go round the towns and passes first, so that each of those can have several roads.
  for hub in settlers.places.map(place => place.at) { settlers.surround(hub) }
  for _ in 0..1500 { settlers.try_house(settlers.random_point() * map_size) }
  settlers.places
}

fn Settlers.random_point(edit self) -> Vec2 {
  (x, y) = @rng.float32_pair()
  vec2(x, y)
}

fn Settlers.found_towns(edit self) {
  @places.push(Place { at: @terrain.mirror(capital_spot), kind: :capital, name: "the capital" })
  for spot in seat_spots {
    choices = List.filled_by(6, _ => @terrain.mirror(spot) + (@random_point() - 0.5) * 60)
    at = choices.max_by(choice => min(@elbow_room(choice), 40).to_int_clamped()) else spot
    name = @names.provinces.pop() else panic("there are more provinces than names")
    @places.push(Place { at, kind: :seat, name })
  }
}

fn Settlers.surround(edit self, hub: Vec2) {
  start = @random_point().x * tau
  for turn in 0..48 {
    @try_house(hub + direction(start + F32(turn) / 48 * tau) * (104 + @random_point().x * 30))
  }
}

fn Settlers.try_house(edit self, at: Vec2) {
  if @places.size == most_places or @elbow_room(at) < 0 { return }
  if @places.any(place => is_crowded_by(place, at)) { return }
  name = @names.houses.pop() else panic("there are more houses than names")
  @places.push(Place { at, kind: :house, name })
}

// How much farther a point is than it has to be from the water, the mountains and the map's edge.
fn Settlers.elbow_room(self, at: Vec2) -> F32 {
  to_edge = min(min(at.x, map_size.x - at.x), min(at.y - 20, map_size.y - at.y))
  to_water = min(@terrain.distance_to_coast(at), @terrain.across_river(at).abs())
  min(min(to_edge, to_water) - 32, @terrain.distance_to_ridge(at) - 62)
}

fn is_crowded_by(place: Place, at: Vec2) -> Bool {
  spacing: F32 = if place.kind == :capital { 118 } else { house_spacing }
  (place.at - at).length() < spacing or (place.kind != :house and (place.flag() - at).length() < 68)
}
