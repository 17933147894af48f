// Helpers for any test that needs an empire, with a page or without.
import shading { Vec2 }
import ../land/atlas { Atlas }
import ../rules/network { Site }

pub fn site_named(atlas: Atlas, name: Str) -> Site {
  atlas.places.find_where(place => place.name == name) else panic("there's no {name}")
}

pub fn spot_of(atlas: Atlas, name: Str) -> Vec2 { atlas.at(site_named(atlas, name)) }
