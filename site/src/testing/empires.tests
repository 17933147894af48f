// Helpers for any test that needs an empire, with a page or without.
import ../land/atlas { Atlas }
import ../rules/network { Site }

pub fn site_named(atlas: Atlas, name: Str) -> Site {
  atlas.places.find_where(place => place.name == name) else panic("there's no {name}")
}
