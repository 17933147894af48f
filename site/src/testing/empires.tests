// Helpers for any test that needs an empire, with a page or without.
import shading { Vec2 }
import ../court/empire { Empire }
import ../land/atlas { Atlas }
import ../land/sites { province_count }
import ../land/surveyor
import ../rules/network { Site }

pub fn site_named(atlas: Atlas, name: Str) -> Site {
  atlas.places.find_where(place => place.name == name) else panic("there's no {name}")
}

pub fn spot_of(atlas: Atlas, name: Str) -> Vec2 { atlas.at(site_named(atlas, name)) }

// The surveyor gives every province its three routes.
pub fn finish_roads(edit empire: Empire) {
  for _ in 0..province_count {
    empire.build(surveyor.next_works(empire.atlas, empire.network))
  }
}
