import ./court/edicts
import ./court/empire { Empire }
import ./testing/empires { site_named }

// Lots that fall on one house of the first empire, and always give the same blot.
pub data LoadedLots { scribe: Site }

pub LoadedLots is Lots {
  fn house(self, places: [Site]) -> Site {
    if not places.has(@scribe) { panic("he wouldn't hide there") }
    @scribe
  }

  fn blot(self) -> Size { 7 }
}

pub fn falling_on(name: Str) -> LoadedLots {
  LoadedLots { scribe: site_named(Empire(1).atlas, name) }
}

test "fair lots give many blots" {
  blots = List.filled_by(20, _ => edicts.blot(FairLots {}.blot()))
  expect blots.count(blot => blot == blots[0]) < 5
}
