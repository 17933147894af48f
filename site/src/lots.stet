// The lots that start a hunt. They're behind a port so that a test can choose them.
import ./rules/network { Site }

pub port Lots {
  house(places: [Site]) -> Site
  blot() -> Size
}

pub data FairLots {}

pub FairLots is Lots {
  fn house(self, places: [Site]) -> Site { places[Random.below(places.size)] }

  fn blot(self) -> Size { Size(Random.below(1_000_000)) }
}
