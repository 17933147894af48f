// Names for provinces, passes and relay houses.
import random { Rng }

const provinces: List<Text> = [
  "Amberfield", "Bellwater", "Cinnabar", "Cranefall", "Eastwind", "Farthing", "Goldreed",
  "Jadewell", "Larkmoor", "Longmillet", "Mulberry", "Ninesprings", "Oxbow", "Peachgate", "Quince",
  "Redcliff", "Silkmere", "Tealeaf", "Whitepine", "Willowford",
]

const passes: List<Text> = [
  "Eagle", "Wolf", "Thunder", "Widow's", "Goose", "Needle", "Cloud", "Tiger",
]

const colors: List<Text> = [
  "Red", "White", "Black", "Green", "Blue", "Gray", "Golden", "Silver", "Old", "Little",
]

const signs: List<Text> = [
  "Heron", "Carp", "Plum", "Lantern", "Ox", "Bell", "Magpie", "Gourd", "Hare", "Kettle", "Moth",
  "Drum",
]

// Shuffled names. Each is taken from its list as it's used, so none comes twice.
pub data Names { provinces: List<Text>, passes: List<Text>, houses: List<Text> }

pub fn Names.new(edit rng: Rng) -> Names {
  var names = Names {
    provinces,
    passes: passes.map(name => "{name} Pass"),
    houses: colors.flat_map(color => signs.map(sign => "{color} {sign} House")),
  }

  rng.shuffle(edit names.provinces)
  rng.shuffle(edit names.passes)
  rng.shuffle(edit names.houses)
  names
}
