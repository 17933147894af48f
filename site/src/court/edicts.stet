// The emperor's edicts, and the things that a faulty house does to them.
import shading { random, vec2 }
import ../rules/mosaic { Glaze, Mosaic, side, tile_count }
import ../rules/network { Site }
import ../rules/scribes { Fault, Faults }

pub data Edict { title: Text, picture: Mosaic }

table glaze_for(letter: u8) -> Glaze {
  'i'  => :ivory
  'g'  => :gold
  'v'  => :vermilion
  'j'  => :jade
  'l'  => :lapis
  's'  => :sky
  'k'  => :soot
  '#'  => :ink
  else => :bare
}

// Reads rows of letters, with a space after each row.
fn picture(rows: Str) -> Mosaic {
  var read = Mosaic.plain(:bare)
  for tile in 0..tile_count { read.tiles[tile] = glaze_for(rows[tile + tile / side]) }
  read
}

fn edict(title: Str, rows: Str) -> Edict { Edict { title, picture: picture(rows) } }

pub const all: List<Edict> = [
  edict(
    "Spare the carp",
    "ssssssss ssvvssss svvvvssv vkvvvvvv vvvvvvvv sggvvssv sssgssss llllllll",
  ),
  edict("Honor the cat", "gkggggkg gkkggkkg gkkkkkkg gkjkkjkg gkkkkkkg gkkiikkg ggkkkkgg ggvvvvgg"),
  edict(
    "Plant peach trees",
    "iiijjiii iijjjjii ijjvjjji ijjjjvji jjvjjjjj ijjkkjji iiikkiii ggkkkkgg",
  ),
  edict(
    "Launch the fleet",
    "ssskvsss ssikvvss siikvvvs iiikvvvv ssskssss kkkkkkkk lkkkkkkl llllllll",
  ),
  edict("Be kind", "iiiiiiii ivviivvi vvvvvvvv vgvvvvvv vvvvvvvv ivvvvvvi iivvvvii iiivviii"),
  edict(
    "Light the lanterns",
    "jjjkkjjj jjggggjj jvvvvvvj jvviivvj jvviivvj jvvvvvvj jjggggjj jjjggjjj",
  ),
  edict("Build a tower", "sssggsss ssvvvvss sssiisss svvvvvvs ssiiiiss vvvvvvvv siikkiis jjjkkjjj"),
  edict("Stop for tea", "ggigiggg gggigigg gggggggg llllllll liiiilgl llllllll gllllggg kkkkkkkg"),
  edict(
    "Rise with the sun",
    "giiggiig iiiiiiii iiivviii givvvvig iivvvvii llllllll lsllslll lllsllsl",
  ),
]

// A smudge spoils a part of the picture, and a forger replaces all of it.
pub type Mischief = smudge | forgery

// Forgers all draw the same thing, so two of them can outvote an honest route.
const skull = picture("##iiii## #iiiiii# #kkiikk# #kkiikk# #iikkii# ##iiii## ##ikik## ########")

// Each house has a blot of its own, which it spills in the same place every time.
pub fn fault_of(house: Site, mischief: Mischief) -> Fault {
  claim result.spare is none  // So it lays the same glazes on any edict.

  center = vec2(random(house * 2), random(house * 2 + 1)) * 5 + 1
  var fault = Fault { marks: [none; tile_count] }
  for tile in 0..tile_count {
    distance = (vec2(F32(tile % side), F32(tile / side)) - center).length()
    fault.marks[tile] = match mischief {
      :forgery => skull.tiles[tile]
      :smudge => if distance < 1.7 + random(house * tile_count + tile) * 1.5 { :ink } else { none }
    }
  }

  fault
}

// A hidden scribe's blot is a smudge whose shape goes by a lot, since his house's own would give
// him away. It's soot on an edict that would hide ink, since a true copy would clear his house.
pub fn blot(lot: Size) -> Fault { Fault { ..fault_of(lot, :smudge), spare: :soot } }

// Just these houses are faulty, each in its own way.
pub fn faults_of(mischief: Map<Site, Mischief>) -> Faults {
  claim result.size == mischief.size
  claim every house: Site { result.has(house) == mischief.has(house) }
  claim every house, kind in mischief { result.get(house) == fault_of(house, kind) }

  var faults = Faults()
  for house, kind in mischief {
    invariant faults.size + _rest.size() == mischief.size
    invariant every site: Site {
      faults.has(site) == (mischief.has(site) and not _rest.has(site))
    }

    invariant every site, done in mischief {
      _rest.has(site) or faults.get(site) == fault_of(site, done)
    }

    faults[house] = fault_of(house, kind)
  }

  faults
}
