// The emperor's edicts, and the things that a faulty house does to them.
import shading { random, vec2 }
import ../rules/mosaic { Glaze, Mosaic, side, tile_count }
import ../rules/network { Site }
import ../rules/scribes { Fault }

pub data Edict { title: Text, picture: Mosaic }

table glaze_for(letter: u8) -> Glaze {
  'i'  => :ivory
  'g'  => :gold
  'v'  => :vermilion
  'j'  => :jade
  'l'  => :lapis
  's'  => :sky
  'k'  => :soot
  '#'  => :ink
  else => :bare
}

// Reads rows of letters, with a space after each row.
fn picture(rows: Str) -> Mosaic {
  var read = Mosaic.plain(:bare)
  for tile in 0..tile_count { read.tiles[tile] = glaze_for(rows[tile + tile / side]) }
  read
}

fn edict(title: Str, rows: Str) -> Edict { Edict { title, picture: picture(rows) } }

pub const all: List<Edict> = [
  edict(
    "Rise with the sun",
    "giiggiig iivvvvii ivvggvvi gvggggvg gvggggvg ivvggvvi iivvvvii giiggiig",
  ),
  edict(
    "Spare the carp",
    "ssssssss sssvvsss svvvvvsv vvkvgvvv vvvvgvvv svvvvvsv sssvvsss llllllll",
  ),
  edict(
    "Plant peach trees",
    "iiijjiii iijjjjii ijjvjjji ijjjjvji jjvjjjjj ijjkkjji iiikkiii ggkkkkgg",
  ),
  edict("Honor the cat", "gkggggkg gkkggkkg gkkkkkkg gkjkkjkg gkkkkkkg gkkiikkg ggkkkkgg ggvvvvgg"),
  edict(
    "Launch the fleet",
    "ssskvsss ssikvvss siikvvvs iiikvvvv ssskssss kkkkkkkk lkkkkkkl llllllll",
  ),
  edict("Be kind", "iiiiiiii ivviivvi vvvvvvvv vgvvvvvv vvvvvvvv ivvvvvvi iivvvvii iiivviii"),
  edict("Build a tower", "sssggsss ssvvvvss sssiisss svvvvvvs ssiiiiss vvvvvvvv siikkiis jjjkkjjj"),
  edict(
    "Light the lanterns",
    "jjjkkjjj jjggggjj jvvvvvvj jvviivvj jvviivvj jvvvvvvj jjggggjj jjjggjjj",
  ),
  edict(
    "Climb a mountain",
    "ssssssgg sssissgg ssiiisss sslilsss sllllsjs slllljjj lllljjjj llljjjjj",
  ),
  edict("Stop for tea", "ggigiggg gggigigg gggggggg llllllll liiiilgl llllllll gllllggg kkkkkkkg"),
]

// A smudge spoils a part of the picture, and a forger replaces all of it.
pub type Mischief = smudge | forgery

// Forgers all draw the same thing, so two of them can outvote an honest route.
const skull = picture("##iiii## #iiiiii# #kkiikk# #kkiikk# #iikkii# ##iiii## ##ikik## ########")

// Each house has a blot of its own, which it spills in the same place every time.
pub fn fault_of(house: Site, mischief: Mischief) -> Fault {
  center = vec2(random(house * 2), random(house * 2 + 1)) * 5 + 1
  var fault = Fault { marks: [none; tile_count] }
  for tile in 0..tile_count {
    distance = (vec2(F32(tile % side), F32(tile / side)) - center).length()
    fault.marks[tile] = match mischief {
      :forgery => skull.tiles[tile]
      :smudge => if distance < 1.7 + random(house * tile_count + tile) * 1.5 { :ink } else { none }
    }
  }

  fault
}
