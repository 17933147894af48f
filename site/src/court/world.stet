// An empire together with its fox, as the page plays them.
import ../rules/network { Site }
import ./edicts { Mischief }
import ./empire { Empire }
import ./fox { Fox }

pub data World { empire: Empire, fox: Fox? }

// It has already run for a while, so that the first picture has riders on the roads and shows what
// one smudge can do.
pub fn World.new(seed: u32) -> World {
  var world = World { empire: Empire(seed), fox: none }
  world.let_fox_loose()
  world.step(0.1)
  for _ in 1..200 { world.empire.step(0.1) }
  world
}

pub fn World.step(edit self, seconds: F64) {
  if edit @fox is some(vixen) { vixen.step(edit @empire, seconds) }
  @empire.step(seconds)
}

pub fn World.let_fox_loose(edit self) {
  if @fox is none { @fox = Fox(@empire) }
}

pub fn World.send_fox_away(edit self) {
  if edit @fox is some(vixen) { vixen.leave(edit @empire) }
  @fox = none
}

// Corrupts a careful house, or cleans a faulty one. The fox leaves first, so that what the player
// sees next is the player's own doing.
pub fn World.toggle_mischief(edit self, house: Site, mischief: Mischief) {
  was_faulty = @empire.mischief.has(house)
  @send_fox_away()
  if was_faulty {
    @empire.set_mischief(house, none)
  } else if @empire.can_corrupt(house) {
    @empire.set_mischief(house, mischief)
  }
}
