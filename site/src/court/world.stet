// An empire together with its fox, as the page plays them.
import ../rules/network { Site }
import ./edicts { Mischief }
import ./empire { Empire }
import ./fox { Fox }

// How a hunt ended, and where the scribe was.
pub data Outcome { house: Site, is_caught: Bool }

// The last hunt's `outcome` is kept until there's new mischief of any kind.
pub data World { empire: Empire, fox: Fox?, outcome: Outcome? = none }

// It has already run for a while, so that the first picture has riders on the roads and shows what
// one smudge can do.
pub fn World.new(seed: u32) -> World {
  var world = World { empire: Empire(seed), fox: none }
  world.let_fox_loose()
  world.step(0.1)
  for _ in 1..200 { world.empire.step(0.1) }
  world
}

pub fn World.step(edit self, seconds: F64) {
  if edit @fox is some(vixen) { vixen.step(edit @empire, seconds) }
  @empire.step(seconds)
}

pub fn World.let_fox_loose(edit self) {
  if @fox is none and not @empire.is_hunting() { (@fox, @outcome) = (Fox(@empire), none) }
}

pub fn World.send_fox_away(edit self) {
  if edit @fox is some(vixen) { vixen.leave(edit @empire) }
  @fox = none
}

// The fox's smudge doesn't count toward the limit, since it goes when she does.
pub fn World.can_toggle(self, house: Site) -> Bool {
  @empire.can_corrupt(house) or (@empire.network.is_house(house) and @fox?.has_smudged == true)
}

// Corrupts a careful house, or cleans a faulty one. The fox leaves first, so that what the player
// sees next is the player's own doing.
pub fn World.toggle_mischief(edit self, house: Site, mischief: Mischief) {
  if not @can_toggle(house) { return }
  was_faulty = @empire.mischief.has(house)
  @send_fox_away()
  @empire.set_mischief(house, if was_faulty { none } else { mischief })
  @outcome = none
}

pub fn World.start_hunt(edit self, scribe: Site, lot: Size) {
  @send_fox_away()
  @empire.start_hunt(scribe, lot)
  @outcome = none
}

// If nobody is accused, the player has given up.
pub fn World.end_hunt(edit self, accused: Site?) {
  claim @outcome is some(outcome)
    and (old @empire).suspects().has(outcome.house)
    and outcome.is_caught == (accused == outcome.house)

  house = @empire.end_hunt()
  @outcome = Outcome { house, is_caught: accused == house }
}
