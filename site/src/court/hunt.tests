import random
import ../land/sites { great_pass }
import ../rules/mosaic { Glaze, Mosaic }
import ../testing/empires { finish_roads, site_named }
import ./edicts
import ./empire { Empire }
import ./works
import ./world { World }

// The first empire, as the page opens, with a scribe just hidden in this house.
fn hiding_in(name: Str) -> Empire {
  var empire = World(1).empire
  empire.start_hunt(site_named(empire.atlas, name), 7)
  empire
}

fn names(empire: Empire, sites: [Site]) -> List<Text> {
  sites.map(site => empire.atlas.places[site].name).sorted()
}

fn suspected(empire: Empire) -> List<Text> { names(empire, empire.suspects()) }

fn misled(empire: Empire) -> List<Text> {
  fooled = empire.provinces.filter(province => province.report.verdict() == :misled)
  names(empire, fooled.map(province => province.plan.seat))
}

fn work_between(edit empire: Empire, one: Str, other: Str) {
  works.between(empire, site_named(empire.atlas, one), site_named(empire.atlas, other))
    .carry_out(edit empire)
}

// Lets time pass, through all of which the scribe has to stay a suspect.
fn watch(edit empire: Empire, scribe: Str, seconds: Int = 60) {
  for _ in 0..seconds * 10 {
    empire.step(0.1)
    expect suspected(empire).has(scribe)
  }
}

test "at first every house on a route is a suspect, and the old false flags clear nobody" {
  empire = hiding_in("Needle Pass")
  expect empire.suspects().size == 43 and empire.mischief.is_empty()
  expect misled(empire) == ["Cinnabar", "Goldreed", "Longmillet"]

  places = names(empire, suspects.hiding_places(empire.routes()))
  expect places.size == 23 and places.has("Needle Pass")
  expect not places.has("Thunder Pass") and not places.has("Old Ox House")
}

test "edicts that the fox spoiled don't clear him, and one route can't tell its houses apart" {
  var empire = hiding_in("Gray Hare House")
  watch(edit empire, "Gray Hare House")
  expect suspected(empire) == ["Blue Carp House", "Gray Hare House"]
  expect misled(empire) == ["Cinnabar"]
  expect suspects.go_together(empire.routes(), empire.suspects())
}

test "outvoted copies leave two suspects, and a new road tells them apart" {
  (scribe, bad_copies) = each(("Green Drum House", 1), ("Black Drum House", 0))
  var empire = hiding_in(scribe)
  watch(edit empire, scribe)
  expect empire.provinces.all(province => province.report.verdict() == :exact)
  expect suspected(empire) == ["Black Drum House", "Green Drum House"]
  expect suspects.go_together(empire.routes(), empire.suspects())

  work_between(edit empire, "Green Drum House", "Green Kettle House")
  expect empire.suspects().size == 2
  expect not suspects.go_together(empire.routes(), empire.suspects())

  watch(edit empire, scribe)
  report = empire.province(site_named(empire.atlas, "Oxbow")).report
  expect report.copies.size == 3 and report.copies.count(one => one != report.edict) == bad_copies
  expect suspected(empire) == [scribe]
}

test "a copy is compared with the edict that it set out as" {
  var empire = hiding_in("Red Plum House")
  watch(edit empire, "Red Plum House", seconds: 5)
  empire.decree(Mosaic.plain(:jade))
  watch(edit empire, "Red Plum House")
  expect suspected(empire) == ["Red Plum House", "Silver Bell House", "White Kettle House"]
}

test "an edict that would hide his ink gets soot, and the hunt goes as it would have" {
  blot = edicts.blot(7).marks
  var edict = Mosaic.plain(each(Glaze.ink, :gold, :soot))
  for tile, mark in blot {
    if mark is not none { edict.tiles[tile] = :ink }
  }

  // It may be sent before the hunt starts, or during it.
  var empire = World(1).empire
  if each(false, true) {
    empire.decree(edict)
    empire.step(5.0)
  }

  empire.start_hunt(site_named(empire.atlas, "Gray Hare House"), 7)
  empire.decree(edict)
  watch(edit empire, "Gray Hare House")
  expect suspected(empire) == ["Blue Carp House", "Gray Hare House"]
  expect misled(empire) == ["Cinnabar"]
  for tile, glaze in empire.province(site_named(empire.atlas, "Cinnabar")).report.belief.tiles {
    expect glaze == (if blot[tile] is none { edict.tiles[tile] } else { :soot })
  }
}

test "an edict that hides all but one tile of his blot gets ink there, and that's enough" {
  var empire = hiding_in("Gray Hare House"), edict = Mosaic.plain(:ink)
  edict.tiles[edicts.blot(7).marks.find(some(:ink)) else panic("no blot")] = :gold
  empire.decree(edict)
  watch(edit empire, "Gray Hare House")
  expect suspected(empire) == ["Blue Carp House", "Gray Hare House"]
  report = empire.province(site_named(empire.atlas, "Cinnabar")).report
  expect report.belief == Mosaic.plain(:ink) and report.false_tiles() == 1
}

test "no house can be spoiled during a hunt, and its end cleans his" {
  var empire = hiding_in("Gray Hare House")
  expect not empire.can_corrupt(great_pass)
  watch(edit empire, "Gray Hare House", seconds: 30)
  expect empire.end_hunt() == site_named(empire.atlas, "Gray Hare House")
  expect not empire.is_hunting() and empire.suspects().is_empty() and empire.can_corrupt(great_pass)

  for _ in 0..30 { empire.step(1.0) }
  expect misled(empire).is_empty()
}

test "scrolls are sealed from the start of a hunt to its end, even those that were spoiled before" {
  expect World(1).empire.riders().any(rider => rider.banner?.is_true == false)

  var empire = hiding_in("Thunder Pass")
  for _ in 0..2 {
    expect empire.riders().size > 20 and empire.riders().all(rider => rider.banner is none)
    watch(edit empire, "Thunder Pass", seconds: 15)
  }

  _ = empire.end_hunt()
  expect empire.riders().all(rider => rider.banner is not none)
  expect empire.riders().any(rider => rider.banner?.is_true == false)
}

test "until their copies differ, two hunts look the same" {
  var one = hiding_in("Green Drum House"), other = hiding_in("Black Drum House")
  edict = each<Mosaic?>(none, Mosaic.plain(:ink))
  one.decree(edict)
  other.decree(edict)
  for tenth in 0..900 {
    expect one.riders() == other.riders() and one.mischief == other.mischief
    expect one.suspects() == other.suspects()
    expect tenth < 300 or one.provinces == other.provinces
    one.step(0.1)
    other.step(0.1)
  }
}

test "his blot goes by the lot, and not by his house" {
  lot = Size(each(0, 7, 999_999))
  copies = ["Gray Hare House", "Blue Carp House", "Thunder Pass"].map(name => {
    var empire = Empire(1)
    empire.start_hunt(site_named(empire.atlas, name), lot)
    watch(edit empire, name, seconds: 30)
    empire.province(site_named(empire.atlas, "Cinnabar")).report.copies[0]
  })

  expect copies[0] == copies[1] and copies[1] == copies[2]
  expect 8 <= copies[0].tiles.count(glaze => glaze == :ink) <= 32
}

test "three routes beat one faulty house, however quickly hunts and forgers come and go" {
  set_time_limit(120s)
  seed = each(0..4)
  var empire = Empire(u32(seed)), rng = random.new(seed)
  empire.decree(each<Mosaic?>(none, Mosaic.plain(:ink)))
  finish_roads(edit empire)
  for _ in 0..200 {
    if empire.is_hunting() { _ = empire.end_hunt() }
    house = rng.choice(suspects.houses_on(empire.routes())) else panic("no routes")
    if rng.below(2) == 0 {
      empire.start_hunt(house, Size(rng.below(100)))
    } else {
      for faulty in empire.mischief.keys() { empire.set_mischief(faulty, none) }
      empire.set_mischief(house, :forgery)
    }

    empire.step(rng.float() * 2.0)
    expect empire.provinces.all(province => province.report.verdict() == :exact)
  }
}
