import ./network { Kind, Network, Road }

const edict = Mosaic.plain(:gold)

// A plan whose routes go through houses 2 and 3, then 4 and 5, and then 6 and 7.
fn plan_of(route_count: Size) -> Plan {
  var network = Network([Kind.seat] + List.filled(6, Kind.house), stone: 0)
  for route in 0..route_count {
    first = Site(2 + 2 * route)
    network.build(Road { a: 0, b: first, length: 1, cost: 0 })
    network.build(Road { a: first, b: first + 1, length: 1, cost: 0 })
    network.build(Road { a: 1, b: first + 1, length: 1, cost: 0 })
  }

  Plan(network, 1)
}

// A fault that lays this glaze on just these tiles.
pub fn spill(tiles: [Int], glaze: Glaze = :ink) -> Fault {
  var fault = Fault { marks: [none; tile_count] }
  for tile in tiles { fault.marks[tile] = glaze }
  fault
}

fn faults_of(houses: [(Site, Fault)]) -> Faults { Map.of(houses, entry => entry) }

test "mistakes pile up along a route, and a later house writes over an earlier one" {
  faults = faults_of([(3, spill([1, 2], :jade)), (2, spill([0, 1]))])
  expect copy_along(edict, [2, 3], faults).tiles[..4] == [:ink, :jade, :jade, :gold]
}

test "one smudge misleads one route, puzzles two and is outvoted by three" {
  faults = faults_of([(3, spill([0, 9, 63]))])
  [nothing, one, two, three] =
    List.filled_by(4, count => deliver(edict, plan_of(count), faults)) else panic("four reports")
  expect nothing.verdict() == :cut_off
  expect one.verdict() == :misled and (one.false_tiles(), one.bare_tiles()) == (3, 0)
  expect two.verdict() == :unsure and (two.false_tiles(), two.bare_tiles()) == (0, 3)
  expect three.verdict() == :exact and three.copies.count(one_copy => one_copy != edict) == 1
}

test "two smudged routes mislead a province just where their blots overlap" {
  report = deliver(edict, plan_of(3), faults_of([(2, spill([0, 1])), (7, spill([1, 2]))]))
  expect report.verdict() == :misled and report.false_tiles() == 1
  expect report.belief.tiles[..3] == [:gold, :ink, :gold]
}

test "a spare glaze is laid only if the edict would hide every mark, and on just those tiles" {
  faults = faults_of([(2, Fault { ..spill([0, 1]), spare: :soot })])
  var inked = edict
  expect copy_along(inked, [2], faults).tiles[..3] == [:ink, :ink, :gold]

  inked.tiles[0] = :ink
  expect copy_along(inked, [2], faults).tiles[..3] == [:ink, :ink, :gold]

  (inked.tiles[1], inked.tiles[2]) = (:ink, :ink)
  expect copy_along(inked, [2], faults).tiles[..4] == [:soot, :soot, :ink, :gold]
  expect copy_along(inked, [2], faults_of([(2, spill([0, 1]))])) == inked
}
