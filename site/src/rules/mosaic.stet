// A mosaic, and how a governor rebuilds one from the copies that reach him.

pub const side = 8
pub const tile_count = side * side

// Tiles are numbered in rows, from the top left.
pub type Tile = Int where 0 <= it < tile_count

// `ink` is what a careless scribe spills, though an edict may have it too. A `bare` place has no
// tile at all.
pub type Glaze = bare | ivory | gold | vermilion | jade | lapis | sky | soot | ink

pub data Mosaic { tiles: [Glaze; tile_count] }

pub fn Mosaic.plain(glaze: Glaze) -> Mosaic { Mosaic { tiles: [glaze; tile_count] } }

// Whether more than half of the copies have this glaze on this tile.
pub spec fn has_majority(copies: [Mosaic], tile: Tile, glaze: Glaze) -> Bool {
  2 * copies.count(one => one.tiles[tile] == glaze) > copies.size
}

// Each tile is settled by a vote of its own. Where no glaze wins, the governor doesn't guess.
pub fn rebuild(copies: [Mosaic]) -> Mosaic {
  claim every tile in 0..tile_count {
    every glaze: Glaze {
      if has_majority(copies, tile, glaze) { result.tiles[tile] == glaze }
    }
  }

  claim every tile in 0..tile_count {
    result.tiles[tile] == :bare or has_majority(copies, tile, result.tiles[tile])
  }

  var rebuilt = Mosaic.plain(:bare)
  for tile in 0..tile_count { rebuilt.tiles[tile] = vote(copies, tile) }
  rebuilt
}

fn vote(copies: [Mosaic], tile: Tile) -> Glaze {
  claim every glaze: Glaze {
    if has_majority(copies, tile, glaze) { result == glaze }
  }

  claim result == :bare or has_majority(copies, tile, result)

  for glaze in Glaze.all {
    if 2 * copies.count(one => one.tiles[tile] == glaze) > copies.size { return glaze }
  }

  :bare
}
