fn blotted(tiles: [Tile], glaze: Glaze = :ink) -> Mosaic {
  var picture = Mosaic.plain(:gold)
  for tile in tiles { picture.tiles[tile] = glaze }
  picture
}

test "three spoiled copies still give the edict, if they're spoiled in different places" {
  expect rebuild([blotted([0, 1]), blotted([2]), blotted([63])]) == Mosaic.plain(:gold)
}

test "two copies that share a mistake outvote the true one, on that tile alone" {
  expect rebuild([blotted([0, 1]), blotted([]), blotted([1, 2])]) == blotted([1])
}

test "a tile with no majority is left bare" {
  expect rebuild([blotted([5]), blotted([])]) == blotted([5], :bare)
  expect rebuild([blotted([5]), blotted([5], :jade), blotted([])]) == blotted([5], :bare)
}

test "a lone copy is believed, whatever it shows" (only: Mosaic) { expect rebuild([only]) == only }

expect rebuild([]) == Mosaic.plain(:bare)
