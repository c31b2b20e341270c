// What the survey's claims mean by a net area.
part of survey

// The area of a space's tiles that no wall or void covers.
spec fn net_floor(tiles: [Tile], roles: Roles, space: Int) -> Int {
  range_list(0, tiles.size)
    .sum(i => if i == outside { 0 } else { net_part(tiles[i], roles, space) })
}

spec fn net_part(tile: Tile, roles: Roles, space: Int) -> Int {
  is_own = roles.faces.get(tile.face) is some(:space(own)) and own == space
  if is_own and not tile.is_solid and tile.voids.is_empty() { tile.area } else { 0 }
}

// The area of a face's tiles that no wall or void covers.
spec fn bare_floor(tiles: [Tile], face: Int) -> Int {
  range_list(0, tiles.size).sum(i => if i == outside { 0 } else { bare_part(tiles[i], face) })
}

spec fn bare_part(tile: Tile, face: Int) -> Int {
  if tile.face == face and not tile.is_solid and tile.voids.is_empty() { tile.area } else { 0 }
}
