// Measures a floor: finds its enclosed spaces, and decides whose each tile is.
import ./dividers { Dividers }
import ./geometry { Area, Point, Segment, shoelace }
import ./layout { Layout, Tile }
import ./ledger { Areas, Ledger, Share, Usage }
import ./nearest { Border, Borders }
import ./network { Network }
import ./parts { Parts, Sheet }
import ./plan { Corners, Label }
import ./planar { Edge, Ring, outside }
import ./roles { Roles, least_corner }
import ./second_cut { SecondCut }

// Where a label is.
pub type Place = in_space(Size) | in_wall | on_divider | in_the_open

// The outside marks that are in open air, and those that are in a wall or a cavity.
pub data Marks { in_open_air: List<Point>, ignored: List<Point> }

pub data Survey {
  ledger: Ledger,
  // The sides of the floor's outline, in two pieces: the spaces' faces, and the wall beyond them.
  outline: List<Segment>,
  // The least corner of each space's floor, to find it by if it has no label.
  corners: List<Point>,
  // Where each label is, and how much of each void is outside the outline.
  places: List<Place>,
  void_overhangs: List<Area>,
  marks: Marks,
  // What the walls enclose, before any dividers, and which of their cuts are in use.
  roles: Roles,
  in_use: List<Bool> = [],
  second_cut: SecondCut?,
}

type Surveyor {
  network: read Network,
  layout: read Layout,
  roles: read Roles,
  borders: read Borders,
}

// Returns the surveyor of all that's beyond the spaces' faces.
fn Surveyor.outer(self, second_cut: SecondCut?) -> Surveyor {
  again = second_cut else return self
  Surveyor { network: again.network, layout: again.layout, roles: again.roles, borders: @borders }
}

spec fn net_part(tile: Tile, roles: Roles, space: Int) -> Int {
  is_own = roles.faces.get(tile.face) is some(:space(own)) and own == space
  if is_own and not tile.is_solid and tile.voids.is_empty() { tile.area } else { 0 }
}

// The area of a face's tiles that no wall or void covers.
spec fn bare_floor(tiles: [Tile], face: Int) -> Int {
  range_list(0, tiles.size).sum(i => if i == outside { 0 } else { bare_part(tiles[i], face) })
}

spec fn bare_part(tile: Tile, face: Int) -> Int {
  if tile.face == face and not tile.is_solid and tile.voids.is_empty() { tile.area } else { 0 }
}

pub fn Survey.of(network: Network, labels: [Label], voids: [Corners], marks: [Point]) -> Survey {
  // What's been entered is just the area within the outline, so no tile is left out or repeated.
  claim result.ledger.outline == result.outline.sum(side => shoelace(side))

  // A space's net area is all of its tiles that no wall or void covers.
  claim any Layout.of(_, _, _) returned layout {
    any Roles.of(_, _, _, _) returned roles {
      every space, areas in result.ledger.spaces {
        areas.net == range_list(0, layout.tiles.size)
          .sum(i => if i == outside { 0 } else { net_part(layout.tiles[i], roles, space) })
      }
    }
  }

  // A room that's walled off from the marks is measured, and its net area doesn't depend on them.
  claim if Layout.of(network, voids) returns layout {
    every i, label in labels {
      tile = layout.tile_at(label.at)
      if not tile.is_solid
          and tile.face != outside
          and every mark in marks { layout.tile_at(mark).face != tile.face } {
        result.places.get(i) is some(:in_space(space))
          and result.ledger.spaces.get(space) is some(areas)
          and areas.net == bare_floor(layout.tiles, tile.face)
      }
    }
  }

  layout = Layout.of(network, voids)
  roles = Roles.of(network, layout, labels.map(label => label.at), marks)
  corners = roles.rims.map(rim => least_corner(rim))
  var rims = List<Border>()
  for space, rim in roles.rims {
    rims.extend(nearest.without_cracks(rim).map(line => Border { line, owner: space }))
  }

  borders = Borders.of(rims)
  second_cut = SecondCut.of(network, roles, voids)
  surveyor = Surveyor { network, layout, roles, borders }
  outer = surveyor.outer(second_cut)
  is_inside = List.filled_by(layout.tiles.size, number => {
    number != outside and roles.space_of(layout.tiles[number].face) is not none
  })

  is_outer_wall = List.filled_by(outer.layout.tiles.size, number => {
    number != outside and outer.is_outer_wall(outer.layout.tiles[number])
  })

  prove every space: Int {
    every i, tile in layout.tiles {
      i == outside or is_inside[i] or net_part(tile, surveyor.roles, space) == 0
    }
  }

  prove every face, role in surveyor.roles.faces {
    if role is :space(space) {
      every tile in layout.tiles {
        net_part(tile, surveyor.roles, space) == bare_part(tile, face)
      }
    }
  }

  var void_overhangs = List.filled(voids.size, Area(0))
  for tile in outer.layout.tiles {
    if outer.roles.is_in_building(tile.face) or outer.is_outer_wall(tile) { continue }
    for void in tile.voids { void_overhangs[void] += tile.area }
  }

  var ledger = surveyor.tally(is_inside)
  outer.enter_outer_walls(edit ledger, is_outer_wall)
  prove every face, role in surveyor.roles.faces {
    if role is :space(space) {
      space < ledger.spaces.size and ledger.spaces[space].net == bare_floor(layout.tiles, face)
    }
  }

  Survey {
    ledger,
    outline: layout.graph.boundary(is_inside) + outer.layout.graph.boundary(is_outer_wall),
    corners,
    places: labels.map(label => surveyor.place(label.at)),
    void_overhangs,
    marks: Marks {
      in_open_air: marks.filter(mark => surveyor.is_in_open_air(mark)),
      ignored: marks.filter(mark => not surveyor.is_in_open_air(mark)),
    },
    roles,
    second_cut,
  }
}

// Returns the survey whose spaces are the parts that dividers cut these ones into. Cutting the
// floor again rounds its tiles afresh, so they only say in what proportions to share out what's
// measured.
pub fn Survey.divided(
  take self,
  network: Network,
  labels: [Label],
  voids: [Corners],
  dividers: Dividers,
) -> Survey {
  claim result.ledger.has_totals_of((old self).ledger) and result.outline == (old self).outline
  claim if dividers.cuts.is_empty() { identical(result, old self) }

  if dividers.cuts.is_empty() { return self }

  sheet = Sheet.of(network, voids, @roles, dividers)
  found = sheet.parts(labels, @places)
  surveyor = Surveyor { network, layout: sheet.layout, roles: @roles, borders: found.borders }
  Survey {
    ..self,
    ledger: @ledger.shared_out(
      found.of_space,
      surveyor.estimate(found, surveyor.outer(@second_cut)),
    ),
    corners: found.all.map(part => part.corner()),
    places: found.places,
    in_use: found.in_use,
  }
}

// The surveyor's borders have to be the parts'.
fn Surveyor.estimate(self, found: Parts, outer: Surveyor) -> List<Areas> {
  var ledger = Ledger.new(found.all.size)
  for number, tile in @layout.tiles {
    if number == outside or @roles.space_of(tile.face) is none { continue }
    shares: List<Share> = match found.of_tile[number] {
      some(part) => [Share { space: part, weight: 1 }]
      none => @shares_among(found, tile, @layout.graph.rings[number])
    }

    ledger.enter(tile.area, @usage(tile), shares)
  }

  for number, tile in outer.layout.tiles {
    if not outer.is_outer_wall(tile) { continue }
    shares = outer.shares_among(found, tile, outer.layout.graph.rings[number])
    ledger.enter(tile.area, outer.usage(tile), shares)
  }

  ledger.spaces
}

// A wall goes to the nearest part of any space that claims it.
fn Surveyor.shares_among(self, found: Parts, tile: Tile, rings: [Ring]) -> List<Share> {
  claimants = @claimants(tile)
  @borders.shares(rings, part => claimants.is_empty() or claimants.has(found.all[part].space))
}

fn Surveyor.tally(self, is_inside: [Bool]) -> Ledger {
  require is_inside.size == @layout.tiles.size
  claim @has_entered(result, is_inside, is_inside.size)
  claim result.spaces.size == @roles.rims.size

  var ledger = Ledger.new(@roles.rims.size)
  for number, tile in @layout.tiles {
    invariant @has_entered(ledger, is_inside, number)

    if is_inside[number] {
      ledger.enter(tile.area, @usage(tile), @shares(tile, @layout.graph.rings[number]))
    }
  }

  ledger
}

fn Surveyor.enter_outer_walls(self, edit ledger: Ledger, is_wall: [Bool]) {
  require is_wall.size == @layout.tiles.size
  proved require every i, tile in @layout.tiles {
    if is_wall[i] {
      @roles.faces.get(tile.face) is some(:core | :garden_wall | :open_air)
    }
  }

  claim @has_added(old ledger, ledger, is_wall, is_wall.size)

  for number, tile in @layout.tiles {
    invariant @has_added(old ledger, ledger, is_wall, number)

    if is_wall[number] {
      ledger.enter(tile.area, @usage(tile), @shares(tile, @layout.graph.rings[number]))
    }
  }
}

// Of the first `count` tiles, the ledger has each one that's inside, and has it once. That goes for
// a tile under several voids too.
spec fn Surveyor.has_entered(self, ledger: Ledger, is_inside: [Bool], count: Int) -> Bool {
  (tiles, numbers) = (@layout.tiles, range_list(0, count))
  0 <= count <= is_inside.size
    and is_inside.size == tiles.size
    and ledger.outline == numbers.sum(i => if is_inside[i] { tiles[i].area } else { 0 })
    and ledger.voids() == numbers.sum(i => if is_inside[i] { void_part(tiles[i]) } else { 0 })
    and every space, areas in ledger.spaces {
      areas.net
        == numbers.sum(i => if is_inside[i] { net_part(tiles[i], @roles, space) } else { 0 })
    }
}

// The same goes for the first `count` outer tiles, which add to no net area.
spec fn Surveyor.has_added(
  self,
  before: Ledger,
  after: Ledger,
  is_wall: [Bool],
  count: Int,
) -> Bool {
  (tiles, numbers) = (@layout.tiles, range_list(0, count))
  0 <= count <= is_wall.size
    and is_wall.size == tiles.size
    and after.outline
      == before.outline + numbers.sum(i => if is_wall[i] { tiles[i].area } else { 0 })
    and after.voids()
      == before.voids() + numbers.sum(i => if is_wall[i] { void_part(tiles[i]) } else { 0 })
    and after.has_nets_of(before)
}

spec fn void_part(tile: Tile) -> Int {
  if tile.voids.is_empty() { 0 } else { tile.area }
}

fn Surveyor.usage(self, tile: Tile) -> Usage {
  if not tile.voids.is_empty() { return :void }
  if tile.is_solid or @roles.space_of(tile.face) is none { :wall } else { :floor }
}

// Tests whether the tile is beyond the spaces' faces, but within the outline. A wall that runs off
// into the open encloses nothing, so it's left out, and the corners are as they'd be without it.
fn Surveyor.is_outer_wall(self, tile: Tile) -> Bool {
  match @roles.faces[tile.face] {
    :space(_) => false
    :core => true
    :garden_wall | :open_air =>
      tile.walls.any(edge => @encloses(edge)) or @enclosing_mitres(tile).size > 0
  }
}

fn Surveyor.enclosing_mitres(self, tile: Tile) -> List<[Size; 2]> {
  tile.mitres
    .filter(angle => angle.edges.all(edge => @encloses(edge)))
    .filter(angle => not angle.behind.any(edge => @spoils_corner(edge, tile)))
    .map(angle => angle.edges)
}

// An edge that bounds only a core may be a hairline between two copies of a wall, so a corner
// that's drawn solid stands in spite of it.
fn Surveyor.spoils_corner(self, edge: Size, tile: Tile) -> Bool {
  Edge { left, right, .. } = @network.graph.edges[edge]
  bounds_space = [left, right].any(face => @roles.space_of(face) is not none)
  bounds_space or (@encloses(edge) and not tile.is_solid)
}

fn Surveyor.encloses(self, edge: Size) -> Bool {
  Edge { left, right, .. } = @network.graph.edges[edge]
  @roles.is_in_building(left) or @roles.is_in_building(right)
}

// A tile that several spaces claim, or none, goes to the nearest floor.
fn Surveyor.shares(self, tile: Tile, rings: [Ring]) -> List<Share> {
  claimants = @claimants(tile)
  if claimants is [space] { return [Share { space, weight: 1 }] }
  @borders.shares(rings, space => claimants.is_empty() or claimants.has(space))
}

// A space has all that's on its side of the centre lines, and the outer halves of its outside
// walls.
fn Surveyor.claimants(self, tile: Tile) -> List<Size> {
  match @roles.faces[tile.face] {
    :space(space) => [space]
    :core => []
    :garden_wall | :open_air => @outside_claimants(tile)
  }
}

// Returns the spaces whose outside walls cover the tile, or else those whose corners do.
fn Surveyor.outside_claimants(self, tile: Tile) -> List<Size> {
  var edges = tile.walls.filter(edge => @encloses(edge))
  if edges.is_empty() {
    edges = @enclosing_mitres(tile).flat_map(pair => copy pair[..])
  }

  Set.of(edges.filter_map(edge => @space_inside(edge))).keys()
}

// Returns the space that this edge is an outside wall of.
fn Surveyor.space_inside(self, edge: Size) -> Size? {
  Edge { left, right, .. } = @network.graph.edges[edge]
  match (@roles.space_of(left), @roles.space_of(right)) {
    (some(space), none) | (none, some(space)) => space
    else => none
  }
}

fn Surveyor.place(self, point: Point) -> Place {
  tile = @layout.tile_at(point)
  if tile.is_solid { return :in_wall }
  if @roles.space_of(tile.face) is some(space) { :in_space(space) } else { :in_the_open }
}

fn Surveyor.is_in_open_air(self, point: Point) -> Bool {
  tile = @layout.tile_at(point)
  not tile.is_solid and @roles.is_open_air(tile.face)
}
