// Measures a floor: finds its enclosed spaces, and decides whose each tile is.
import ./dividers { Dividers }
import ./geometry { Area, Point, Segment, shoelace }
import ./layout { Layout, Tile }
import ./ledger { Areas, Ledger, Share, Usage }
import ./nearest { Border, Borders }
import ./network { Network }
import ./parts { Parts, Sheet }
import ./plan { Corners, Label }
import ./planar { Edge, Ring, face_area, outside }
import ./roles { Roles, least_corner }

// Where a label is.
pub type Place = in_space(Size) | in_wall | on_divider | in_the_open

// The outside marks that are in open air, and those that are in a wall or a cavity.
pub data Marks { in_open_air: List<Point>, ignored: List<Point> }

// A tile of an outside corner in a courtyard, which would be floor if that weren't marked.
pub data Notch { tile: Tile, rings: List<Ring> }

pub data Survey {
  ledger: Ledger,
  // The sides of the floor's outline.
  outline: List<Segment>,
  // The least corner of each space's floor, to find it by if it has no label.
  corners: List<Point>,
  // Where each label is, and how much of each void is outside the outline.
  places: List<Place>,
  void_overhangs: List<Area>,
  marks: Marks,
  // What the walls enclose, before any dividers, and which of their cuts are in use.
  roles: Roles,
  in_use: List<Bool> = [],
  notches: List<Notch> = [],
}

type Surveyor { network: read Network, layout: read Layout, roles: Roles, borders: Borders }

spec fn net_part(tile: Tile, roles: Roles, space: Int) -> Int {
  is_own = roles.faces.get(tile.face) is some(:space(own)) and own == space
  if is_own and not tile.is_solid and tile.voids.is_empty() { tile.area } else { 0 }
}

pub fn Survey.of(network: Network, labels: [Label], voids: [Corners], marks: [Point]) -> Survey {
  // What's been entered is just the area within the outline, so no tile is left out or repeated.
  claim result.ledger.outline == result.outline.sum(side => shoelace(side))

  // A space's net area is all of its tiles that no wall or void covers.
  claim any Layout.of(_, _, _, _) returned layout {
    any Roles.of(_, _, _, _) returned roles {
      every space, areas in result.ledger.spaces {
        areas.net == range_list(0, layout.tiles.size)
          .sum(i => if i == outside { 0 } else { net_part(layout.tiles[i], roles, space) })
      }
    }
  }

  layout = Layout.of(network, voids)
  roles = Roles.of(network, layout, labels.map(label => label.at), marks)
  corners = roles.rims.map(rim => least_corner(rim))
  surveyor = Surveyor { network, layout, borders: borders_of(roles), roles }
  is_inside = List.filled_by(layout.tiles.size, number => {
    number != outside and surveyor.is_inside_outline(layout.tiles[number])
  })

  prove every space: Int {
    every i, tile in layout.tiles {
      i == outside or is_inside[i] or net_part(tile, surveyor.roles, space) == 0
    }
  }

  var found = Survey {
    ledger: surveyor.tally(is_inside),
    outline: layout.graph.boundary(is_inside),
    corners,
    places: labels.map(label => surveyor.place(label.at)),
    void_overhangs: surveyor.overhangs(voids.size),
    marks: Marks {
      in_open_air: marks.filter(mark => surveyor.is_in_open_air(mark)),
      ignored: marks.filter(mark => not surveyor.is_in_open_air(mark)),
    },
    roles: surveyor.roles,
  }

  if not marks.is_empty() { found.fill_notches(network, voids) }
  found
}

// A garden wall leaves its corner whole in a courtyard too. Cutting tiles for those corners can
// move a room's faces by a hair, so that's done on a second layout, from which no floor is taken.
fn Survey.fill_notches(edit self, network: Network, voids: [Corners]) {
  proved require @ledger.outline == @outline.sum(side => shoelace(side))
  claim @ledger.outline == @outline.sum(side => shoelace(side))
  claim @ledger.has_nets_of(old @ledger)

  joints = network
    .joints(face => @roles.faces[face] is :courtyard)
    .filter(joint => not joint.behind.any(edge => @roles.bounds_space(network.graph.edges[edge])))
  if joints.is_empty() { return }

  layout = Layout.of(network, voids, notches: joints)
  surveyor = Surveyor { network, layout, roles: @roles, borders: borders_of(@roles) }
  is_notch = List.filled_by(layout.tiles.size, number => {
    number != outside and surveyor.is_notch(layout.tiles[number])
  })

  for number, tile in layout.tiles {
    invariant @ledger.has_nets_of(old @ledger)
    invariant @ledger.outline
      == (old @ledger).outline
        + range_list(0, number).sum(i => if is_notch[i] { layout.tiles[i].area } else { 0 })

    if not is_notch[number] { continue }
    notch = Notch { tile: tile.mitred(), rings: layout.graph.rings[number] }
    usage: Usage = if tile.voids.is_empty() { :wall } else { :void }
    @ledger.enter(tile.area, usage, surveyor.shares(notch.tile, notch.rings))
    @notches.push(notch)
  }

  @outline += layout.graph.boundary(is_notch)
  @void_overhangs = surveyor.overhangs(voids.size)
}

fn borders_of(roles: Roles) -> Borders {
  var borders = List<Border>()
  for space, rim in roles.rims {
    borders.extend(nearest.without_cracks(rim).map(line => Border { line, space }))
  }

  Borders.of(borders)
}

// Returns the survey whose spaces are the parts that dividers cut these ones into. Cutting the
// floor again rounds its tiles afresh, so they only say in what proportions to share out what's
// measured.
pub fn Survey.divided(
  take self,
  network: Network,
  labels: [Label],
  voids: [Corners],
  dividers: Dividers,
) -> Survey {
  claim result.ledger.has_totals_of((old self).ledger) and result.outline == (old self).outline
  claim if dividers.cuts.is_empty() { identical(result, old self) }

  if dividers.cuts.is_empty() { return self }

  sheet = Sheet.of(network, voids, @roles, dividers)
  found = sheet.parts(labels, @places)
  surveyor = Surveyor { network, layout: sheet.layout, roles: @roles, borders: found.borders }
  Survey {
    ..self,
    ledger: @ledger.shared_out(found.of_space, surveyor.estimate(found, @notches)),
    corners: found.all.map(part => part.corner()),
    places: found.places,
    in_use: found.in_use,
  }
}

// The surveyor's borders have to be the parts'.
fn Surveyor.estimate(self, found: Parts, notches: [Notch]) -> List<Areas> {
  var ledger = Ledger.new(found.all.size)
  for number, tile in @layout.tiles {
    if number == outside or not @is_inside_outline(tile) { continue }
    shares: List<Share> = match found.of_tile[number] {
      some(part) => [Share { space: part, weight: 1 }]
      none => @shares_among(found, tile, @layout.graph.rings[number])
    }

    ledger.enter(tile.area, @usage(tile), shares)
  }

  for Notch { tile, rings } in notches {
    ledger.enter(tile.area, @usage(tile), @shares_among(found, tile, rings))
  }

  ledger.spaces
}

// A wall goes to the nearest part of any space that claims it.
fn Surveyor.shares_among(self, found: Parts, tile: Tile, rings: [Ring]) -> List<Share> {
  claimants = @claimants(tile)
  @borders.shares(rings, part => claimants.is_empty() or claimants.has(found.all[part].space))
}

fn Surveyor.tally(self, is_inside: [Bool]) -> Ledger {
  require is_inside.size == @layout.tiles.size
  claim @has_entered(result, is_inside, is_inside.size)

  var ledger = Ledger.new(@roles.rims.size)
  for number, tile in @layout.tiles {
    invariant @has_entered(ledger, is_inside, number)

    if is_inside[number] {
      ledger.enter(tile.area, @usage(tile), @shares(tile, @layout.graph.rings[number]))
    }
  }

  ledger
}

// Of the first `count` tiles, the ledger has each one that's inside, and has it once. That goes for
// a tile under several voids too.
spec fn Surveyor.has_entered(self, ledger: Ledger, is_inside: [Bool], count: Int) -> Bool {
  (tiles, numbers) = (@layout.tiles, range_list(0, count))
  0 <= count <= is_inside.size
    and is_inside.size == tiles.size
    and ledger.outline == numbers.sum(i => if is_inside[i] { tiles[i].area } else { 0 })
    and ledger.voids() == numbers.sum(i => if is_inside[i] { void_part(tiles[i]) } else { 0 })
    and every space, areas in ledger.spaces {
      areas.net
        == numbers.sum(i => if is_inside[i] { net_part(tiles[i], @roles, space) } else { 0 })
    }
}

spec fn void_part(tile: Tile) -> Int {
  if tile.voids.is_empty() { 0 } else { tile.area }
}

fn Surveyor.usage(self, tile: Tile) -> Usage {
  if not tile.voids.is_empty() { return :void }
  if tile.is_solid or @roles.space_of(tile.face) is none { :wall } else { :floor }
}

// The outline holds the enclosed faces and the walls around them. A wall that runs off into the
// open encloses nothing, so it's left out, and the corners are as they'd be without it.
fn Surveyor.is_inside_outline(self, tile: Tile) -> Bool {
  if not @roles.is_open(tile.face) { return true }
  tile.walls.any(edge => @encloses(edge)) or @enclosing_mitres(tile).size > 0
}

fn Surveyor.is_notch(self, tile: Tile) -> Bool {
  not @is_inside_outline(tile) and @is_inside_outline(tile.mitred())
}

// Returns how much of each void is outside the outline.
fn Surveyor.overhangs(self, void_count: Size) -> List<Area> {
  var overhangs = List.filled(void_count, Area(0))
  for tile in @layout.tiles {
    if @is_inside_outline(tile) or @is_notch(tile) { continue }
    for void in tile.voids { overhangs[void] += tile.area }
  }

  overhangs
}

fn Surveyor.enclosing_mitres(self, tile: Tile) -> List<[Size; 2]> {
  tile.mitres
    .filter(angle => angle.edges.all(edge => @encloses(edge)))
    .filter(angle => not angle.behind.any(edge => @spoils_corner(edge, tile)))
    .map(angle => angle.edges)
}

// An edge that bounds only a core may be a hairline between two copies of a wall, so a corner
// that's drawn solid stands in spite of it.
fn Surveyor.spoils_corner(self, edge: Size, tile: Tile) -> Bool {
  @roles.bounds_space(@network.graph.edges[edge]) or (@encloses(edge) and not tile.is_solid)
}

fn Surveyor.encloses(self, edge: Size) -> Bool {
  Edge { left, right, .. } = @network.graph.edges[edge]
  not (@roles.is_open(left) and @roles.is_open(right))
}

// A tile that several spaces claim, or none, goes to the nearest floor.
fn Surveyor.shares(self, tile: Tile, rings: [Ring]) -> List<Share> {
  claimants = @claimants(tile)
  if claimants is [space] { return [Share { space, weight: 1 }] }
  @borders.shares(rings, space => claimants.is_empty() or claimants.has(space))
}

// A space has all that's on its side of the centre lines, and the outer halves of its outside
// walls.
fn Surveyor.claimants(self, tile: Tile) -> List<Size> {
  match @roles.faces[tile.face] {
    :space(space) => [space]
    :core => []
    :open | :courtyard => @outside_claimants(tile)
  }
}

// Returns the spaces whose outside walls cover the tile, or else those whose corners do.
fn Surveyor.outside_claimants(self, tile: Tile) -> List<Size> {
  var edges = tile.walls.filter(edge => @encloses(edge))
  if edges.is_empty() {
    edges = @enclosing_mitres(tile).flat_map(pair => copy pair[..])
  }

  Set.of(edges.filter_map(edge => @space_inside(edge))).keys()
}

// Returns the space that this edge is an outside wall of.
fn Surveyor.space_inside(self, edge: Size) -> Size? {
  Edge { left, right, .. } = @network.graph.edges[edge]
  match (@roles.space_of(left), @roles.space_of(right)) {
    (some(space), none) | (none, some(space)) => space
    else => none
  }
}

fn Surveyor.place(self, point: Point) -> Place {
  tile = @layout.tile_at(point)
  if tile.is_solid { return :in_wall }
  if @roles.space_of(tile.face) is some(space) { :in_space(space) } else { :in_the_open }
}

fn Surveyor.is_in_open_air(self, point: Point) -> Bool {
  tile = @layout.tile_at(point)
  not tile.is_solid and @roles.is_open_air(tile.face)
}
