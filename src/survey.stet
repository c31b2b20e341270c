// Measures a floor: finds its enclosed spaces, and decides whose each tile is.
import ./geometry { Area, Point, Segment }
import ./layout { Layout, Tile }
import ./ledger { Ledger, Share, Usage }
import ./nearest { Border, Borders }
import ./network { Network }
import ./plan { Corners, Label }
import ./planar { Edge, outside }

// Where a label is.
pub type Place = in_space(Size) | in_wall | in_the_open

pub data Survey {
  ledger: Ledger,
  // The least corner of each space's floor, to find it by if it has no label.
  corners: List<Point>,
  // Where each label is, and how much of each void is outside the outline.
  places: List<Place>,
  void_overhangs: List<Area>,
}

// What a face of the network is.
type Role = space(Size) | open

type Surveyor { network: read Network, layout: read Layout, roles: List<Role>, borders: Borders }

pub fn Survey.of(network: Network, labels: [Label], voids: [Corners]) -> Survey {
  layout = Layout.of(network, voids)
  rims = floor_rims(layout, network.graph.face_count())
  var roles = List.filled(rims.size, Role.open), corners = List<Point>(), borders = List<Border>()
  for face, rim in rims {
    if face == outside or rim.is_empty() { continue }
    space = corners.size
    roles[face] = :space(space)
    corners.push(rim.map(line => line.from).min() else panic("a space has some floor"))
    borders.extend(rim.map(line => Border { line, space }))
  }

  surveyor = Surveyor { network, layout, roles, borders: Borders.of(borders) }
  var ledger = Ledger.new(corners.size), void_overhangs = List.filled(voids.size, Area(0))
  for number, tile in layout.tiles {
    if surveyor.is_inside_outline(tile) {
      ledger.enter(tile.area, usage_of(tile), surveyor.shares(number))
    } else {
      for void in tile.voids { void_overhangs[void] += tile.area }
    }
  }

  Survey { ledger, corners, places: labels.map(label => surveyor.place(label.at)), void_overhangs }
}

// Returns the edges of the floor that's in each face.
fn floor_rims(layout: Layout, face_count: Size) -> List<List<Segment>> {
  var rims = List.filled(face_count, List<Segment>())
  for edge in layout.graph.edges {
    (left, right) = (floor_face(layout.tiles[edge.left]), floor_face(layout.tiles[edge.right]))
    if left == right { continue }
    if left is some(face) { rims[face].push(edge.line) }
    if right is some(face) { rims[face].push(edge.line) }
  }

  rims
}

fn floor_face(tile: Tile) -> Size? {
  if tile.is_solid { none } else { tile.face }
}

fn usage_of(tile: Tile) -> Usage {
  if not tile.voids.is_empty() { :void } else if tile.is_solid { :wall } else { :floor }
}

// The outline holds the enclosed faces and the walls around them. A wall that runs off into the
// open encloses nothing, so it's left out.
fn Surveyor.is_inside_outline(self, tile: Tile) -> Bool {
  if @roles[tile.face] is not :open { return true }
  tile.is_solid
    and (tile.walls.any(edge => @encloses(edge))
      or tile.mitres.any(edges => edges.all(edge => @encloses(edge))))
}

fn Surveyor.encloses(self, edge: Size) -> Bool {
  Edge { left, right, .. } = @network.graph.edges[edge]
  @roles[left] is not :open or @roles[right] is not :open
}

// A space has all that's on its side of the centre lines, and the outer halves of its outside
// walls. What that leaves unsettled goes to the nearest floor.
fn Surveyor.shares(self, tile_number: Size) -> List<Share> {
  tile = @layout.tiles[tile_number]
  if @roles[tile.face] is :space(space) { return [Share { space, weight: 1 }] }

  claimants = tile.walls.filter_map(edge => @space_inside(edge))
  if claimants.first() is some(space) and claimants.all(other => other == space) {
    return [Share { space, weight: 1 }]
  }

  @borders.shares(@layout.graph.rings[tile_number])
}

// Returns the space that this edge is an outside wall of.
fn Surveyor.space_inside(self, edge: Size) -> Size? {
  Edge { left, right, .. } = @network.graph.edges[edge]
  match (@roles[left], @roles[right]) {
    (:space(space), :open) | (:open, :space(space)) => space
    else => none
  }
}

fn Surveyor.place(self, point: Point) -> Place {
  tile = @layout.tile_at(point)
  if tile.is_solid { return :in_wall }
  if @roles[tile.face] is :space(space) { :in_space(space) } else { :in_the_open }
}
