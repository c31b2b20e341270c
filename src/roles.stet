// Decides what each face of the network is.
import graph { UnionFind }
import ./geometry { Area, Point, Segment }
import ./layout { Layout, Tile }
import ./network { Network }
import ./partings { Partings }
import ./planar { Graph, outside }
import ./units { millimetre }
import ./wall { Wall, make_no_corner }

// The first two make up the building.
pub type Role =
  | space(Size)
  // This lies between the centre lines of walls that act as one: they overlap, stand back to back,
  // or have only a cavity between them.
  | core
  // This is like a core, but its wall runs off into the open.
  | garden_wall
  // This is the outside, or a courtyard, which would be a space if it weren't marked.
  | open_air

// `faces` has each face's role, and `rims` the edges of each space's floor.
pub data Roles { faces: List<Role>, rims: List<List<Segment>> }

// Unlabeled floor that's no wider than this, on average, is a cavity within a wall. Many are built
// 100 mm wide, and rounding or a branch adds a little to that.
pub const widest_cavity = F64(105 * millimetre)

// An outside wall's core has the building along nearly half of its perimeter. A garden wall's has
// it only at one end.
const least_attachment = 0.2

data Flooring {
  area: Area = 0,
  rim: List<Segment> = [],
  is_labeled: Bool = false,
  is_marked: Bool = false,
}

// An edge around a face that may be a core. It's attached if the building is on its other side.
data Side { length: F64, wall: Wall?, is_attached: Bool }

pub spec fn Roles.is_space(self, face: Int) -> Bool { @faces.get(face) is some(:space(_)) }

spec fn Roles.keeps_spaces_of(self, before: Roles) -> Bool {
  every face in 0..before.faces.size {
    if before.is_space(face) { @is_space(face) }
  }
}

pub spec fn Roles.has_distinct_spaces(self) -> Bool {
  every face, role in @faces {
    if role is :space(space) {
      space < @rims.size and every other in 0..face { @faces[other] != role }
    }
  }
}

pub fn Roles.of(network: Network, layout: Layout, labels: [Point], marks: [Point]) -> Roles {
  // Each space is just one face, and any face with a label and no mark is a space.
  claim result.has_distinct_spaces()
  claim every label in labels {
    if layout.tile_at(label) returns tile {
      tile.is_solid
        or tile.face == outside
        or result.is_space(tile.face)
        or any mark in marks { layout.tile_at(mark).face == tile.face }
    }
  }

  var roles = Roles { faces: List.filled(network.graph.face_count(), Role.garden_wall), rims: [] }
  roles.faces[outside] = :open_air
  floors = find_flooring(layout, network.graph.face_count(), labels, marks)
  for face, floor in floors {
    invariant every done in 0..face {
      if done != outside and floors[done].is_labeled and not floors[done].is_marked {
        roles.is_space(done)
      }
    }

    if face == outside or not floor.is_space() { continue }
    if floor.is_marked {
      roles.faces[face] = :open_air
    } else {
      roles.faces[face] = :space(roles.rims.size)
      roles.rims.push(floor.rim)
    }
  }

  roles.add_cores(network, Partings {})
  roles
}

// Each face within a wall starts as `garden_wall`. Makes cores of those that are the building's.
pub fn Roles.add_cores(edit self, network: Network, partings: Partings) {
  claim @keeps_spaces_of(old self)

  while @add_attached_cores(network, partings) {
    invariant @keeps_spaces_of(old self)
  }

  @add_surrounded_cores(network.graph)
}

fn find_flooring(
  layout: Layout,
  face_count: Size,
  labels: [Point],
  marks: [Point],
) -> List<Flooring> {
  claim result.size == face_count
  claim every label in labels {
    tile = layout.tile_at(label)
    tile.is_solid or (tile.face < result.size and result[tile.face].is_labeled)
  }

  claim every face, floor in result {
    if floor.is_marked {
      any mark in marks { layout.tile_at(mark).face == face }
    }
  }

  var floors = List.filled(face_count, Flooring {})
  for tile in layout.tiles {
    if floor_face(tile) is some(face) { floors[face].area += tile.area }
  }

  for label in labels {
    if floor_face(layout.tile_at(label)) is some(face) { floors[face].is_labeled = true }
  }

  for mark in marks {
    if floor_face(layout.tile_at(mark)) is some(face) { floors[face].is_marked = true }
  }

  for edge in layout.graph.edges {
    (left, right) = (floor_face(layout.tiles[edge.left]), floor_face(layout.tiles[edge.right]))
    if left == right { continue }
    if left is some(face) { floors[face].rim.push(edge.line) }
    if right is some(face) { floors[face].rim.push(edge.line) }
  }

  floors
}

// Returns the point that a space is found by, if it has no label.
pub fn least_corner(rim: [Segment]) -> Point {
  rim.map(line => line.from).min() else panic("a space has floor")
}

fn floor_face(tile: Tile) -> Size? {
  if tile.is_solid { none } else { tile.face }
}

fn Flooring.is_space(self) -> Bool { @is_labeled or not is_thin_as_cavity(@area, @rim) }

// A long strip's width is twice its area over its perimeter, and an Area is doubled already.
pub fn is_thin_as_cavity(area: Area, rim: [Segment]) -> Bool {
  F64(area) <= widest_cavity * rim.sum(line => line.length())
}

// Takes in the faces that lie along the building, and returns whether there were any.
fn Roles.add_attached_cores(edit self, network: Network, partings: Partings) -> Bool {
  claim @keeps_spaces_of(old self)

  var around = List.filled(@faces.size, List<Side>())
  for number, edge in network.graph.edges {
    invariant every each, sides in around {
      if @is_space(each) { sides.is_empty() }
    }

    if partings.edges.has(number) { continue }
    for (face, neighbor) in [(edge.left, edge.right), (edge.right, edge.left)] {
      if @faces[face] is not :garden_wall { continue }
      is_attached = @is_in_building(neighbor)
      around[face].push(Side {
        length: edge.line.length(),
        wall: network.walls[number],
        is_attached,
      })
    }
  }

  var has_grown = false
  for face, sides in around {
    if sides.is_empty() { continue }
    if lie_along_building(sides) or lie_behind_leaf(sides) {
      @faces[face] = :core
      has_grown = true
    }
  }

  has_grown
}

fn lie_along_building(sides: [Side]) -> Bool {
  attached = sides.filter(side => side.is_attached).sum(side => side.length)
  attached > 0 and attached >= least_attachment * sides.sum(side => side.length)
}

// The links at a short leaf's ends are longer than the leaf, so just the walls are compared. One
// that's thicker than it's long isn't a leaf, but a stub that runs off into the open.
fn lie_behind_leaf(sides: [Side]) -> Bool {
  walled = sides.filter(side => side.wall is not none)
  walls = sides.filter_map(side => side.wall)
  leaf = walled.filter(side => not side.is_attached)
  thickness = leaf.filter_map(side => side.wall?.thickness).max() else return false
  walls.all(each => make_no_corner(each, walls[0]))
    and leaf.sum(side => side.length) >= F64(thickness)
    and lie_along_building(walled)
}

// Takes in the faces that have no way to open air, so that the outline's only holes are
// courtyards.
fn Roles.add_surrounded_cores(edit self, network: Graph) {
  claim @keeps_spaces_of(old self)

  var joined = UnionFind.new()
  for edge in network.edges {
    if @is_in_building(edge.left) or @is_in_building(edge.right) { continue }
    _ = joined.union(edge.left, edge.right)
  }

  for face, role in @faces {
    if role is :open_air { _ = joined.union(face, outside) }
  }

  for face in 0..@faces.size {
    if @faces[face] is :garden_wall and joined.find(face) != joined.find(outside) {
      @faces[face] = :core
    }
  }
}

pub fn Roles.is_in_building(self, face: Size) -> Bool { @faces[face] is :space(_) | :core }

pub fn Roles.is_open_air(self, face: Size) -> Bool { @faces[face] is :open_air }

pub fn Roles.space_of(self, face: Size) -> Size? {
  if @faces[face] is :space(space) { space } else { none }
}

pub fn Roles.has_courtyard(self) -> Bool { @faces.count(role => role is :open_air) > 1 }
