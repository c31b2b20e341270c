// Decides what each face of the network is.
import graph { UnionFind }
import ./geometry { Area, Point, Segment }
import ./layout { Layout, Tile }
import ./planar { Graph, outside }
import ./units { millimetre }

// A `core` lies between the centre lines of walls that act as one: they overlap, stand back to
// back, or have only a cavity between them. An `open` face isn't part of the building.
pub type Role = space(Size) | core | open

// `faces` has each face's role, and `rims` the edges of each space's floor.
pub data Roles { faces: List<Role>, rims: List<List<Segment>> }

// Unlabeled floor that's no wider than this, on average, is a cavity within a wall.
const widest_cavity = F64(100 * millimetre)

// An outside wall's core has the building along nearly half of its perimeter. A garden wall's has
// it only at one end.
const least_attachment = 0.2

data Flooring { area: Area = 0, rim: List<Segment> = [], is_labeled: Bool = false }

pub fn Roles.of(network: Graph, layout: Layout, labels: [Point]) -> Roles {
  var roles = Roles { faces: List.filled(network.face_count(), Role.open), rims: [] }
  for face, floor in find_flooring(layout, network.face_count(), labels) {
    if face == outside or not floor.is_space() { continue }
    roles.faces[face] = :space(roles.rims.size)
    roles.rims.push(floor.rim)
  }

  while roles.add_attached_cores(network) {}
  roles.add_surrounded_cores(network)
  roles
}

fn find_flooring(layout: Layout, face_count: Size, labels: [Point]) -> List<Flooring> {
  var floors = List.filled(face_count, Flooring {})
  for tile in layout.tiles {
    if floor_face(tile) is some(face) { floors[face].area += tile.area }
  }

  for label in labels {
    if floor_face(layout.tile_at(label)) is some(face) { floors[face].is_labeled = true }
  }

  for edge in layout.graph.edges {
    (left, right) = (floor_face(layout.tiles[edge.left]), floor_face(layout.tiles[edge.right]))
    if left == right { continue }
    if left is some(face) { floors[face].rim.push(edge.line) }
    if right is some(face) { floors[face].rim.push(edge.line) }
  }

  floors
}

fn floor_face(tile: Tile) -> Size? {
  if tile.is_solid { none } else { tile.face }
}

// A long strip's width is twice its area over its perimeter, and an Area is doubled already.
fn Flooring.is_space(self) -> Bool {
  @is_labeled or F64(@area) > widest_cavity * @rim.sum(line => line.length())
}

// Takes in the open faces that lie along the building, and returns whether there were any.
fn Roles.add_attached_cores(edit self, network: Graph) -> Bool {
  var perimeter = List.filled(@faces.size, 0.0), attached = List.filled(@faces.size, 0.0)
  for edge in network.edges {
    for (face, neighbor) in [(edge.left, edge.right), (edge.right, edge.left)] {
      perimeter[face] += edge.line.length()
      if not @is_open(neighbor) { attached[face] += edge.line.length() }
    }
  }

  var has_grown = false
  for face in 0..@faces.size {
    if face != outside and @is_open(face) and attached[face] >= least_attachment * perimeter[face] {
      @faces[face] = :core
      has_grown = true
    }
  }

  has_grown
}

// Takes in the open faces that have no way out, so that the outline has no holes.
fn Roles.add_surrounded_cores(edit self, network: Graph) {
  var joined = UnionFind.new()
  for edge in network.edges {
    if @is_open(edge.left) and @is_open(edge.right) { _ = joined.union(edge.left, edge.right) }
  }

  for face in 0..@faces.size {
    if @is_open(face) and joined.find(face) != joined.find(outside) { @faces[face] = :core }
  }
}

pub fn Roles.is_open(self, face: Size) -> Bool { @faces[face] is :open }

pub fn Roles.space_of(self, face: Size) -> Size? {
  if @faces[face] is :space(space) { space } else { none }
}
