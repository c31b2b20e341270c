// Cuts a floor into tiles, by laying its faces, walls and voids over each other.
import ./geometry { Area, Point, Segment, sides }
import ./mitres { Joint }
import ./network { Network }
import ./overlay { Cell, Overlay, Shape }
import ./partings { Partings }
import ./plan { Corners }
import ./planar { Graph, face_area, outside }

// Faces and edges are the network's, and a void is numbered by its position in the floor's list.
pub type Cover = face(Size) | wall(Size) | corner(Angle) | joint(Angle) | void(Size)

// The two edges that a mitre is between, and any others that leave its junction behind it.
pub data Angle { edges: [Size; 2], behind: List<Size> = [] }

// A piece of the plan that's the same all over.
pub data Tile {
  area: Area,
  face: Size = outside,
  is_solid: Bool = false,
  // The edges whose walls cover it, and the angles whose mitres do.
  walls: List<Size> = [],
  mitres: List<Angle> = [],
  voids: List<Size> = [],
}

// The tiles are numbered as the graph's faces are.
pub data Layout { graph: Graph, tiles: List<Tile> }

// Tiles are also cut along any `lines`, which are the graph's first sources.
pub fn Layout.of(network: Network, voids: [Corners], lines: [Segment] = []) -> Layout {
  claim result.has_true_areas()

  Layout.cut(
    faces(network, _ => true) + solids(network, Partings {}, face => face == outside),
    voids,
    lines,
  )
}

pub spec fn Layout.has_true_areas(self) -> Bool {
  every face, tile in @tiles {
    face == outside or tile.area == face_area(@graph.edges, face)
  }
}

pub fn Layout.cut(take shapes: List<Shape<Cover>>, voids: [Corners], lines: [Segment]) -> Layout {
  claim result.has_true_areas()

  for position, corners in voids { shapes.push(shape(:void(position), corners)) }

  Overlay { graph, cells } = Overlay.of(shapes, lines)
  Layout { graph, tiles: cells.map(cell => tile_of(cell)) }
}

pub fn faces(network: Network, is_wanted: fn(Size) -> Bool) -> List<Shape<Cover>> {
  var shapes = List<Shape<Cover>>()
  for face, rings in network.graph.rings {
    if face == outside or not is_wanted(face) { continue }
    shapes.push(Shape { tag: :face(face), boundary: rings.flat_map(ring => sides(ring)) })
  }

  shapes
}

// Returns the walls, the corners, and the joints that could be outside corners.
pub fn solids(
  network: Network,
  partings: Partings,
  is_open_air: fn(Size) -> Bool,
) -> List<Shape<Cover>> {
  var shapes = List<Shape<Cover>>()
  for edge in 0..network.graph.edges.size {
    if network.body(edge) is some(body) { shapes.push(shape(:wall(edge), body)) }
  }

  for mitre in mitres.corners(network, partings) {
    shapes.push(shape(:corner(Angle { edges: mitre.edges }), mitre.body))
  }

  for Joint { mitre, behind } in mitres.joints(network, is_open_air, partings) {
    shapes.push(shape(:joint(Angle { edges: mitre.edges, behind }), mitre.body))
  }

  shapes
}

fn shape(tag: Cover, corners: [Point]) -> Shape<Cover> { Shape { tag, boundary: sides(corners) } }

fn tile_of(cell: Cell<Cover>) -> Tile {
  claim result.area == cell.area

  var tile = Tile { area: cell.area }
  for cover in cell.tags {
    match cover {
      :face(face) => tile.face = face
      :wall(edge) => tile.walls.push(edge)
      :corner(angle) | :joint(angle) => tile.mitres.push(angle)
      :void(position) => tile.voids.push(position)
    }

    if cover is :wall(_) | :corner(_) { tile.is_solid = true }
  }

  tile
}

pub fn Layout.tile_at(self, point: Point) -> read Tile { @tiles[@graph.face_at(point)] }
