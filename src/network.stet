// The graph of a floor's centre lines. Its faces are the spaces that the walls enclose, and its
// points are where corners need filling in.
import ./geometry { Point, Segment }
import ./planar { Edge, Graph, Spoke }
import ./wall { Wall }

pub type Network {
  pub readonly graph: Graph,
  // The thickest wall along each edge, pointing the way that the edge does. A link has none.
  pub readonly walls: List<Wall?>,
  // The edges that are along partings, and those of them that have no wall but a parting's.
  pub readonly partings: Set<Size> = Set(),
  pub readonly undrawn: Set<Size> = Set(),
}

// A line across a wall of several leaves, and the wall that's carried on along it, pointing
// the same way.
pub data Parting { line: Segment, wall: Wall? = none }

// An edge at a junction, with its wall pointing away from there.
pub data Arm { spoke: Spoke, wall: Wall }

pub fn Network.of(walls: [Wall], links: [Segment]) -> Network {
  var along: List<Wall?> = walls.map(each => some(each))
  along.grow_by(links.size, none)
  Network.along(walls.map(each => each.line) + links, along)
}

// The new graph's sources are this one's edges, and then the partings.
pub fn Network.parted(self, partings: [Parting]) -> Network {
  lines = @graph.edges.map(edge => edge.line) + partings.map(parting => parting.line)
  var parted = Network.along(lines, @walls + partings.map(parting => parting.wall))
  for number, Edge { sources, .. } in parted.graph.edges {
    if sources.all(source => source.position < @walls.size) { continue }
    parted.partings.add(number)
    if not sources.any(source => @walls.get(source.position) is some(some(_))) {
      parted.undrawn.add(number)
    }
  }

  parted
}

// Each line has its wall, if it has one, at the same position.
fn Network.along(lines: [Segment], walls: [Wall?]) -> Network {
  graph = Graph.of(lines)
  Network { walls: graph.edges.map(edge => thickest_along(edge, walls)), graph }
}

fn thickest_along(edge: Edge, walls: [Wall?]) -> Wall? {
  along = edge.sources.filter_map(source => {
    drawn = try walls[source.position]
    if source.is_forward { drawn } else { drawn.reversed() }
  })

  along.max_by(each => each.thickness)
}

// Returns the wall's body along an edge, or none if the edge is only a link.
pub fn Network.body(self, edge: Size) -> List<Point>? {
  @walls[edge]?.body_along(@graph.edges[edge].line)
}

// The wall points away from the spoke's own end.
pub fn Network.wall_along(self, spoke: Spoke) -> Wall? {
  along = try @walls[spoke.edge]
  if spoke.is_forward { along } else { along.reversed() }
}

pub fn Network.arms_at(self, point: Point) -> List<Arm> {
  @graph.spokes_at(point).filter_map(spoke => Arm { spoke, wall: try @wall_along(spoke) })
}
