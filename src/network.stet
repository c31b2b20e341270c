// The graph of a floor's centre lines. Its faces are the spaces that the walls enclose, and its
// points are where corners need filling in.
import ./geometry { Point, Segment }
import ./planar { Edge, Graph, Spoke }
import ./wall { Wall }

pub type Network {
  pub readonly graph: Graph,
  // The thickest wall along each edge, pointing the way that the edge does. A link has none.
  pub readonly walls: List<Wall?>,
}

// The wall points the way that the line does, and may be longer. A link has none.
pub data CentreLine { line: Segment, wall: Wall? = none }

// An edge at a junction, with its wall pointing away from there.
pub data Arm { spoke: Spoke, wall: Wall }

pub fn Network.of(walls: [Wall], links: [Segment]) -> Network {
  drawn = walls.map(each => CentreLine { line: each.line, wall: each })
  Network.along(drawn + links.map(line => CentreLine { line }))
}

// The lines are the graph's sources.
pub fn Network.along(lines: [CentreLine]) -> Network {
  graph = Graph.of(lines.map(each => each.line))
  Network { walls: graph.edges.map(edge => thickest_along(edge, lines)), graph }
}

fn thickest_along(edge: Edge, lines: [CentreLine]) -> Wall? {
  along = edge.sources.filter_map(source => {
    drawn = try lines[source.position].wall
    if source.is_forward { drawn } else { drawn.reversed() }
  })

  along.max_by(each => each.thickness)
}

// Returns the wall's body along an edge, or none if the edge is only a link.
pub fn Network.body(self, edge: Size) -> List<Point>? {
  @walls[edge]?.body_along(@graph.edges[edge].line)
}

// The wall points away from the spoke's own end.
pub fn Network.wall_along(self, spoke: Spoke) -> Wall? {
  along = try @walls[spoke.edge]
  if spoke.is_forward { along } else { along.reversed() }
}

pub fn Network.arms_at(self, point: Point) -> List<Arm> {
  @graph.spokes_at(point).filter_map(spoke => Arm { spoke, wall: try @wall_along(spoke) })
}
