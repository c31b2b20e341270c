// Lays shapes over each other, and cuts the plane into cells that each shape covers either wholly
// or not at all. Counting each cell once is what keeps overlaps from being counted twice.
import ./geometry { Area, Segment }
import ./planar { Graph, face_area, outside }

// A shape covers the points that its boundary winds around, in either direction.
pub data Shape<Tag> { tag: Tag, boundary: List<Segment> }

pub data Cell<Tag> { area: Area, tags: List<Tag> }

// The cells are numbered as the graph's faces are. The outside has no tags and no area.
pub data Overlay<Tag> { graph: Graph, cells: List<Cell<Tag>> }

// How many times the shape at this position winds around a cell. It's never zero.
data Winding { shape: Size, turns: Int }

// The `lines` cut cells too, but cover nothing. They're the graph's first sources.
pub fn Overlay.of<Tag: Copy + Owned>(shapes: [Shape<Tag>], lines: [Segment] = []) -> Overlay<Tag> {
  claim every face, cell in result.cells {
    face == outside or cell.area == face_area(result.graph.edges, face)
  }

  var segments = copy lines, shape_of: List<Size?> = List.filled(lines.size, none)
  for position, shape in shapes {
    segments.extend(shape.boundary)
    shape_of.grow_by(shape.boundary.size, position)
  }

  graph = Graph.of(segments)
  areas = graph.face_areas()
  windings = find_windings(graph, shape_of)
  cells = List.filled_by(graph.face_count(), face => Cell {
    area: if face == outside { 0 } else { areas[face] },
    tags: windings[face].map(winding => shapes[winding.shape].tag),
  })

  Overlay { graph, cells }
}

// Spreads from the outside, where nothing winds, to each face across one of its edges.
fn find_windings(graph: Graph, shape_of: [Size?]) -> List<List<Winding>> {
  var windings = List.filled(graph.face_count(), List<Winding>())
  graph.spread((edge, from, to) => {
    var around = copy windings[from]
    for source in edge.sources {
      shape = shape_of[source.position] else continue
      is_entering = source.is_forward == (to == edge.left)
      add_turn(edit around, shape, if is_entering { 1 } else { -1 })
    }

    windings[to] = around
  })

  windings
}

fn add_turn(edit windings: List<Winding>, shape: Size, turns: Int) {
  at = windings.find_where(winding => winding.shape == shape)
    else return windings.push(Winding { shape, turns })

  windings[at].turns += turns
  if windings[at].turns == 0 { _ = windings.remove(at) }
}
