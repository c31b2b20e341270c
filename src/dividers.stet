// Joins dividers to the walls and to each other. The walls stay as they are.
import ./box_tree { BoxTree }
import ./geometry { Bounds, Point, Segment }
import ./pieces { Piece, Pieces, are_touching, contacts, touching }
import ./plan { distinct }
import ./wall { Wall }

// A seal runs from where a divider touches something to that thing's spine, so that rounding leaves
// no way between them.
pub type Dividers {
  pub readonly lines: List<Segment>,
  pub readonly seals: List<Segment> = [],
  index: BoxTree = BoxTree.of([]),
}

// All that a divider can be joined to. The dividers come first, and then the solid pieces.
type Targets { all: List<Piece>, index: BoxTree }

pub fn Dividers.joined(lines: [Segment], walls: [Wall]) -> Dividers {
  if lines.is_empty() { return Dividers { lines } }

  all = lines.map(line => Piece { body: line.ends(), spine: line }) + Pieces.of(walls).all
  targets = Targets { index: BoxTree.of(all.map(piece => Bounds.around(piece.body))), all }
  seals = lines.flat_map(line => targets.seals(line))
  Dividers {
    lines,
    seals: distinct(seals.filter(seal => seal.from != seal.to)),
    index: BoxTree.of(lines.map(line => line.bounds())),
  }
}

fn Targets.seals(self, line: Segment) -> List<Segment> {
  @index.search(box => line.meets(box.grown(touching + 1))).flat_map(target => {
    Piece { body, spine } = @all[target]
    contacts(line.ends(), body).flat_map(at => [line.shortest_from(at), spine.shortest_from(at)])
  })
}

// Returns the positions of the dividers that the point is on.
pub fn Dividers.under(self, point: Point) -> List<Size> {
  near = @index.overlapping(Bounds.around([point]).grown(touching + 1))
  near.filter(cut => are_touching([point], @lines[cut].ends()))
}

// Returns the dividers that divide nothing, given which of them are in use.
pub fn Dividers.ignored(self, in_use: [Bool]) -> List<Segment> {
  var unused = List<Segment>()
  for number, line in @lines {
    if not in_use[number] { unused.push(line) }
  }

  unused
}
