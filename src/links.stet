// Walls can touch without their centre lines meeting. A link is a line of no thickness that joins
// two such centre lines, so that the network encloses whatever the walls do.
import ./geometry { Segment }
import ./leaves
import ./pieces { Pair, Piece, Pieces }
import ./proximity { are_touching, contacts, touching }
import ./wall { Wall }

pub fn find(solids: Pieces) -> List<Segment> { between(solids, solids.pairs_within(touching)) }

// Each pair has to be touching.
pub fn between(solids: Pieces, pairs: [Pair]) -> List<Segment> {
  var links = List<Segment>()
  for pair in pairs {
    for line in straight_links(solids, pair) {
      if line.from == line.to or solids.bend_joins(pair, line.from, line.to) { continue }
      links.extend(kept_within(solids.all[pair.first], solids.all[pair.second], line))
    }
  }

  links.filter(link => link.from != link.to)
}

// A lengthened wall's new end is rounded to the grid, which can swing its centre line just clear of
// a link that ended on it as it was `drawn`. Returns a step from each such end to the `longer`
// wall.
pub fn anchors(links: [Segment], drawn: Pieces, longer: [Wall]) -> List<Segment> {
  var steps = List<Segment>()
  for link in links {
    for end in [link.from, link.to] {
      for position in drawn.near([end], 0) {
        before = drawn.walls.get(position) else continue
        after = longer[position].line
        if before.line.passes_through(end) and not after.passes_through(end) {
          steps.push(after.shortest_from(end))
        }
      }
    }
  }

  steps
}

// A link that crossed open floor would give some of it to the wrong side. So unless the line passes
// straight from one piece into the other, it's bent through the nearest point where they touch.
fn kept_within(first: Piece, second: Piece, line: Segment) -> List<Segment> {
  in_first = contacts([line.from, line.to], first.body)
  if in_first.any(point => are_touching([point], second.body)) { return [line] }

  bend = contacts(first.body, second.body).min_by(point => line.shortest_from(point).length())
    else panic("the pieces are touching")

  [first.spine.shortest_from(bend), second.spine.shortest_from(bend)]
}

fn straight_links(solids: Pieces, pair: Pair) -> List<Segment> {
  // Ties at both ends of two leaves enclose their core.
  tied = leaves.ends(solids, pair).filter(end => are_touching(end.first, end.second))
  if not tied.is_empty() { return tied.map(end => end.tie) }

  (first, second) = (solids.all[pair.first].spine, solids.all[pair.second].spine)
  if first.crosses(second) { return [] }
  lines = [first.from, first.to].map(end => second.shortest_from(end))
    + [second.from, second.to].map(end => first.shortest_from(end))
  [lines.min_by(line => line.length()) else panic("there are four lines")]
}
