// Joins a drawing up: closes the gaps that are within the tolerance, and lengthens walls that touch
// until they meet. A gap's width is the clear distance between two solid pieces, as they were
// drawn.
import ./geometry { Point, Segment, rounded }
import ./junctions { Extension, Meeting }
import ./leaves
import ./links
import ./patches { Patch }
import ./pieces { Pair, Pieces }
import ./proximity { are_touching, contacts, distance, lines_to, touching }
import ./wall { Wall }

pub data Gap { at: Point, width: Int }

// The walls with their gaps closed, the links between them, and those gaps.
pub data Closed { walls: List<Wall>, links: List<Segment>, gaps: List<Gap> }

// Walls that point at each other are lengthened, unless that would close a wider gap as well.
// Others are joined by a link, which has no thickness and so takes no floor.
type Repair = lengthen(List<Extension>) | link

// A place where two pieces are to be joined. The span is a shortest line across it, and the pair's
// distance is measured there. It `is_lined` if a lining of one of them joins them already.
data Seam { pair: Pair, span: Segment, repair: Repair, is_lined: Bool = false }

// A seam that isn't a gap is between the centre lines of walls that touch, or whose lining does.
fn Seam.is_gap(self) -> Bool { @pair.distance > touching and not @is_lined }

// What the chosen repairs add, and for each seam, the one whose repair is to close it.
data Choice { added: List<Patch>, closers: List<Size> }

// The bodies that each repair has added, and the repairs that touch each piece.
type Progress { bodies: List<List<List<Point>>>, on_piece: List<List<Size>> }

pub fn close(walls: [Wall], tolerance: Int) -> Closed {
  claim every gap in result.gaps { touching < gap.width <= tolerance }

  // Walls change only by the chosen repairs, and each of those that closes a gap is reported.
  claim result.walls.size == walls.size
  claim any with_repairs(_, chosen) returned repaired {
    result.walls == repaired and result.gaps.size == chosen.count(seam => seam.is_gap())
  }

  solids = Pieces.of(walls)
  reach = max(tolerance, touching)
  pairs = solids.pairs_within(reach)
  var seams = find_gaps(solids, pairs, tolerance) + find_touching_walls(solids, pairs)
  loop {
    Choice { added, closers } = choose_repairs(solids, seams)
    chosen = Set.of(added.map(patch => patch.repair)).keys().map(position => seams[position])
    repaired = Pieces.of(with_repairs(walls, chosen))
    too_big = patches.overreaching(solids, reach, added, repaired)
      .keys()
      .filter(position => seams[position].repair is not :link)
    for position in too_big { seams[position].repair = :link }
    if too_big.size > 0 { continue }

    held = pairs.filter(pair => pair.distance <= touching and may_part(solids, repaired, pair))
    as_drawn = links.between(solids, held) + links_across(seams, closers, solids, repaired)
    return Closed {
      walls: repaired.walls,
      links: links.find(repaired) + as_drawn + links.anchors(as_drawn, solids, repaired.walls),
      gaps: gaps_among(chosen),
    }
  }
}

// What touched as it was drawn has to stay joined. But a repair at a corner can take its mitre
// away, and a lengthened wall's faces are rounded afresh.
fn may_part(drawn: Pieces, repaired: Pieces, pair: Pair) -> Bool {
  if pair.second >= drawn.walls.size { return true }
  still = which_touch(repaired, pair)
  for place, touched in which_touch(drawn, pair) {
    if touched and still.get(place) != true { return true }
  }

  false
}

fn which_touch(solids: Pieces, pair: Pair) -> List<Bool> {
  facing_parts(solids, pair).map(facing => are_touching(facing[0], facing[1]))
}

fn gaps_among(seams: [Seam]) -> List<Gap> {
  claim result.size == seams.count(seam => seam.is_gap())
  claim every gap in result {
    any seam in seams { seam.is_gap() and gap.width == seam.pair.distance }
  }

  var gaps = List<Gap>()
  for seam in seams {
    if seam.is_gap() {
      gaps.push(Gap { at: seam.span.middle(), width: seam.pair.distance })
    }
  }

  gaps
}

// One gap is often between several pairs, as when a wall stops short of a junction. Chooses the
// first of its repairs. Lengthening walls that touch isn't reported, so it can't stand in for one.
fn choose_repairs(solids: Pieces, seams: [Seam]) -> Choice {
  var progress = Progress {
    bodies: List.filled(seams.size, List<List<Point>>()),
    on_piece: List.filled(solids.all.size, List<Size>()),
  }

  var added = List<Patch>(), closers = List<Size>()
  for repair, seam in seams {
    earlier = if seam.is_gap() { progress.sealer_of(seam) } else { none }
    closers.push(earlier else repair)
    if earlier is not none { continue }
    bodies = seam.bodies(solids.walls)
    if seam.is_gap() { progress.add(solids, repair, bodies) }
    added.extend(bodies.map(body => Patch { repair, pair: seam.pair, body }))
  }

  Choice { added, closers }
}

fn with_repairs(walls: [Wall], seams: [Seam]) -> List<Wall> {
  claim if seams.is_empty() { result == walls }
  claim result.size == walls.size

  var extensions = List<Extension>()
  for seam in seams {
    if seam.repair is :lengthen(needed) { extensions.extend(needed) }
  }

  junctions.lengthened(walls, extensions)
}

fn find_touching_walls(solids: Pieces, pairs: [Pair]) -> List<Seam> {
  claim every seam in result { not seam.is_gap() }

  lined = leaves.joined_by_lining(solids, pairs)
  junctions.for_touching_walls(solids, pairs, lined).map(meeting => {
    Meeting { pair, extensions } = meeting
    (first, second) = (solids.all[pair.first].body, solids.all[pair.second].body)
    span = match contacts(first, second).first() {
      some(at) => Segment { from: at, to: at }
      none => spans(first, second, distance(first, second))[0]
    }

    Seam { pair, span, repair: :lengthen(extensions), is_lined: lined.has(pair) }
  })
}

// Returns the narrowest first, and among those, the ones that lengthening will close.
fn find_gaps(solids: Pieces, pairs: [Pair], tolerance: Int) -> List<Seam> {
  claim every seam in result { seam.is_gap() and seam.pair.distance <= tolerance }

  var seams = List<Seam>()
  for pair in pairs {
    for place, facing in facing_parts(solids, pair) {
      is_slit_end = place > 0
      across = Pair { ..pair, distance: distance(facing[0], facing[1]) }
      if across.distance <= touching or across.distance > tolerance { continue }
      for span in spans(facing[0], facing[1], across.distance) {
        if solids.bend_joins(pair, span.from, span.to) { continue }
        is_covered = obstacles(solids, across, facing, span).any(third => {
          not is_slit_end
            or [pair.first, pair.second].all(own => stops_slit(solids, third, own, span))
        })

        if is_covered { continue }
        seams.push(Seam { pair: across, span, repair: repair_for(solids, across) })
      }
    }
  }

  seams.sorted_by(seam => (seam.pair.distance, seam.repair is :link))
}

// There may be a gap between the whole bodies, and one at each end of a slit between two leaves.
fn facing_parts(solids: Pieces, pair: Pair) -> List<[List<Point>; 2]> {
  [[solids.all[pair.first].body, solids.all[pair.second].body]]
    + leaves.ends(solids, pair).map(end => [end.first, end.second])
}

// Returns the shortest lines from the first shape to the second. Parallel faces have one at each
// end.
fn spans(first: [Point], second: [Point], width: Int) -> List<Segment> {
  lines = lines_to(first, second) + lines_to(second, first).map(line => line.reversed())
  lines.filter(line => rounded(line.length()) <= width + touching)
}

// Returns the other pieces that stand in the gap. Any gaps beside them are narrower, so the way
// through is closed without this one.
fn obstacles(solids: Pieces, pair: Pair, facing: [List<Point>], span: Segment) -> List<Size> {
  solids.touched_by([span.from, span.to]).filter(third => {
    third != pair.first
      and third != pair.second
      and facing.all(part => distance(solids.all[third].body, part) < pair.distance)
  })
}

// A slit has to be closed at its mouth, and not just where it's narrowest. Tests whether an
// obstacle there is joined to the leaf without the other leaf's help, or else carries the slit on.
fn stops_slit(solids: Pieces, obstacle: Size, leaf: Size, mouth: Segment) -> Bool {
  pair = solids.pair(obstacle, leaf)
  parts = facing_parts(solids, pair)
  at_mouth = parts[1..].filter(end => end.all(part => are_touching(part, [mouth.from, mouth.to])))
  (if parts.size == 1 { parts } else { at_mouth }).all(facing => {
    across = Pair { ..pair, distance: distance(facing[0], facing[1]) }
    across.distance <= touching
      or spans(facing[0], facing[1], across.distance)
        .any(span => obstacles(solids, across, facing, span).is_empty())
  })
}

// Lengthens only if both pieces are walls, and that makes them touch.
fn repair_for(solids: Pieces, pair: Pair) -> Repair {
  walls = solids.walls
  if pair.second >= walls.size { return :link }
  extensions = junctions.to_meet(walls, pair, pair.distance) else return :link
  [first, second] = [pair.first, pair.second].map(position => {
    var longer = walls[position]
    for extension in extensions.filter(each => each.end.wall == position) {
      extension.apply(edit longer)
    }

    longer.body()
  }) else panic("a pair has two walls")

  needed = extensions.filter(each => not each.is_held(solids))
  if are_touching(first, second) and not needed.is_empty() { :lengthen(needed) } else { :link }
}

// Returns the bodies that the repair adds.
fn Seam.bodies(self, walls: [Wall]) -> List<List<Point>> {
  match @repair {
    :lengthen(extensions) => extensions.map(each => walls[each.end.wall].body_along(each.line))
    :link => [[@span.from, @span.to]]
  }
}

// Returns the links that were chosen, and one for each gap that lengthening has left open after
// all. Each repair was tried by itself, and another may have moved a face by a hair or taken a
// mitre away.
fn links_across(seams: [Seam], closers: [Size], drawn: Pieces, repaired: Pieces) -> List<Segment> {
  var across = List<Segment>()
  for position, seam in seams {
    closer = seams[closers[position]]
    needs_link = match closer.repair {
      :link => closers[position] == position
      :lengthen(_) => seam.is_gap() and not is_bridged(seam.pair, closer.pair, drawn, repaired)
    }

    if needs_link { across.extend(seam.links(drawn)) }
  }

  across
}

// Tests whether two repaired walls touch each other, and between them both sides of a gap.
fn is_bridged(gap: Pair, bridge: Pair, drawn: Pieces, repaired: Pieces) -> Bool {
  (a, b) = (repaired.all[bridge.first].body, repaired.all[bridge.second].body)
  are_touching(a, b) and [gap.first, gap.second].all(side => {
    // In a mitre's place, there's whatever is now at its corner.
    is_wall = side < drawn.walls.size
    now: List<Size> = if is_wall {
      [side]
    } else {
      repaired.touched_by([drawn.all[side].spine.from])
    }

    now.any(
      piece => are_touching(repaired.all[piece].body, a)
        or are_touching(repaired.all[piece].body, b)
    )
  })
}

// A link runs out from one piece's spine, along the span, and in to the other's.
fn Seam.links(self, solids: Pieces) -> List<Segment> {
  [
    solids.all[@pair.first].spine.shortest_from(@span.from),
    @span,
    solids.all[@pair.second].spine.shortest_from(@span.to),
  ].filter(line => line.from != line.to)
}

fn Progress.add(edit self, solids: Pieces, repair: Size, bodies: [List<Point>]) {
  for body in bodies {
    for position in solids.touched_by(body) { @on_piece[position].push(repair) }
  }

  @bodies[repair] = bodies
}

// Returns an earlier repair that joins the same two pieces, in the same place.
fn Progress.sealer_of(self, seam: Seam) -> Size? {
  @on_piece[seam.pair.first].first_where(repair => {
    @on_piece[seam.pair.second].has(repair)
      and @bodies[repair].any(body => are_touching(body, [seam.span.from, seam.span.to]))
  })
}
