// Joins dividers to the walls and to each other. The walls stay as they are.
import ./box_tree { BoxTree }
import ./ends { End, stops_alongside }
import ./gaps { Gap }
import ./geometry { Bounds, Point, Segment, rounded, sides }
import ./lists { distinct }
import ./pieces { Piece, Pieces }
import ./proximity { are_touching, contacts, distance, lines_to, part_within, touching }
import ./wall { Wall }

// What's within this many of a gap's widths is at the same place. Lines that meet further away than
// that are within 15 degrees of each other, and have a slit between them.
const vicinity = 4

// The span is the shortest line to a target from one end of another, the source. One of the two is
// a divider.
data Bridge { source: Size, end: End, target: Size, span: Segment, width: Int }

pub type Dividers {
  lines: List<Segment> = [],
  bridges: List<Bridge> = [],
  // The lines that split floor: the dividers, and then the spans that close their gaps.
  pub readonly cuts: List<Segment> = [],
  // A seal runs from where a cut touches something to that thing's spine, so that rounding leaves
  // no way between them.
  pub readonly seals: List<Segment> = [],
  index: BoxTree = BoxTree.of([]),
}

pub spec fn Dividers.is_within(self, tolerance: Int) -> Bool {
  every bridge in @bridges { bridge.width <= tolerance }
}

// All that a divider can be joined to. The dividers come first, and then the solid pieces, which
// start with the walls.
type Targets {
  all: List<Piece>,
  divider_count: Size,
  walls: [Wall],
  index: BoxTree,
  tolerance: Int,
}

pub fn Dividers.joined(lines: [Segment], walls: [Wall], tolerance: Int) -> Dividers {
  claim result.is_within(tolerance)
  claim if lines.is_empty() { result.cuts.is_empty() }

  if lines.is_empty() { return Dividers {} }

  all = lines.map(line => Piece { body: line.ends(), spine: line }) + Pieces.of(walls).all
  index = BoxTree.of(all.map(piece => Bounds.around(piece.body)))
  targets = Targets { all, divider_count: lines.size, walls, index, tolerance }
  bridges = targets.choose_bridges()
  cuts = lines + bridges.map(bridge => bridge.span)
  seals = cuts.flat_map(cut => targets.seals(cut)).filter(seal => seal.from != seal.to)
  Dividers {
    lines,
    bridges,
    cuts,
    seals: distinct(seals),
    index: BoxTree.of(cuts.map(cut => cut.bounds())),
  }
}

// Goes from the narrowest gap to the widest, since closing one often closes others.
fn Targets.choose_bridges(self) -> List<Bridge> {
  claim every bridge in result { bridge.width <= @tolerance }

  var chosen = List<Bridge>(), on_target = List.filled(@all.size, List<Bridge>())
  for bridge in @possible_bridges().sorted_by(each => each.width) {
    if not (touching < bridge.width <= @tolerance) { continue }
    if @is_behind_wall(bridge) or @is_closed(bridge, on_target) { continue }
    chosen.push(bridge)
    on_target[bridge.source].push(bridge)
    on_target[bridge.target].push(bridge)
  }

  chosen
}

fn Targets.possible_bridges(self) -> List<Bridge> {
  var bridges = List<Bridge>()
  for divider in 0..@divider_count {
    for end in ends.of_divider(@all[divider].spine) {
      bridges.extend(@bridges_from(divider, end, @tolerance))
    }
  }

  for number, each in @walls {
    bridges.extend(
      ends.of_wall(each).filter_map(end => @bridge_to_side(@divider_count + number, end))
    )
  }

  bridges
}

// Returns the bridge from a wall's end to the nearest divider's side, if it meets nothing else.
fn Targets.bridge_to_side(self, source: Size, end: End) -> Bridge? {
  var nearby = List<Bridge>()
  for target in @index.overlapping(Bounds.around(end.face).grown(@tolerance + 1)) {
    if target == source or @is_leaf_at(target, end) { continue }
    bridge = @bridge_within(source, end, target, @tolerance) else continue
    if @is_solid(target) { return none }
    nearby.push(bridge)
  }

  nearby.sort_by(bridge => bridge.width)
  nearest = try nearby.first()

  // The gap is at the divider's end if that's as near as its side, and is closed from there.
  if @ends_within(nearest.target, end, min(nearest.width + touching, @tolerance)) { return none }

  // Stopping short of a second divider's side isn't meeting it.
  meets_another = nearby[1..].any(other => {
    @ends_within(other.target, end, @tolerance)
      or are_touching(@all[source].body, @all[other.target].body)
  })

  if meets_another { none } else { nearest }
}

fn Targets.is_leaf_at(self, target: Size, end: End) -> Bool {
  @walls.get(target - @divider_count) is some(other) and stops_alongside(other.line, end)
}

// Tests whether one of the divider's own ends is within `reach` of this one.
fn Targets.ends_within(self, divider: Size, end: End, reach: Int) -> Bool {
  @all[divider].body.any(point => distance([point], end.face) <= reach)
}

// Returns a bridge to each target that's within `reach`, narrowest first. On a tie, the walls
// come before the dividers.
fn Targets.bridges_from(self, source: Size, end: End, reach: Int) -> List<Bridge> {
  bridges = @index.overlapping(Bounds.around(end.face).grown(reach + 1))
    .filter_map(target => @bridge_within(source, end, target, reach))

  bridges.sorted_by(bridge => (bridge.width, not @is_solid(bridge.target)))
}

fn Targets.bridge_within(self, source: Size, end: End, target: Size, reach: Int) -> Bridge? {
  body = @all[target].body
  width = distance(end.face, body)
  if width > reach { return none }
  Bridge { source, end, target, span: span_from(end, body), width }
}

// Of equally short lines from a square end, returns the one from its centre line.
fn span_from(end: End, body: [Point]) -> Segment {
  central = shortest_line([end.inward.from], body)
  if end.face.size == 1 { return central }
  shortest = shortest_line(end.face, body)
  if rounded(central.length() - shortest.length()) <= touching { central } else { shortest }
}

fn shortest_line(points: [Point], body: [Point]) -> Segment {
  lines_to(points, body).min_by(line => line.length()) else panic("a body has sides")
}

fn Targets.is_solid(self, target: Size) -> Bool { target >= @divider_count }

// Tests whether a solid piece stands in the gap, and is nearer than that to both of its sides.
fn Targets.is_behind_wall(self, bridge: Bridge) -> Bool {
  @near(bridge.span).filter(third => @is_solid(third) and third != bridge.source).any(third => {
    body = @all[third].body
    distance(body, [bridge.span.from]) < bridge.width
      and distance(body, @all[bridge.target].body) < bridge.width - touching
      and are_touching(body, bridge.span.ends())
  })
}

// The end is already joined to its own source, to all that's nearer than the target, and to what
// those have been bridged to here. Tests whether the target is one of them, or meets one here.
fn Targets.is_closed(self, bridge: Bridge, on_target: [List<Bridge>]) -> Bool {
  here = Bounds.around(bridge.end.face).grown(vicinity * bridge.width)
  for nearer in @bridges_from(bridge.source, bridge.end, bridge.width) {
    if nearer.target == bridge.target { break }
    var joined = Set.of([nearer.target])
    for other in on_target[nearer.target] {
      if other.is_at(here) { joined.extend([other.source, other.target]) }
    }

    if joined.any(other => @meet_within(other, bridge.target, here)) { return true }
  }

  false
}

// A bridge from a wall joins the whole of its square end.
fn Bridge.is_at(self, box: Bounds) -> Bool {
  @span.meets(box) or (@end.face is [from, to] and Segment { from, to }.meets(box))
}

// Solid pieces that are within the tolerance of each other have had their own gap closed.
fn Targets.meet_within(self, first: Size, second: Size, box: Bounds) -> Bool {
  reach = if @is_solid(first) and @is_solid(second) { @tolerance } else { touching }
  (a, b) = (@all[first].body, @all[second].body)
  (a_part, b_part) = (part_within(a, box), part_within(b, box))
  if a_part.is_empty() or b_part.is_empty() { return false }
  distance(a, b) <= reach and distance(a_part, b_part) <= reach + touching
}

fn Targets.near(self, line: Segment) -> List<Size> {
  @index.search(box => line.meets(box.grown(touching + 1)))
}

fn Targets.seals(self, cut: Segment) -> List<Segment> {
  @near(cut).flat_map(target => {
    Piece { body, spine } = @all[target]
    contacts(cut.ends(), body).flat_map(at => [cut.shortest_from(at), spine.shortest_from(at)])
  })
}

// Returns the positions of the cuts that the point is on.
pub fn Dividers.under(self, point: Point) -> List<Size> {
  near = @index.overlapping(Bounds.around([point]).grown(touching + 1))
  near.filter(cut => are_touching([point], @cuts[cut].ends()))
}

// Returns whether each cut is in use, given whether it lies between two spaces.
pub fn Dividers.in_use(self, separates: [Bool]) -> List<Bool> {
  var in_use = copy separates

  // A divider may separate two spaces by its bridges alone, as when it ends between two walls.
  for number, bridge in @bridges {
    own = @dividers_of(bridge)
    if not separates[@lines.size + number] or own.any(divider => separates[divider]) { continue }
    for divider in own { in_use[divider] = true }
  }

  for number, bridge in @bridges {
    if @dividers_of(bridge).all(divider => in_use[divider]) { in_use[@lines.size + number] = true }
  }

  in_use
}

fn Dividers.dividers_of(self, bridge: Bridge) -> List<Size> {
  [bridge.source, bridge.target].filter(target => target < @lines.size)
}

// Returns the gaps to report, given which cuts are in use.
pub fn Dividers.gaps(self, in_use: [Bool]) -> List<Gap> {
  claim every limit: Int {
    if @is_within(limit) {
      every gap in result { gap.width <= limit }
    }
  }

  var closed = List<Gap>()
  for number, bridge in @bridges {
    if in_use[@lines.size + number] {
      closed.push(Gap { at: bridge.span.middle(), width: bridge.width })
    }
  }

  closed
}

// Returns the dividers that divide nothing, given which cuts are in use.
pub fn Dividers.ignored(self, in_use: [Bool]) -> List<Segment> {
  var unused = List<Segment>()
  for number, line in @lines {
    if not in_use[number] { unused.push(line) }
  }

  unused
}
