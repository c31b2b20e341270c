// Shares out a piece of wall among the rooms that its points are nearest to. Between two parallel
// faces, that splits it down the middle.
import vectors { vec2 }
import ./box_tree { BoxTree }
import ./geometry { Bounds, Point, Segment, Vector, rounded }
import ./ledger { Share }
import ./planar { Ring }
import ./polygon
import ./proximity { touching }
import ./units { millimetre }

// A piece is halved until it's nearest to one room or is this small, and is then cut in a straight
// line. That's exact between straight faces, and close around a corner.
const finest_radius = F64(10 * millimetre)
const finest_area = F64(100 * millimetre * millimetre)

// A very long piece isn't cut finer than this part of itself, which bounds the work.
const finest_fraction = 0.001

const total_weight = 1e12

// Borders that meet at a room's corner are equally near to all that's behind it. Leaving this many
// micrometres off their ends settles that, along the line that halves the corner.
const end_trim = 0.1

// A stretch of the edge of a floor. Its owner is the number of a space, or on a floor with
// dividers, of a part. `is_part` is true only if the owner is one of several parts of its space.
pub data Border { line: Segment, owner: Size, is_part: Bool = false }

pub type Borders { all: List<Border>, index: BoxTree }

// A region's rings, measured from the origin of the Division that it's part of.
type Region = List<List<Vector>>

type Division { origin: Point, finest: F64, areas: Map<Size, F64> }

// Rounding can leave a hairline of floor between slanted walls that touch, which would make its
// room seem nearer than it is. Returns a floor's rim without the sides of such cracks, unless
// that's all there is.
pub fn without_cracks(rim: [Segment]) -> List<Segment> {
  index = BoxTree.of(rim.map(line => line.bounds().grown(touching + 1)))
  faces = rim.filter(line => {
    middle = line.middle()
    index.overlapping(Bounds.around([middle])).all(other => {
      rim[other] == line or rim[other].distance_from(middle) > F64(touching + 1)
    })
  })

  if faces.is_empty() { rim } else { faces }
}

pub fn Borders.of(take all: List<Border>) -> Borders {
  Borders { index: BoxTree.of(all.map(border => border.line.bounds())), all }
}

// Each rim is that of the whole space with the same number.
pub fn Borders.around(rims: [List<Segment>]) -> Borders {
  var all = List<Border>()
  for owner, rim in rims {
    all.extend(without_cracks(rim).map(line => Border { line, owner }))
  }

  Borders.of(all)
}

// Divides the region inside these rings among the eligible owners, of which there has to be one.
pub fn Borders.shares(self, rings: [Ring], is_eligible: fn(Size) -> Bool) -> List<Share> {
  origin = rings[0][0]
  region = rings.map(ring => ring.map(point => origin.vector_to(point)))
  radius = extent(region).radius()
  finest = max(finest_radius, radius * finest_fraction)
  var division = Division { origin, finest, areas: Map() }
  candidates = @near(Bounds.around(rings[0]), is_eligible)
  division.divide(region, candidates)

  whole = area_of(region)
  shares = division.areas.filter_map((owner, area) => {
    weight = rounded(area / whole * total_weight)
    if weight > 0 { Share { space: owner, weight } } else { none }
  })

  if not shares.is_empty() { return shares }

  // The region is too thin for floats to measure.
  [Share { space: division.closest(candidates, vec2(0.0, 0.0)).owner, weight: 1 }]
}

// Returns the eligible owner that's nearest to the point. There has to be one.
pub fn Borders.nearest(self, point: Point, is_eligible: fn(Size) -> Bool) -> Size {
  candidates = @near(Bounds.around([point]), is_eligible)
  candidates.min_by(border => border.line.distance_from(point))?.owner
    else panic("some border is nearest")
}

// Returns some eligible borders, which include the nearest one to each point of the box.
fn Borders.near(self, box: Bounds, is_eligible: fn(Size) -> Bool) -> List<Border> {
  var margin = 100 * millimetre
  loop {
    // Any one border bounds how far the box's points are from their nearest.
    found = @within(box.grown(margin), is_eligible)
    if found.map(border => border.line.distance_from(box.low)).min() is some(least) {
      reach = least + box.low.vector_to(box.high).length()
      return @within(box.grown(rounded(reach) + 1), is_eligible)
    }

    margin *= 2
  }
}

fn Borders.within(self, box: Bounds, is_eligible: fn(Size) -> Bool) -> List<Border> {
  @index.overlapping(box).map(found => @all[found]).filter(border => is_eligible(border.owner))
}

fn Division.divide(edit self, region: Region, candidates: [Border]) {
  area = area_of(region)
  if area <= 0 { return }

  box = extent(region)
  centre = box.centre()
  best = @closest(candidates, centre)
  limit = @distance(best, centre) + 2 * box.radius()
  close = candidates.filter(border => @distance(border, centre) <= limit)
  rivals = close.filter(border => border.owner != best.owner)
  if rivals.is_empty() { return @credit(best.owner, area) }
  if has_two_parts(close) {
    if box.radius() <= @finest { return @trace_between(region, close) }
  } else if box.radius() <= @finest or area <= finest_area {
    rival = @closest(rivals, centre)
    part = @area_nearer(region, best, rival)

    // A sliver with holes may be wide, and a straight cut of each ring can then be far out. If that
    // gives one owner much more than there is, it's halved again.
    if box.radius() <= @finest or -finest_area <= part <= area + finest_area {
      @credit(best.owner, part)
      return @credit(rival.owner, area - part)
    }
  }

  size = box.high - box.low
  axis = if size.x > size.y { vec2(1.0, 0.0) } else { vec2(0.0, 1.0) }
  for side in [axis, -axis] {
    @divide(region.map(ring => polygon.clip(ring, point => side.dot(point - centre))), close)
  }
}

// Returns the area that's nearer to `a` than to `b`, taking the line between those to be straight.
fn Division.area_nearer(self, region: Region, a: Border, b: Border) -> F64 {
  area_of(
    region.map(ring => polygon.clip(ring, point => @distance(a, point) - @distance(b, point)))
  )
}

fn has_two_parts(borders: [Border]) -> Bool {
  one = borders.first_where(border => border.is_part) else return false
  borders.any(other => other.is_part and other.owner != one.owner)
}

// Two parts' floors meet at a wall's face, where the difference between their distances is far from
// linear. So the cut between them has to be searched for.
fn Division.trace_between(edit self, region: Region, borders: [Border]) {
  owner = borders[0].owner
  own = borders.filter(border => border.owner == owner)
  rivals = borders.filter(border => border.owner != owner)
  if rivals.is_empty() { return @credit(owner, area_of(region)) }

  halves = region.map(ring => {
    polygon.split(ring, point => @trimmed_distance(own, point) < @trimmed_distance(rivals, point))
  })

  @credit(owner, area_of(halves.map(each => each.0)))
  @trace_between(halves.map(each => copy each.1), rivals)
}

fn Division.trimmed_distance(self, borders: [Border], point: Vector) -> F64 {
  var least = F64.infinity()
  for Border { line, .. } in borders {
    (offset, length) = (point - @origin.vector_to(line.from), line.length())
    direction = line.from.vector_to(line.to) / length
    along = offset.dot(direction).clamp(end_trim, length - end_trim)
    least = min(least, (offset - direction * along).length())
  }

  least
}

fn Division.credit(edit self, owner: Size, area: F64) { @areas.get_or_insert(owner, 0.0) += area }

fn Division.distance(self, border: Border, point: Vector) -> F64 {
  border.line.distance_from_offset(@origin, point)
}

fn Division.closest(self, borders: [Border], point: Vector) -> Border {
  borders.min_by(border => @distance(border, point)) else panic("some border is nearest")
}

fn area_of(region: Region) -> F64 {
  var area = 0.0
  for ring in region { area += polygon.area(ring) }
  area
}

data Extent { low: Vector, high: Vector }

fn extent(region: Region) -> Extent {
  far = vec2(F64.infinity(), F64.infinity())
  var box = Extent { low: far, high: -far }
  for ring in region {
    for point in ring {
      box = Extent { low: box.low.min(point), high: box.high.max(point) }
    }
  }

  box
}

fn Extent.centre(self) -> Vector { (@low + @high) / 2 }

fn Extent.radius(self) -> F64 { (@high - @low).length() / 2 }
