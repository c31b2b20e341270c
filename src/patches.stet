// What repairs add to a floor, and whether that does more than close their own gaps.
import ./box_tree { BoxTree }
import ./geometry { Bounds, Point }
import ./pieces { Pair, Pieces }
import ./proximity { are_touching, distance, part_within, touching }

// A body that's added to close the gap between a pair. `repair` says which repair it's part of.
pub data Patch { repair: Size, pair: Pair, body: List<Point> }

// A wall that's lengthened, or a corner that's completed, can run into some third piece. Returns
// the repairs that do, unless that piece is within `reach` of one of their pair at the same
// junction, and so joins them there anyway.
pub fn overreaching(before: Pieces, reach: Int, added: [Patch], after: Pieces) -> Set<Size> {
  patches = added + new_corners(before, added, after)
  index = index_of(patches)
  var repairs = Set<Size>()
  for patch in patches {
    stays_with_kin = grazed_by(patch.body, before).all(piece => patch.is_kin(before, piece, reach))
      and touched_by(patch.body, patches, index).all(other => {
        [other.pair.first, other.pair.second].any(piece => patch.is_kin(before, piece, reach))
      })

    if not stays_with_kin { repairs.add(patch.repair) }
  }

  repairs
}

// A lengthened wall's faces are rounded afresh, so it may touch what its patch just misses.
fn grazed_by(body: [Point], solids: Pieces) -> List<Size> {
  reach = 2 * touching
  solids.near(body, reach).filter(piece => distance(body, solids.all[piece].body) <= reach)
}

fn Patch.is_kin(self, solids: Pieces, piece: Size, reach: Int) -> Bool {
  pair = [@pair.first, @pair.second]
  if pair.has(piece) { return true }

  // A mitre goes with the walls at its corner.
  if piece >= solids.walls.size {
    at_corner = solids.touched_by([solids.all[piece].spine.from])
    if at_corner.any(other => other < solids.walls.size and @is_kin(solids, other, reach)) {
      return true
    }
  }

  // The junction is what's within a wall's thickness of the patch, or across a gap from there.
  thickness = pair.filter_map(own => solids.walls.get(own)?.thickness).max() else 0
  junction = Bounds.around(@body).grown(thickness + reach)
  whole = solids.all[piece].body
  part = part_within(whole, junction)
  not part.is_empty() and pair.any(own => {
    body = solids.all[own].body
    distance(whole, body) <= reach and distance(part, body) <= reach + touching
  })
}

// Counts each corner that wasn't there before as part of the repairs that it touches.
fn new_corners(before: Pieces, added: [Patch], after: Pieces) -> List<Patch> {
  known = Set.of(before.corners().map(corner => corner.body))
  index = index_of(added)
  after.corners().filter(corner => not known.has(corner.body)).flat_map(corner => {
    touched_by(corner.body, added, index).map(patch => Patch { ..patch, body: corner.body })
  })
}

fn index_of(patches: [Patch]) -> BoxTree {
  BoxTree.of(patches.map(patch => Bounds.around(patch.body).grown(touching + 1)))
}

fn touched_by(body: [Point], patches: [Patch], index: BoxTree) -> List<Patch> {
  index.overlapping(Bounds.around(body))
    .map(found => patches[found])
    .filter(patch => are_touching(body, patch.body))
}
