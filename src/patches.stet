// What repairs add to a floor, and whether that does more than close their own gaps.
import ./box_tree { BoxTree }
import ./geometry { Bounds, Point }
import ./pieces { Pair, Pieces, are_touching, touching }

// A body that's added to close the gap between a pair. `repair` says which repair it's part of.
pub data Patch { repair: Size, pair: Pair, body: List<Point> }

// A wall that's lengthened, or a corner that's completed, can run into some third piece. Returns
// the repairs that do, unless that piece is `close` to one of their pair and so joins them anyway.
pub fn overreaching(before: Pieces, close: [Pair], added: [Patch], after: Pieces) -> Set<Size> {
  neighbors = Set.of(close.map(pair => (pair.first, pair.second)))
  patches = added + new_corners(before, added, after)
  index = index_of(patches)
  var repairs = Set<Size>()
  for Patch { repair, pair, body } in patches {
    meets_stranger = before.touched_by(body).any(piece => not is_kin(neighbors, pair, piece))
      or touched_by(body, patches, index).any(other => {
        not is_kin(neighbors, pair, other.pair.first)
          and not is_kin(neighbors, pair, other.pair.second)
      })

    if meets_stranger { repairs.add(repair) }
  }

  repairs
}

fn is_kin(neighbors: Set<(Size, Size)>, pair: Pair, piece: Size) -> Bool {
  [pair.first, pair.second].any(
    own => own == piece or neighbors.has((min(own, piece), max(own, piece)))
  )
}

// Counts each corner that wasn't there before as part of the repairs that it touches.
fn new_corners(before: Pieces, added: [Patch], after: Pieces) -> List<Patch> {
  known = Set.of(before.corners().map(corner => corner.body))
  index = index_of(added)
  after.corners().filter(corner => not known.has(corner.body)).flat_map(corner => {
    touched_by(corner.body, added, index).map(patch => Patch { ..patch, body: corner.body })
  })
}

fn index_of(patches: [Patch]) -> BoxTree {
  BoxTree.of(patches.map(patch => Bounds.around(patch.body).grown(touching + 1)))
}

fn touched_by(body: [Point], patches: [Patch], index: BoxTree) -> List<Patch> {
  index.overlapping(Bounds.around(body))
    .map(found => patches[found])
    .filter(patch => are_touching(body, patch.body))
}
