// A floor is measured in two zones, which meet along its walls' centre lines: the interior, which
// is the spaces' faces, and the envelope. This enters a zone's tiles in a ledger.
part proofs/zone

import ./geometry { Segment, shoelace }
import ./layout { Layout, Tile }
import ./ledger { Ledger, Share, Usage }
import ./nearest { Borders }
import ./parts { Parts }
import ./planar { face_area, outside }

// What a tile is to a zone, whether or not a void covers it.
pub type Lot =
  | elsewhere
  | floor(Size)       // this space's
  | wall(List<Size>)  // the spaces that claim it, or none if any may have it

// Who tiles are shared among: the whole spaces, or the parts that dividers cut them into.
pub type Owners = spaces(read Borders) | parts(read Parts)

// Each of the layout's tiles has its lot at the same position.
pub data Zone { layout: read Layout, lots: List<Lot> } where lots.size == layout.tiles.size

pub fn Zone.of(layout: Layout, lot_of: fn(Tile) -> Lot) -> Zone {
  lots = List.filled_by(layout.tiles.size, number => {
    if number == outside { Lot.elsewhere } else { lot_of(layout.tiles[number]) }
  })

  Zone { layout, lots }
}

// Returns the sides around the zone, with it on their left.
pub fn Zone.boundary(self) -> List<Segment> {
  claim if @has_true_areas() { result.sum(side => shoelace(side)) == @area() }

  @layout.graph.boundary(@lots.map(lot => lot is not :elsewhere))
}

pub fn Zone.enter(self, edit ledger: Ledger, owners: Owners) {
  claim @has_added(old ledger, ledger, owners, @lots.size)

  for number, tile in @layout.tiles {
    invariant @has_added(old ledger, ledger, owners, number)

    if @lots[number] is :elsewhere { continue }
    ledger.enter(tile.area, usage(tile, @lots[number]), @shares(number, owners))
  }
}

fn usage(tile: Tile, lot: Lot) -> Usage {
  if not tile.voids.is_empty() { return :void }
  if lot is :floor(_) { :floor } else { :wall }
}

// A wall that could be more than one owner's goes to the nearest floor.
fn Zone.shares(self, number: Size, owners: Owners) -> List<Share> {
  rings = @layout.graph.rings[number]
  match (@lots[number], owners) {
    (:elsewhere, _) => []
    (:floor(space), :spaces(_)) | (:wall([space]), :spaces(_)) => all_to(space)
    (:wall(claimants), :spaces(borders)) =>
      borders.shares(rings, space => may_have(space, claimants))
    (:floor(_), :parts(parts)) => all_to(parts.of_tile[number] else panic("all floor is in a part"))
    (:wall(claimants), :parts(parts)) =>
      parts.borders.shares(rings, part => may_have(parts.all[part].space, claimants))
  }
}

fn all_to(owner: Size) -> List<Share> { [Share { space: owner, weight: 1 }] }

fn may_have(space: Size, claimants: [Size]) -> Bool { claimants.is_empty() or claimants.has(space) }
