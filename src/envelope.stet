// The envelope is the wall that's beyond the spaces' faces, but within the outline: the outer
// halves of outside walls, their corners, and the cores of walls that have several leaves.
import ./geometry { Area }
import ./layout { Layout, Tile }
import ./network { Network }
import ./planar { Edge }
import ./roles { Roles }
import ./second_cut { SecondCut }
import ./zone { Lot, Zone }

pub type Envelope { network: read Network, layout: read Layout, roles: read Roles }

// It's found among this layout's tiles, unless the floor has needed a second cut.
pub fn Envelope.of(
  network: Network,
  layout: Layout,
  roles: Roles,
  second_cut: SecondCut?,
) -> Envelope {
  cut = second_cut else return Envelope { network, layout, roles }
  Envelope { network: cut.network, layout: cut.layout, roles: cut.roles }
}

pub fn Envelope.zone(self) -> Zone {
  claim if @layout.has_true_areas() { result.has_true_areas() }
  claim every space: Int { result.net(space) == 0 }

  Zone.of(@layout, tile => @lot(tile))
}

// Returns how much of each void is outside the outline.
pub fn Envelope.void_overhangs(self, void_count: Size) -> List<Area> {
  var overhangs = List.filled(void_count, Area(0))
  for tile in @layout.tiles {
    if @roles.is_in_building(tile.face) or @is_outside_wall(tile) { continue }
    for void in tile.voids { overhangs[void] += tile.area }
  }

  overhangs
}

// A space has the outer halves of its outside walls. A core is between spaces, so none claims it.
fn Envelope.lot(self, tile: Tile) -> Lot {
  match @roles.faces[tile.face] {
    :space(_) => :elsewhere
    :core => :wall([])
    :garden_wall | :open_air => if @is_outside_wall(tile) {
      :wall(@claimants(tile))
    } else {
      :elsewhere
    }
  }
}

// A wall that runs off into the open encloses nothing, so it's left out, and the corners are as
// they'd be without it.
fn Envelope.is_outside_wall(self, tile: Tile) -> Bool {
  tile.walls.any(edge => @encloses(edge)) or @enclosing_mitres(tile).size > 0
}

fn Envelope.enclosing_mitres(self, tile: Tile) -> List<[Size; 2]> {
  tile.mitres
    .filter(angle => angle.edges.all(edge => @encloses(edge)))
    .filter(angle => not angle.behind.any(edge => @spoils_corner(edge, tile)))
    .map(angle => angle.edges)
}

// An edge that bounds only a core may be a hairline between two copies of a wall, so a corner
// that's drawn solid stands in spite of it.
fn Envelope.spoils_corner(self, edge: Size, tile: Tile) -> Bool {
  Edge { left, right, .. } = @network.graph.edges[edge]
  bounds_space = [left, right].any(face => @roles.space_of(face) is not none)
  bounds_space or (@encloses(edge) and not tile.is_solid)
}

fn Envelope.encloses(self, edge: Size) -> Bool {
  Edge { left, right, .. } = @network.graph.edges[edge]
  @roles.is_in_building(left) or @roles.is_in_building(right)
}

// Returns the spaces whose outside walls cover the tile, or else those whose corners do.
fn Envelope.claimants(self, tile: Tile) -> List<Size> {
  var edges = tile.walls.filter(edge => @encloses(edge))
  if edges.is_empty() {
    edges = @enclosing_mitres(tile).flat_map(pair => copy pair[..])
  }

  Set.of(edges.filter_map(edge => @space_inside(edge))).keys()
}

// Returns the space that this edge is an outside wall of.
fn Envelope.space_inside(self, edge: Size) -> Size? {
  Edge { left, right, .. } = @network.graph.edges[edge]
  match (@roles.space_of(left), @roles.space_of(right)) {
    (some(space), none) | (none, some(space)) => space
    else => none
  }
}
