// Measures a floor: finds its enclosed spaces, adds up the tiles that are theirs, and finds which
// each label is in.
part proofs/survey

import ./dividers { Dividers }
import ./envelope { Envelope }
import ./geometry { Area, Point, Segment, shoelace }
import ./layout { Layout, Tile }
import ./ledger { Ledger }
import ./nearest { Borders }
import ./network { Network }
import ./parts { Sheet }
import ./plan { Corners, Label }
import ./planar { outside }
import ./roles { Roles, least_corner }
import ./second_cut { SecondCut }
import ./zone { Owners, Zone }

// Where a label is.
pub type Place = in_space(Size) | in_wall | on_divider | in_the_open

// The outside marks that are in open air, and those that are in a wall or a cavity.
pub data Marks { in_open_air: List<Point>, ignored: List<Point> }

pub data Survey {
  ledger: Ledger,
  // The sides of the floor's outline, in two pieces: around the interior, and around the envelope.
  outline: List<Segment>,
  // The least corner of each space's floor, to find it by if it has no label.
  corners: List<Point>,
  // Where each label is, and how much of each void is outside the outline.
  places: List<Place>,
  void_overhangs: List<Area>,
  marks: Marks,
  // What the walls enclose, before any dividers, and which of their cuts are in use.
  roles: Roles,
  in_use: List<Bool> = [],
  second_cut: SecondCut?,
}

pub fn Survey.of(network: Network, labels: [Label], voids: [Corners], marks: [Point]) -> Survey {
  // What's been entered is just the area within the outline, so no tile is left out or repeated.
  claim result.ledger.outline == result.outline.sum(side => shoelace(side))

  // A space's net area is all of its tiles that no wall or void covers.
  claim any Layout.of(_, _, _) returned layout {
    any Roles.of(_, _, _, _) returned roles {
      every space, areas in result.ledger.spaces {
        areas.net == net_floor(layout.tiles, roles, space)
      }
    }
  }

  // A room that's walled off from the marks is measured, and its net area doesn't depend on them.
  claim if Layout.of(network, voids) returns layout {
    every i, label in labels {
      tile = layout.tile_at(label.at)
      if not tile.is_solid
          and tile.face != outside
          and every mark in marks { layout.tile_at(mark).face != tile.face } {
        result.places.get(i) is some(:in_space(space))
          and result.ledger.spaces.get(space) is some(areas)
          and areas.net == bare_floor(layout.tiles, tile.face)
      }
    }
  }

  layout = Layout.of(network, voids)
  roles = Roles.of(network, layout, labels.map(label => label.at), marks)
  second_cut = SecondCut.of(network, roles, voids)
  envelope = Envelope.of(network, layout, roles, second_cut)
  (inner, outer) = (interior(layout, roles), envelope.zone())
  ledger = tally(inner, outer, :spaces(Borders.around(roles.rims)), roles.rims.size)

  Survey {
    ledger,
    outline: inner.boundary() + outer.boundary(),
    corners: roles.rims.map(rim => least_corner(rim)),
    places: labels.map(label => place_of(layout.tile_at(label.at), roles)),
    void_overhangs: envelope.void_overhangs(voids.size),
    marks: Marks.of(marks, layout, roles),
    roles,
    second_cut,
  }
}

// Returns the survey whose spaces are the parts that dividers cut these ones into. Cutting the
// floor along them rounds its tiles afresh, so they only say in what proportions to share out
// what's measured.
pub fn Survey.divided(
  take self,
  network: Network,
  labels: [Label],
  voids: [Corners],
  dividers: Dividers,
) -> Survey {
  claim result.ledger.has_totals_of((old self).ledger) and result.outline == (old self).outline
  claim if dividers.cuts.is_empty() { identical(result, old self) }

  if dividers.cuts.is_empty() { return self }

  sheet = Sheet.of(network, voids, @roles, dividers)
  found = sheet.parts(labels, @places)
  inner = interior(sheet.layout, @roles)
  outer = Envelope.of(network, sheet.layout, @roles, @second_cut).zone()
  estimates = tally(inner, outer, :parts(found), found.all.size)

  Survey {
    ..self,
    ledger: @ledger.shared_out(found.of_space, estimates.spaces),
    corners: found.all.map(part => part.corner()),
    places: found.places,
    in_use: found.in_use,
  }
}

// A space has all that's on its side of the centre lines.
fn interior(layout: Layout, roles: Roles) -> Zone {
  claim if layout.has_true_areas() { result.has_true_areas() }
  claim every space: Int { result.net(space) == net_floor(layout.tiles, roles, space) }

  Zone.of(layout, tile => {
    space = roles.space_of(tile.face) else return :elsewhere
    if tile.is_solid { :wall([space]) } else { :floor(space) }
  })
}

fn tally(inner: Zone, outer: Zone, owners: Owners, owner_count: Size) -> Ledger {
  claim result.spaces.size == owner_count
  claim result.outline == inner.area() + outer.area()
  claim result.voids() == inner.voids() + outer.voids()
  claim if owners is :spaces(_) {
    every space, areas in result.spaces { areas.net == inner.net(space) + outer.net(space) }
  }

  var ledger = Ledger.new(owner_count)
  inner.enter(edit ledger, owners)
  outer.enter(edit ledger, owners)
  ledger
}

fn place_of(tile: Tile, roles: Roles) -> Place {
  if tile.is_solid { return :in_wall }
  if roles.space_of(tile.face) is some(space) { :in_space(space) } else { :in_the_open }
}

fn Marks.of(points: [Point], layout: Layout, roles: Roles) -> Marks {
  var marks = Marks { in_open_air: [], ignored: [] }
  for point in points {
    tile = layout.tile_at(point)
    is_open_air = not tile.is_solid and roles.is_open_air(tile.face)
    if is_open_air { marks.in_open_air.push(point) } else { marks.ignored.push(point) }
  }

  marks
}
