// A floor's first cut into tiles is what shows each face's role. So it's made too soon to know two
// things about the wall beyond the spaces' faces:
//
// - where the courtyards are, which need outside corners just as the outside does
// - where a wall of two leaves runs on as a garden wall, and has to be parted from the building
//
// A floor that has either is cut a second time. That can move a room's faces by a hair, so the
// spaces are still measured on the first cut, and only the envelope on this one.
import ./box_tree { BoxTree }
import ./gardens
import ./geometry { Bounds }
import ./layout { Layout }
import ./network { Network }
import ./overlay { Shape }
import ./partings { Partings }
import ./plan { Corners }
import ./roles { Role, Roles }

// The network has the partings in it, and the layout is right only beyond the spaces' faces.
pub data SecondCut { network: Network, layout: Layout, roles: Roles }

// Returns none if the first cut will do.
pub fn SecondCut.of(whole: Network, first_roles: Roles, voids: [Corners]) -> SecondCut? {
  claim if result is some(cut) { cut.layout.has_true_areas() }

  lines = gardens.parting_lines(whole, first_roles)
  if lines.is_empty() and not first_roles.has_courtyard() { return none }

  (network, added) = partings.add(whole, lines)
  var roles = inherited(first_roles, network.graph.faces_within(whole.graph))
  roles.add_cores(network, added)
  SecondCut { network, layout: beyond_spaces(network, added, roles, voids), roles }
}

// Each face has the role of the one that it's `within`. But a core may now be garden wall on one
// side of a parting, so cores have to be found again.
fn inherited(roles: Roles, within: [Size]) -> Roles {
  faces = within.map(face => if roles.faces[face] is :core {
    Role.garden_wall
  } else {
    roles.faces[face]
  })

  Roles { faces, rims: roles.rims }
}

// The spaces are run together, and their own walls are left out, which saves most of the work.
fn beyond_spaces(network: Network, added: Partings, roles: Roles, voids: [Corners]) -> Layout {
  claim result.has_true_areas()

  is_space = roles.faces.map(role => role is :space(_))
  var shapes = layout.faces(network, face => not is_space[face])
  if is_space.find(true) is some(face) {
    shapes.push(Shape { tag: :face(face), boundary: network.graph.boundary(is_space) })
  }

  lines = network.graph.edges
    .filter(edge => not (is_space[edge.left] and is_space[edge.right]))
    .map(edge => edge.line)
  index = BoxTree.of(lines.map(line => line.bounds()))
  for solid in take layout.solids(network, added, face => roles.is_open_air(face)) {
    box = Bounds.around(solid.boundary.map(side => side.from)).grown(1)
    if index.overlapping(box).any(near => lines[near].meets(box)) { shapes.push(solid) }
  }

  Layout.cut(shapes, voids, [])
}
