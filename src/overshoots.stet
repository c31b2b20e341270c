// A slight overshoot is the end of a wall that was drawn past a junction, but not as far as the far
// face. The corner there is mitred as if the wall had stopped in time.
import ./curves
import ./geometry { Point }
import ./network { Arm, Network }
import ./planar { Spoke }
import ./wall { Wall, make_no_corner, run_together }

// Tests whether one of a junction's arms is such an overshoot. It isn't if it leads on to another
// wall, since the corner is then there and not here.
pub fn is_slight(network: Network, arm: Arm, arms: [Arm]) -> Bool {
  if arms.size <= 2 { return false }
  far_face = arms.map(other => other.wall.half_thickness()).max() else panic("there are arms")
  stops = stops_within(network, arm, far_face, false) else return false
  not curves.leads_away(network, arm, far_face)
    and stops_within(network, arm, far_face, true) is not none
    and stops.flat_map(point => network.arms_at(point)).all(other => {
      make_no_corner(arm.wall, other.wall)
        or stops_within(network, other, far_face, true) is not none
    })
}

// Follows an arm's wall, which may be in pieces or drawn twice, and returns the points on the way.
// Returns none if it goes on as far as `reach`.
fn stops_within(network: Network, arm: Arm, reach: F64, follows_links: Bool) -> List<Point>? {
  start = network.graph.line(arm.spoke).from
  var stops = List<Point>(), waiting: List<Spoke> = [arm.spoke]
  while waiting.pop() is some(spoke) {
    point = network.graph.line(spoke).to
    ahead = start.vector_to(point).dot(arm.wall.direction())
    if ahead >= reach and network.walls[spoke.edge] is not none { return none }
    if ahead <= 0 or ahead >= reach or stops.has(point) { continue }
    stops.push(point)
    waiting.extend(network.graph.spokes_at(point).filter(next => {
      along = network.wall_along(next) else return follows_links
      run_together(arm.wall, along) and not passes_beside(along, arm.wall, start)
    }))
  }

  stops
}

// Tests whether a wall comes from well behind the junction `at`, and clear of the `main` one. It's
// then a leaf of that wall, and doesn't carry it on.
fn passes_beside(leaf: Wall, main: Wall, at: Point) -> Bool {
  leaf.line.from.vector_to(at).dot(leaf.direction()) > F64(leaf.thickness + main.thickness)
    and leaf.line.shortest_from(at).length() > main.half_thickness()
}
