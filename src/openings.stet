// Doors and windows. Each is measured as a wall, so all that it needs is a thickness.
import ./box_tree { BoxTree }
import ./geometry { Segment }
import ./lists { distinct }
import ./plan { Openings }
import ./proximity { distance, touching }
import ./wall { Thickness, Wall }

// The walls that stand in for a floor's openings, and the openings that continue no wall.
pub data Infill { walls: List<Wall> = [], ignored: List<Segment> = [] }

pub fn fill(openings: Openings, walls: [Wall], tolerance: Int) -> Infill {
  // No opening is lost, and no wall is put where there's no opening.
  claim every each in openings.sized { result.walls.has(each) }
  claim every line in openings.bare {
    result.ignored.has(line) or any each in result.walls { each.line == line }
  }

  claim every each in result.walls { openings.sized.has(each) or openings.bare.has(each.line) }

  index = BoxTree.of(walls.map(each => each.line.bounds()))
  reach = max(tolerance, touching)
  var infill = Infill { walls: openings.sized }
  for line in openings.bare {
    nearby = index.overlapping(line.bounds().grown(reach + 1)).map(found => walls[found])
    match thinnest_continued(line, nearby, reach) {
      some(thickness) => infill.walls.push(Wall { line, thickness })
      none => infill.ignored.push(line)
    }
  }

  Infill { ..infill, walls: distinct(infill.walls) }
}

fn thinnest_continued(line: Segment, walls: [Wall], reach: Int) -> Thickness? {
  continued = walls.filter(each => {
    each.line.is_within_15_degrees_of(line)
      and [line.from, line.to].any(end => distance([end], each.line.ends()) <= reach)
  })

  continued.map(each => each.thickness).min()
}

// Returns these walls with the drawn ones, in the order that they'd have if all were drawn.
pub fn Infill.among(self, drawn: [Wall]) -> List<Wall> {
  claim every each: Wall { result.has(each) == (drawn.has(each) or @walls.has(each)) }

  distinct(drawn + @walls)
}
