// Turns a model's plan into a floor for the program to measure.
import vectors { vec2 }
import ../geometry { Point, Segment }
import ../models/grid { GridPlan, Measures }
import ../models/slanted { SlantedPlan }
import ../plan { Floor, Label }
import ../units { millimetre }
import ../wall { Wall }
import ./drawing { heading }

// Where a plan is put: turned by so many degrees about its origin, which is then moved.
pub data Placement { angle: F64 = 0, origin: Point = Point { x: 0, y: 0 } }

pub fn Placement.point(self, at: (Int, Int)) -> Point {
  offset = vec2(F64(at.0 * millimetre), F64(at.1 * millimetre))
  @origin.moved(offset.rotate(heading(@angle)))
}

// Gives each room the model's number as its name, and labels each open bay too.
fn Placement.labels(self, expected: Measures) -> List<Label> {
  expected.rooms.map((number, room) => Label { name: "{number}", at: @point(room.at) })
    + expected.open_points.map(at => Label { name: "open", at: @point(at) })
}

pub fn Placement.draw(self, grid: GridPlan, expected: Measures) -> Floor {
  Floor {
    name: "G",
    walls: grid.sides.map(side => Wall {
      line: Segment { from: @point((side.x, side.y)), to: @point(side.far_end()) },
      thickness: side.thickness * millimetre,
    }),
    labels: @labels(expected),
    marks: grid.marks.map(at => @point(at)),
    voids: grid.voids.map(box => {
      [
        (box.left, box.bottom),
        (box.right, box.bottom),
        (box.right, box.top),
        (box.left, box.top),
      ].map(at => @point(at))
    }),
  }
}

pub fn Placement.draw_slanted(self, patchwork: SlantedPlan, expected: Measures) -> Floor {
  Floor {
    name: "G",
    walls: patchwork.spans.map(span => Wall {
      line: Segment { from: @point(span.from), to: @point(span.to) },
      thickness: span.thickness * millimetre,
    }),
    labels: @labels(expected),
    marks: patchwork.marked.map(bay => @point(slanted.node(patchwork.bays[bay].shape().middle()))),
    voids: patchwork.voids.map(corners => corners.map(at => @point(at))),
  }
}

// Turning a plan rounds both sides of a gap, which changes it by less than this many micrometres.
pub const blur = 3
