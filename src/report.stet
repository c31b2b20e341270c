// Lays schedules out as text.
import printf
import unicode { Align }
import ./geometry { Point, Segment, rounded }
import ./ledger { Areas }
import ./schedule { Fault, Flag, Schedule, Title }
import ./units { area_text, hundredths, length_text, point_text }

// Areas as they're printed, in hundredths of a square metre. Totals are sums of these, so that the
// columns add up on paper.
data Figures { net: Int = 0, gross: Int = 0, void: Int = 0 }

// A line of the table. Rooms come first, by name, and then other spaces, by position.
data Line { is_room: Bool, name: Text, at: Point, cells: List<Text> }

const headings: List<Text> = ["Room", "At (mm)", "Net m²", "Gross m²", "Voids m²"]
const alignments: List<Align> = [:left, :left, :right, :right, :right]

// `loose_ends` has the ones to list for each floor.
pub fn render(schedules: [Schedule], loose_ends: [List<Point>]) -> Text {
  claim every floor in schedules { result.contains(table_text(floor)) }

  var sections = List.filled_by(schedules.size, i => render_floor(schedules[i], loose_ends[i]))
  if schedules.size > 1 { sections.push(render_building(schedules)) }
  sections.join("\n")
}

fn render_floor(floor: Schedule, loose_ends: [Point]) -> Text {
  claim result.contains(table_text(floor))

  var text = "Floor: {printf.replace_control_chars(floor.floor)}\n"
  text += table_text(floor)
  text += outline_text(hundredths(floor.outline), total_of([floor]))
  for note in notes(floor) { text += "{note}\n" }
  for at in loose_ends { text += "Loose end at {point_text(at)}\n" }
  text
}

fn table_text(floor: Schedule) -> Text { unicode.format_table(table_of(floor), alignments) }

// Returns the cells of each line of the table.
fn table_of(floor: Schedule) -> List<List<Text>> {
  // Between the headings and the total, there's a line for each row and each flag, and no other.
  claim result.size == floor.rows.size + floor.flags.size + 2
  claim result[0] == headings and result[result.size - 1][0] == "Total"
  claim every row in floor.rows {
    any cells in result {
      cells.size == 5
        and cells[2] == area_text(hundredths(row.areas.net))
        and cells[3] == area_text(hundredths(row.areas.gross))
        and cells[4] == area_text(hundredths(row.areas.void))
        and match row.title {
          :room(label) => cells[0] == label.name and cells[1] == point_text(label.at)
          :unlabeled(at) => cells[0] == "(unlabeled space)" and cells[1] == point_text(at)
          :undivided(at) => cells[0] == "(undivided space)" and cells[1] == point_text(at)
        }
    }
  }

  claim every flag in floor.flags {
    any cells in result {
      cells.size == 6
        and cells[0] == flag.label.name
        and cells[1] == point_text(flag.label.at)
        and cells[2] == "-"
        and cells[3] == "-"
        and cells[4] == "-"
        and cells[5] == fault_text(flag.fault)
    }
  }

  var lines = floor.rows.map(row => measured_line(row.title, row.areas))
    + floor.flags.map(flag => flagged_line(flag))
  lines.sort_by(line => (not line.is_room, line.name[..], line.at))
  [headings]
    + lines.map(line => [line.name, point_text(line.at)] + line.cells)
    + [["Total", ""] + total_of([floor]).cells()]
}

fn render_building(schedules: [Schedule]) -> Text {
  total = total_of(schedules)
  "All floors: {area_text(total.net)} m² net, {area_text(total.gross)} m² gross, "
    + "{area_text(total.void)} m² voids\n"
}

fn measured_line(title: Title, areas: Areas) -> Line {
  cells = Figures.of(areas).cells()
  match title {
    :room(label) => Line { is_room: true, name: label.name, at: label.at, cells }
    :unlabeled(at) => Line { is_room: false, name: "(unlabeled space)", at, cells }
    :undivided(at) => Line { is_room: false, name: "(undivided space)", at, cells }
  }
}

fn flagged_line(flag: Flag) -> Line {
  cells: List<Text> = ["-", "-", "-", fault_text(flag.fault)]
  Line { is_room: true, name: flag.label.name, at: flag.label.at, cells }
}

fn fault_text(fault: Fault) -> Text {
  match fault {
    :not_enclosed => "NOT ENCLOSED: open to the outside"
    :not_separated(at) => "NOT ENCLOSED: open to another room, in the space at {point_text(at)}"
    :label_in_wall => "NOT MEASURED: the label is inside a wall"
    :label_on_divider => "NOT MEASURED: the label is on a divider"
  }
}

fn outline_text(outline: Int, total: Figures) -> Text {
  var text = "Outline {area_text(outline)} m² = {area_text(total.gross)} gross"
  text += " + {area_text(total.void)} voids"
  rounding = outline - total.gross - total.void
  sign = if rounding < 0 { "-" } else { "+" }
  if rounding != 0 { text += " {sign} {area_text(rounding.abs())} rounding" }
  text + "\n"
}

fn notes(floor: Schedule) -> List<Text> {
  var lines = (floor.closed_gaps + floor.divider_gaps).sorted_by(gap => gap.at).map(gap => {
    "Closed a gap of {length_text(gap.width)} mm at {point_text(gap.at)}"
  })

  if floor.rows.size > 0 and floor.flags.any(flag => flag.fault is :not_enclosed) {
    lines.push("Any wall beside a room that's open to the outside is counted as an outside wall")
  }

  for overhang in floor.overhangs {
    area = hundredths(overhang.area)
    if area == 0 { continue }
    at = point_text(overhang.at)
    lines.push("Ignored {area_text(area)} m² of the void at {at}, which is outside the outline")
  }

  for speck in floor.specks {
    lines.push("Ignored a wall of no length at {point_text(speck)}")
  }

  for opening in floor.infill.walls.sorted_by(each => each.line.middle()) {
    width = length_text(rounded(opening.line.length()))
    at = point_text(opening.line.middle())
    lines.push("Opening of {width} mm at {at}, {length_text(opening.thickness)} mm thick")
  }

  for at in midpoints(floor.infill.ignored) {
    lines.push("Ignored an opening at {point_text(at)}, which continues no wall")
  }

  for at in midpoints(floor.ignored_dividers) {
    lines.push("Ignored a divider at {point_text(at)}, which divides nothing")
  }

  for at in floor.marks.in_open_air { lines.push("Outside at {point_text(at)}") }
  for at in floor.marks.ignored {
    lines.push("Ignored an outside mark at {point_text(at)}, which is inside a wall")
  }

  lines
}

fn midpoints(lines: [Segment]) -> List<Point> { lines.map(line => line.middle()).sorted() }

fn Figures.of(areas: Areas) -> Figures {
  Figures {
    net: hundredths(areas.net),
    gross: hundredths(areas.gross),
    void: hundredths(areas.void),
  }
}

fn Figures.cells(self) -> List<Text> { [area_text(@net), area_text(@gross), area_text(@void)] }

fn total_of(schedules: [Schedule]) -> Figures {
  all = schedules.flat_map(floor => floor.rows.map(row => Figures.of(row.areas)))
  Figures {
    net: all.sum(figures => figures.net),
    gross: all.sum(figures => figures.gross),
    void: all.sum(figures => figures.void),
  }
}
