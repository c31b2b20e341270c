// What's drawn on each floor, and the file that it's read from.
import ./geometry { Point, Segment }
import ./lists { distinct }
import ./units
import ./wall { Thickness, Wall }

pub data Label { name: Text, at: Point }
pub Label is Ordered

pub spec fn are_distinct(labels: [Label]) -> Bool {
  every i in 0..labels.size {
    every j in 0..i { labels[i] != labels[j] }
  }
}

pub type Corners = List<Point> where it.size >= 3

// Doors and windows, along their walls' centre lines. The `bare` ones were given no thickness.
pub data Openings { sized: List<Wall> = [], bare: List<Segment> = [] }

pub data Floor {
  name: Text,
  walls: List<Wall> = [],
  openings: Openings = Openings {},
  dividers: List<Segment> = [],
  labels: List<Label> = [],
  voids: List<Corners> = [],
  // Points that are marked as outside.
  marks: List<Point> = [],
  // Where walls of no length were drawn. They have no direction, so they can't have faces.
  specks: List<Point> = [],
}

pub table Mistake | message: Str {
  unknown_word    | "expected a line that starts with floor, wall, opening, divider, room, void or outside"
  no_floor        | "expected a line such as 'floor Ground' before this one"
  bad_floor       | "expected: floor NAME"
  bad_wall        | "expected: wall X1 Y1 X2 Y2 THICKNESS"
  bad_opening     | "expected: opening X1 Y1 X2 Y2 [THICKNESS]"
  bad_divider     | "expected: divider X1 Y1 X2 Y2"
  bad_room        | "expected: room X Y NAME"
  bad_void        | "expected: void X1 Y1 X2 Y2 ..., with two or more points"
  bad_outside     | "expected: outside X Y"
  bad_number      | "expected a number of millimetres, from -10000000000 to 10000000000"
  bad_thickness   | "a wall has to be at least 0.001 mm thick"
  thin_opening    | "an opening has to be at least 0.001 mm thick"
  no_length       | "the two ends have to be different points"
}

pub data BadLine { number: Int, mistake: Mistake }

// Returns the floors in the order that they're first named.
pub fn parse(text: Str) -> List<Floor> {
  var floors = Map<Text, Floor>(), current: Text? = none
  for index, line in with_lf_endings(text.trim_prefix("\u{feff}")).lines() {
    words = line.words().list()
    if words.is_empty() or words[0].starts_with("#") { continue }
    number = index + 1
    if words[0] == "floor" {
      if words.size == 1 { fail BadLine { number, mistake: :bad_floor } }
      name = words[1..].join(" ")
      if not floors.has(name) { floors[name] = Floor { name } }
      current = name
      continue
    }

    name = current else fail BadLine { number, mistake: :no_floor }
    edit floor = floors.get(name) else panic("the current floor has been added")
    floor.add(words[0], words[1..]) catch mistake { fail BadLine { number, mistake } }
  }

  floors.values()
}

// LF, CR LF and a bare CR each end one line.
fn with_lf_endings(text: Str) -> Text { text.replace("\r\n", "\n").replace("\r", "\n") }

fn Floor.add(edit self, keyword: Str, fields: [Str]) {
  match keyword {
    "wall" => @add_wall(fields)
    "opening" => @openings.add(fields)
    "divider" => @dividers.push(parse_divider(fields))
    "room" => @labels.push(parse_label(fields))
    "void" => @voids.push(parse_void(fields))
    "outside" => @marks.push(parse_mark(fields))
    else => fail Mistake.unknown_word
  }
}

fn Floor.add_wall(edit self, fields: [Str]) {
  [x1, y1, x2, y2, width] = fields else fail Mistake.bad_wall
  line = Segment { from: parse_point(x1, y1), to: parse_point(x2, y2) }
  thickness = Thickness.of(parse_length(width)) else fail Mistake.bad_thickness
  if line.from == line.to { @specks.push(line.from) } else { @walls.push(Wall { line, thickness }) }
}

fn Openings.add(edit self, fields: [Str]) {
  if fields.size != 4 and fields.size != 5 { fail Mistake.bad_opening }
  line = parse_line(fields[..4])
  width = fields.get(4) else return @bare.push(line)
  thickness = Thickness.of(parse_length(width)) else fail Mistake.thin_opening
  @sized.push(Wall { line, thickness })
}

fn parse_divider(fields: [Str]) -> Segment {
  if fields.size != 4 { fail Mistake.bad_divider }
  parse_line(fields)
}

fn parse_line(fields: [Str]) -> Segment {
  require fields.size == 4

  (from, to) = (parse_point(fields[0], fields[1]), parse_point(fields[2], fields[3]))
  if from == to { fail Mistake.no_length }
  Segment { from, to }
}

fn parse_label(fields: [Str]) -> Label {
  if fields.size < 3 { fail Mistake.bad_room }
  Label { name: fields[2..].join(" "), at: parse_point(fields[0], fields[1]) }
}

// Two points are the opposite corners of a rectangle.
fn parse_void(fields: [Str]) -> Corners {
  if fields.size < 4 or fields.size % 2 != 0 { fail Mistake.bad_void }
  var points = List<Point>()
  for i in 0..fields.size by 2 { points.push(parse_point(fields[i], fields[i + 1])) }
  [a, b] = points else return points
  [a, Point { x: b.x, y: a.y }, b, Point { x: a.x, y: b.y }]
}

fn parse_mark(fields: [Str]) -> Point {
  [x, y] = fields else fail Mistake.bad_outside
  parse_point(x, y)
}

fn parse_point(x: Str, y: Str) -> Point { Point { x: parse_length(x), y: parse_length(y) } }

fn parse_length(text: Str) -> Int { units.read_length(text) else fail Mistake.bad_number }

// Returns the same drawing in a form that doesn't depend on the order of its lines, on which way
// they were drawn, or on lines that are repeated.
pub fn Floor.in_standard_order(self) -> Floor {
  claim are_distinct(result.labels)
  claim every label: Label { result.labels.has(label) == @labels.has(label) }
  claim every void: Corners { result.voids.has(void) == @voids.has(void) }
  claim every mark: Point { result.marks.has(mark) == @marks.has(mark) }
  claim every drawn in @walls {
    result.walls.has(drawn) or result.walls.has(drawn.reversed())
  }

  claim every kept in result.walls { @walls.has(kept) or @walls.has(kept.reversed()) }
  claim every drawn in @openings.sized {
    result.openings.sized.has(drawn) or result.openings.sized.has(drawn.reversed())
  }

  claim every drawn in @openings.bare {
    result.openings.bare.has(drawn) or result.openings.bare.has(drawn.reversed())
  }

  Floor {
    name: @name,
    walls: standard_walls(@walls),
    openings: Openings {
      sized: standard_walls(@openings.sized),
      bare: standard_lines(@openings.bare),
    },
    dividers: standard_lines(@dividers),
    labels: distinct(@labels),
    voids: distinct(@voids),
    marks: distinct(@marks),
    specks: distinct(@specks),
  }
}

// The floors differ only in the order of their walls, openings, dividers and marks.
pub spec fn Floor.is_reordering_of(self, other: Floor) -> Bool {
  identical(self, Floor {
    ..other,
    walls: @walls,
    openings: @openings,
    dividers: @dividers,
    marks: @marks,
  })
    and is_permutation(other.walls, @walls)
    and is_permutation(other.openings.sized, @openings.sized)
    and is_permutation(other.openings.bare, @openings.bare)
    and is_permutation(other.dividers, @dividers)
    and is_permutation(other.marks, @marks)
}

pub proof fn standard_order_is_shared(floor: Floor, reordered: Floor) {
  require reordered.is_reordering_of(floor)
  claim identical(reordered.in_standard_order(), floor.in_standard_order())

  // Each of the lists is put in order by itself.
  walls_sort_alike(floor.walls, reordered.walls)
  walls_sort_alike(floor.openings.sized, reordered.openings.sized)
  lines_sort_alike(floor.openings.bare, reordered.openings.bare)
  lines_sort_alike(floor.dividers, reordered.dividers)
  prove reordered.marks.sorted() == floor.marks.sorted()
}

proof fn walls_sort_alike(walls: [Wall], reordered: [Wall]) {
  require is_permutation(walls, reordered)
  claim standard_walls(reordered) == standard_walls(walls)

  permutation_map(walls, reordered, drawn => drawn.undirected())

  // This step shortens the search.
  prove reordered.map(drawn => drawn.undirected()).sorted()
    == walls.map(drawn => drawn.undirected()).sorted()
}

proof fn lines_sort_alike(lines: [Segment], reordered: [Segment]) {
  require is_permutation(lines, reordered)
  claim standard_lines(reordered) == standard_lines(lines)

  permutation_map(lines, reordered, drawn => drawn.undirected())

  // This step shortens the search.
  prove reordered.map(drawn => drawn.undirected()).sorted()
    == lines.map(drawn => drawn.undirected()).sorted()
}

fn standard_walls(walls: [Wall]) -> List<Wall> { distinct(walls.map(drawn => drawn.undirected())) }

fn standard_lines(lines: [Segment]) -> List<Segment> {
  distinct(lines.map(drawn => drawn.undirected()))
}
