import random
import ./helpers/samples { rectangle, segment }

test "a floor's name, walls, labels and voids are read" {
  text =
    "\u{feff}# A hut\r\nfloor Top  floor\r\n\nwall 0 -1 2.5 3 0.2\n room 1\t2 Bed #2\nvoid 0 0 1 2"
  expect parse(text) == [
    Floor {
      name: "Top floor",
      walls: [Wall { line: segment(0, -1000, 2500, 3000), thickness: 200 }],
      labels: [Label { name: "Bed #2", at: Point { x: 1000, y: 2000 } }],
      voids: [rectangle(0, 0, 1000, 2000)],
    },
  ]
}

test "a floor that's named again carries on" {
  floors = parse("floor B\nroom 0 0 x\nfloor A\nfloor B\nroom 0 0 y")
  expect floors.map(floor => (floor.name, floor.labels.size)) == [("B", 2), ("A", 0)]
}

test "a wall of no length is set aside" {
  expect parse("floor G\nwall 1 1 1 1 9")
    == [Floor { name: "G", specks: [Point { x: 1000, y: 1000 }] }]
}

fn mistake_in(line: Str) -> Mistake? {
  _ = parse("floor G\n{line}") catch bad { return bad.mistake }
  none
}

test "each mistake is named" {
  expect parse("\nwall 0 0 1 1 1") fails BadLine { number: 2, mistake: :no_floor }
  expect mistake_in("door 1 2") == :unknown_word
  expect mistake_in("floor") == :bad_floor
  expect mistake_in(each("wall 0 0 1 1", "wall 0 0 1 1 1 1")) == :bad_wall
  expect mistake_in(each("wall 0 0 1 1 0", "wall 0 0 1 1 -5")) == :bad_thickness
  expect mistake_in(each("wall 0 0 1 x 1", "room 1e11 0 Hall")) == :bad_number
  expect mistake_in("room 1 2") == :bad_room
  expect mistake_in(each("void 0 0", "void 0 0 1 1 2")) == :bad_void
}

test "an opening needs a length, and any thickness has to be one" {
  expect mistake_in(each("opening 0 0 1 1", "opening 0 0 1 1 0.001")) is none
  expect mistake_in(each("opening 0 0 1", "opening 0 0 1 1 1 1")) == :bad_opening
  expect mistake_in(each("opening 1 1 1 1", "opening 1 1 1 1.0001 5")) == :no_length
  expect mistake_in(each("opening 0 0 1 1 0", "opening 0 0 1 1 -5")) == :thin_opening
  expect mistake_in(each("opening 0 x 1 1", "opening 0 0 1 1 thick")) == :bad_number
}

test "a divider has a length, and no thickness" {
  expect mistake_in(each("divider 0 0 1", "divider 0 0 1 1 1")) == :bad_divider
  expect mistake_in("divider 1 1 1 1") == :no_length
  expect mistake_in("divider 0 0 1 1e11") == :bad_number
}

test "an outside mark has exactly two numbers" {
  expect parse("floor G\noutside 1 -2.5")[0].marks == [Point { x: 1000, y: -2500 }]
  expect mistake_in(each("outside", "outside 1", "outside 1 2 3", "outside 1 2 Yard"))
    == :bad_outside
  expect mistake_in(each("outside x 2", "outside 1 1e11")) == :bad_number
}

test "the standard order hides order, direction and repeats" {
  one = parse("floor G\nwall 0 0 5 0 1\nwall 5 0 5 5 1\nroom 1 1 A\nroom 2 2 B")
  other = parse("floor G\nroom 2 2 B\nwall 5 5 5 0 1\nwall 0 0 5 0 1\nroom 1 1 A\nwall 5 0 0 0 1")
  expect one[0].in_standard_order() == other[0].in_standard_order()
}

test "the kind of line ending changes neither the plan nor a line's number" (seed: Int) {
  var rng = random.new(seed), mixed = "", plain = ""
  count = rng.between(1, 12)
  for i in 0..count {
    kinds: List<Text> = [
      "",
      " ",
      "# note",
      "floor {i}",
      "wall 0 0 {i} 1 1",
      "room {i} 0 Hall",
      "void 0 0 {i} 1",
    ]
    line: Text = if i == 0 { "floor G" } else { kinds[rng.below(kinds.size)] }
    mixed += line

    // An LF straight after a CR is part of the same ending.
    mixed += ["\r", "\r\n", "\n"][rng.below(if mixed.ends_with("\r") { 2 } else { 3 })]
    plain += "{line}\n"
  }

  expect parse(mixed) == parse(plain)
  _ = parse(mixed + "door") catch bad {
    expect bad == BadLine { number: count + 1, mistake: :unknown_word }
    return
  }

  panic("the bad line was accepted")
}
