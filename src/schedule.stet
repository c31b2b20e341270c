// A floor's area schedule: which rooms have which areas, and which can't be given one.
part proofs/schedule

import ./dividers { Dividers }
import ./gaps { Gap }
import ./geometry { Area, Point, Segment, area_within, shoelace }
import ./ledger { Amount, Areas, Ledger }
import ./network { Network }
import ./openings { Infill }
import ./plan { Floor, Label, are_distinct }
import ./survey { Marks, Place, Survey }

// What an enclosed space is listed as. A space that isn't a room is found by a corner of its floor.
pub type Title = room(Label) | unlabeled(Point) | undivided(Point)

pub data Row { title: Title, areas: Areas }

// Why a room has no area. It's `not_separated` if another label is in the same space, whose corner
// this holds.
pub type Fault = not_enclosed | not_separated(Point) | label_in_wall | label_on_divider

pub data Flag { label: Label, fault: Fault }

// The part of a void that's outside the outline. `at` is the void's first point.
pub data Overhang { at: Point, area: Area }

pub data Schedule {
  floor: Text,
  rows: List<Row>,
  outline: Amount,
  flags: List<Flag>,
  closed_gaps: List<Gap>,
  overhangs: List<Overhang>,
  specks: List<Point>,
  marks: Marks,
  infill: Infill,
  divider_gaps: List<Gap>,
  ignored_dividers: List<Segment>,
}

// Gross areas plus voids add up to the outline, and no net area is more than its gross.
pub spec fn Schedule.adds_up(self) -> Bool {
  @rows.sum(row => row.areas.gross + row.areas.void) == @outline
    and every row in @rows { row.areas.net <= row.areas.gross }
}

pub spec fn Schedule.times_measured(self, label: Label) -> Int {
  @rows.count(row => row.title == :room(label))
}

pub spec fn Schedule.times_flagged(self, label: Label) -> Int {
  @flags.count(flag => flag.label == label)
}

// The outline, and the total net, gross and void areas, are the ledger's.
pub spec fn Schedule.shares_out(self, whole: Ledger) -> Bool {
  @outline == whole.outline
    and @rows.sum(row => row.areas.net) == whole.net()
    and @rows.sum(row => row.areas.void) == whole.voids()
    and @rows.sum(row => row.areas.gross) == whole.outline - whole.voids()
}

// Each of these labels gets one area or one flag, and never both. No other label gets either.
pub spec fn Schedule.accounts_for(self, labels: [Label]) -> Bool {
  every label: Label {
    @times_measured(label) + @times_flagged(label) == Int(labels.has(label))
  }
}

// The rows have the survey's areas. A label titles the row of its space if it's alone there, and
// is otherwise flagged with the reason.
pub spec fn Schedule.follows(self, labels: [Label], found: Survey) -> Bool {
  @rows.size == found.ledger.spaces.size
    and @rows.size == found.corners.size
    and labels.size == found.places.size
    and @outline == found.outline.sum(side => shoelace(side))
    and every space, row in @rows { row.areas == found.ledger.spaces[space] }
    and every i, label in labels {
      match found.places[i] {
        :in_the_open => @flags.has(Flag { label, fault: :not_enclosed })
        :in_wall => @flags.has(Flag { label, fault: :label_in_wall })
        :on_divider => @flags.has(Flag { label, fault: :label_on_divider })
        :in_space(space) => space < @rows.size
          and if found.places.count(place => place == :in_space(space)) == 1 {
            @rows[space].title == :room(label)
          } else {
            @flags.has(Flag { label, fault: :not_separated(found.corners[space]) })
          }
      }
    }
}

pub fn Schedule.of(floor: Floor, tolerance: Int) -> Schedule {
  claim result.adds_up()
  claim result.accounts_for(floor.labels)
  claim every gap in result.closed_gaps { gap.width <= tolerance }
  claim every gap in result.divider_gaps { gap.width <= tolerance }
  claim any Survey.divided(_, _, labels, _, _) returned found {
    result.follows(labels, found) and result.accounts_for(labels)
  }

  claim floor.dividers.size > 0
    or any Survey.of(_, labels, _, _) returned whole {
      result.follows(labels, whole) and result.accounts_for(labels)
    }

  claim any gaps.close(_, limit) returned closed {
    limit == tolerance and result.closed_gaps == closed.gaps
  }

  claim any draw_up(ordered, _) returned drawn_up {
    identical(ordered, floor.in_standard_order()) and identical(result, drawn_up)
  }

  draw_up(floor.in_standard_order(), tolerance)
}

pub proof fn line_order_is_ignored(floor: Floor, reordered: Floor, tolerance: Int) {
  require reordered.is_reordering_of(floor)
  claim if Schedule.of(floor, tolerance) returns first {
    if Schedule.of(reordered, tolerance) returns second { identical(first, second) }
  }

  plan.standard_order_is_shared(floor, reordered)
}

// The floor is in standard order. What this gives the user is claimed by `Schedule.of`.
fn draw_up(floor: Floor, tolerance: Int) -> Schedule {
  proved require are_distinct(floor.labels)

  // What's measured is the floor's own walls, openings, voids and marks, with just the gaps closed
  // that are reported.
  claim gaps.close.calls.size <= 1
  claim before Survey.of(network, _, voids, marks) {
    voids == floor.voids and marks == floor.marks and any gaps.close(drawn, _) returned closed {
      drawn == openings.fill(floor.openings, floor.walls, tolerance).among(floor.walls)
        and identical(network, Network.of(closed.walls, closed.links))
    }
  }

  // So it's measured without its dividers, and they only share that out.
  claim any Survey.of(_, labels, _, _) returned whole {
    labels == floor.labels and result.shares_out(whole.ledger)
  }

  infill = openings.fill(floor.openings, floor.walls, tolerance)
  closed = gaps.close(infill.among(floor.walls), tolerance)
  network = Network.of(closed.walls, closed.links)
  whole = Survey.of(network, floor.labels, floor.voids, floor.marks)
  joined = Dividers.joined(floor.dividers, closed.walls, tolerance)
  found = whole.divided(network, floor.labels, floor.voids, joined)
  list(floor, found, infill, closed.gaps, joined)
}

fn list(
  floor: Floor,
  found: Survey,
  infill: Infill,
  closed_gaps: [Gap],
  joined: Dividers,
) -> Schedule {
  proved require are_distinct(floor.labels)
  proved require found.ledger.outline == found.outline.sum(side => shoelace(side))
  require found.corners.size == found.ledger.spaces.size
  claim result.adds_up()
  claim result.accounts_for(floor.labels)
  claim result.follows(floor.labels, found)
  claim result.shares_out(found.ledger)
  claim result.closed_gaps == closed_gaps

  titles = titles_of(floor.labels, found.places, found.corners)
  rows = List.filled_by(found.ledger.spaces.size, space => {
    Row { title: titles[space], areas: found.ledger.spaces[space] }
  })

  overhangs = List.filled_by(floor.voids.size, i => {
    Overhang { at: floor.voids[i][0], area: found.void_overhangs[i] }
  })

  drawn_up = Schedule {
    floor: floor.name,
    rows,
    outline: area_within(found.outline),
    flags: flags_of(floor.labels, found.places, titles),
    closed_gaps,
    overhangs,
    specks: floor.specks,
    marks: found.marks,
    infill,
    divider_gaps: joined.gaps(found.in_use),
    ignored_dividers: joined.ignored(found.in_use),
  }

  prove every label: Label {
    drawn_up.times_measured(label) + drawn_up.times_flagged(label) == Int(floor.labels.has(label))
  } by {
    counted_once(drawn_up, floor.labels, found.places, titles, label)
  }

  drawn_up
}

// A space is a room only if it holds just one label. Splitting it between several would be a guess.
fn titles_of(labels: [Label], places: [Place], corners: [Point]) -> List<Title> {
  require labels.size == places.size
  claim result.size == corners.size
  claim every space, title in result {
    (title is :room(_)) == (places.count(place => place == :in_space(space)) == 1)
  }

  claim every i, place in places {
    if place is :in_space(space) and result.get(space) is some(:room(label)) { label == labels[i] }
  }

  claim every i, place in places {
    if place is :in_space(space) {
      space < result.size
        and (result[space] == :room(labels[i]) or result[space] == :undivided(corners[space]))
    }
  }

  claim every space, title in result {
    if title is :room(label) {
      any i, place in places { place == :in_space(space) and labels[i] == label }
    }
  }

  var titles = corners.map(corner => Title.unlabeled(corner))
  for i, place in places {
    invariant every each, title in titles {
      (title is :unlabeled(_)) == (places[..i].count(other => other == :in_space(each)) == 0)
        and (title is :room(_)) == (places[..i].count(other => other == :in_space(each)) == 1)
    }

    :in_space(space) = place else continue
    titles[space] = if titles[space] is :unlabeled(_) {
      :room(labels[i])
    } else {
      :undivided(corners[space])
    }
  }

  titles
}

fn flags_of(labels: [Label], places: [Place], titles: [Title]) -> List<Flag> {
  require labels.size == places.size
  proved require are_distinct(labels)
  claim every i, place in places {
    if fault_for(place, titles) is some(fault) { result.has(Flag { label: labels[i], fault }) }
  }

  claim every i, place in places {
    result.count(flag => flag.label == labels[i]) == Int(fault_for(place, titles) is not none)
  }

  claim every flag in result { labels.has(flag.label) }

  var flags = List<Flag>()
  for i, place in places {
    invariant every j in 0..places.size {
      flags.count(flag => flag.label == labels[j])
        == Int(j < i and fault_for(places[j], titles) is not none)
    }

    if fault_of(place, titles) is some(fault) { flags.push(Flag { label: labels[i], fault }) }
  }

  flags
}

fn fault_of(place: Place, titles: [Title]) -> Fault? {
  match place {
    :in_the_open => :not_enclosed
    :in_wall => :label_in_wall
    :on_divider => :label_on_divider
    :in_space(space) => if titles[space] is :undivided(corner) {
      :not_separated(corner)
    } else {
      none
    }
  }
}
