// A floor's area schedule: which rooms have which areas, and which can't be given one.
import ./gaps { Gap }
import ./geometry { Area, Point }
import ./junctions
import ./ledger { Amount, Areas }
import ./links
import ./network { Network }
import ./plan { Floor, Label }
import ./survey { Survey }

// What an enclosed space is listed as. A space that isn't a room is found by a corner of its floor.
pub type Title = room(Label) | unlabeled(Point) | undivided(Point)

pub data Row { title: Title, areas: Areas }

// Why a room has no area. It's `not_separated` if another label is in the same space, whose corner
// this holds.
pub type Fault = not_enclosed | not_separated(Point) | label_in_wall

pub data Flag { label: Label, fault: Fault }

// The part of a void that's outside the outline. `at` is the void's first point.
pub data Overhang { at: Point, area: Area }

pub data Schedule {
  floor: Text,
  rows: List<Row>,
  outline: Amount,
  flags: List<Flag>,
  closed_gaps: List<Gap>,
  overhangs: List<Overhang>,
  specks: List<Point>,
}

pub fn Schedule.of(floor: Floor, tolerance: Int) -> Schedule {
  draw_up(floor.in_standard_order(), tolerance)
}

fn draw_up(floor: Floor, tolerance: Int) -> Schedule {
  closed = gaps.close(junctions.neaten(floor.walls), tolerance)
  network = Network.of(closed.walls, links.find(closed.walls))
  found = Survey.of(network, floor.labels, floor.voids)
  var labels_in = List.filled(found.corners.size, List<Label>())
  for i, place in found.places {
    if place is :in_space(space) { labels_in[space].push(floor.labels[i]) }
  }

  rows = List.filled_by(found.ledger.spaces.size, space => Row {
    title: title_of(labels_in[space], found.corners[space]),
    areas: found.ledger.spaces[space],
  })

  var flags = List<Flag>()
  for i, place in found.places {
    if fault_of(place, rows) is some(fault) { flags.push(Flag { label: floor.labels[i], fault }) }
  }

  overhangs = List.filled_by(floor.voids.size, i => {
    Overhang { at: floor.voids[i][0], area: found.void_overhangs[i] }
  })

  Schedule {
    floor: floor.name,
    rows,
    outline: found.ledger.outline,
    flags,
    closed_gaps: closed.gaps,
    overhangs,
    specks: floor.specks,
  }
}

// A space is a room only if it holds just one label. Splitting it between several would be a guess.
fn title_of(labels: [Label], corner: Point) -> Title {
  match labels {
    [] => :unlabeled(corner)
    [label] => :room(label)
    else => :undivided(corner)
  }
}

fn fault_of(place: survey.Place, rows: [Row]) -> Fault? {
  match place {
    :in_the_open => :not_enclosed
    :in_wall => :label_in_wall
    :in_space(space) => if rows[space].title is :undivided(corner) {
      :not_separated(corner)
    } else {
      none
    }
  }
}
