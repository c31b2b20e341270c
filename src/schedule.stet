// A floor's area schedule: which rooms have which areas, and which can't be given one.
import ./gaps { Gap }
import ./geometry { Area, Point }
import ./junctions
import ./ledger { Amount, Areas }
import ./network { Network }
import ./plan { Floor, Label }
import ./survey { Place, Survey }
import ./wall { Wall }

// What an enclosed space is listed as. A space that isn't a room is found by a corner of its floor.
pub type Title = room(Label) | unlabeled(Point) | undivided(Point)

pub data Row { title: Title, areas: Areas }

// Why a room has no area. It's `not_separated` if another label is in the same space, whose corner
// this holds.
pub type Fault = not_enclosed | not_separated(Point) | label_in_wall

pub data Flag { label: Label, fault: Fault }

// The part of a void that's outside the outline. `at` is the void's first point.
pub data Overhang { at: Point, area: Area }

pub data Schedule {
  floor: Text,
  rows: List<Row>,
  outline: Amount,
  flags: List<Flag>,
  closed_gaps: List<Gap>,
  overhangs: List<Overhang>,
  specks: List<Point>,
}

// Gross areas plus voids add up to the outline, and no net area is more than its gross.
pub spec fn Schedule.adds_up(self) -> Bool {
  @rows.sum(row => row.areas.gross + row.areas.void) == @outline
    and every row in @rows { row.areas.net <= row.areas.gross }
}

pub fn Schedule.of(floor: Floor, tolerance: Int) -> Schedule {
  claim result.adds_up()
  claim every gap in result.closed_gaps { gap.width <= tolerance }

  draw_up(floor.in_standard_order(), tolerance)
}

pub proof fn wall_order_is_ignored(floor: Floor, reordered: List<Wall>, tolerance: Int) {
  require is_permutation(floor.walls, reordered)
  claim if Schedule.of(floor, tolerance) returns first {
    if Schedule.of(Floor { ..floor, walls: reordered }, tolerance) returns second {
      identical(first, second)
    }
  }

  plan.standard_order_is_shared(floor, reordered)
}

fn draw_up(floor: Floor, tolerance: Int) -> Schedule {
  claim result.adds_up()
  claim every gap in result.closed_gaps { gap.width <= tolerance }

  closed = gaps.close(junctions.neaten(floor.walls), tolerance)
  network = Network.of(closed.walls, closed.links)
  found = Survey.of(network, floor.labels, floor.voids)
  titles = titles_of(floor.labels, found.places, found.corners)
  rows = List.filled_by(found.ledger.spaces.size, space => {
    Row { title: titles[space], areas: found.ledger.spaces[space] }
  })

  overhangs = List.filled_by(floor.voids.size, i => {
    Overhang { at: floor.voids[i][0], area: found.void_overhangs[i] }
  })

  Schedule {
    floor: floor.name,
    rows,
    outline: found.ledger.outline,
    flags: flags_of(floor.labels, found.places, titles),
    closed_gaps: closed.gaps,
    overhangs,
    specks: floor.specks,
  }
}

// A space is a room only if it holds just one label. Splitting it between several would be a guess.
fn titles_of(labels: [Label], places: [Place], corners: [Point]) -> List<Title> {
  require labels.size == places.size
  claim result.size == corners.size
  claim every space, title in result {
    (title is :room(_)) == (places.count(place => place == :in_space(space)) == 1)
  }

  claim every i, place in places {
    if place is :in_space(space) and result.get(space) is some(:room(label)) { label == labels[i] }
  }

  var titles = corners.map(corner => Title.unlabeled(corner))
  for i, place in places {
    invariant every each, title in titles {
      (title is :unlabeled(_)) == (places[..i].count(other => other == :in_space(each)) == 0)
        and (title is :room(_)) == (places[..i].count(other => other == :in_space(each)) == 1)
    }

    :in_space(space) = place else continue
    titles[space] = if titles[space] is :unlabeled(_) {
      :room(labels[i])
    } else {
      :undivided(corners[space])
    }
  }

  titles
}

fn flags_of(labels: [Label], places: [Place], titles: [Title]) -> List<Flag> {
  require labels.size == places.size
  claim every i, place in places {
    if place is :in_the_open { result.has(Flag { label: labels[i], fault: :not_enclosed }) }
  }

  var flags = List<Flag>()
  for i, place in places {
    if fault_of(place, titles) is some(fault) { flags.push(Flag { label: labels[i], fault }) }
  }

  flags
}

fn fault_of(place: Place, titles: [Title]) -> Fault? {
  match place {
    :in_the_open => :not_enclosed
    :in_wall => :label_in_wall
    :in_space(space) => if titles[space] is :undivided(corner) {
      :not_separated(corner)
    } else {
      none
    }
  }
}
