// Finds the parts that dividers cut the spaces' floors into.
import graph { UnionFind }
import ./dividers { Dividers }
import ./geometry { Area, Point, Segment }
import ./layout { Layout }
import ./nearest { Border, Borders }
import ./network { Network }
import ./plan { Corners, Label }
import ./roles { Roles, is_thin_as_cavity, least_corner }
import ./survey { Place }

// Rounding to the grid can change a length of divider by this many micrometres.
const blur = 5.0

pub data Part {
  space: Size,
  tiles: List<Size> = [],
  area: Area = 0,
  rim: List<Segment> = [],
  labels: List<Label> = [],
  // The length of divider that it shares with each other part.
  shared: Map<Size, F64> = Map(),
}

pub fn Part.corner(self) -> Point { least_corner(@rim) }

fn Part.is_thin(self) -> Bool { @labels.is_empty() and is_thin_as_cavity(@area, @rim) }

// The table has rooms by name, then undivided spaces, and then unlabeled ones. A thin part won't be
// in it, so it comes last.
fn Part.table_order(self) -> (Int, Text, Point) {
  match @labels {
    [label] => (0, label.name, label.at)
    [] => (if @is_thin() { 3 } else { 2 }, "", @corner())
    else => (1, "", @corner())
  }
}

pub data Parts {
  all: List<Part>,
  // Each space has at least one part, and each tile of a space's floor is in one.
  of_space: List<List<Size>>,
  of_tile: List<Size?>,
  borders: Borders = Borders.of([]),
  // Whether each of the dividers' cuts is in use.
  in_use: List<Bool> = [],
  // Where each label is, among the parts.
  places: List<Place> = [],
}

// A floor that's been cut into tiles again, along its dividers as well.
pub type Sheet {
  pub readonly layout: Layout,
  roles: read Roles,
  dividers: read Dividers,
  // The layout's first sources are the lines that floor doesn't run across, the cuts first.
  barrier_count: Size,
}

pub fn Sheet.of(network: Network, voids: [Corners], roles: Roles, dividers: Dividers) -> Sheet {
  barriers = dividers.cuts + dividers.seals + network.graph.edges.map(edge => edge.line)
  layout = Layout.of(network, voids, barriers)
  Sheet { layout, roles, dividers, barrier_count: barriers.size }
}

// `places` says where each label is, among the whole spaces.
pub fn Sheet.parts(self, labels: [Label], places: [Place]) -> Parts {
  var joined = UnionFind.new()
  for edge in @layout.graph.edges {
    is_floor = @space_under(edge.left) is not none and @space_under(edge.right) is not none
    if is_floor and edge.sources.all(source => source.position >= @barrier_count) {
      _ = joined.union(edge.left, edge.right)
    }
  }

  loop {
    var parts = @grouped(joined.labels(@layout.tiles.size))
    for i, label in labels {
      place = @place_among(parts, label.at, places[i])
      if place is :in_space(part) { parts.all[part].labels.push(label) }
      parts.places.push(place)
    }

    var is_settled = true
    for number, part in parts.all {
      host = parts.host_of(number) else continue
      _ = joined.union(part.tiles[0], parts.all[host].tiles[0])
      is_settled = false
    }

    if is_settled { return parts }
  }
}

fn Sheet.place_among(self, parts: Parts, point: Point, undivided: Place) -> Place {
  :in_space(space) = undivided else return undivided
  if @dividers.under(point).any(cut => parts.in_use[cut]) { return :on_divider }

  found = parts.of_tile[@layout.graph.face_at(point)]
  if found is some(part) and parts.all[part].space == space { return :in_space(part) }

  // Cutting again has moved the edge of the floor past the point.
  :in_space(parts.borders.nearest(point, part => parts.all[part].space == space))
}

// Returns the space whose floor the tile is, whether or not a void covers it.
fn Sheet.space_under(self, tile_number: Size) -> Size? {
  tile = @layout.tiles[tile_number]
  if tile.is_solid { none } else { @roles.space_of(tile.face) }
}

// Makes a part of each group of floor tiles. A space's first part has the space's own number.
fn Sheet.grouped(self, groups: [Size]) -> Parts {
  var parts = Parts {
    all: List.filled_by(@roles.rims.size, space => Part { space }),
    of_space: List.filled_by(@roles.rims.size, space => List.filled(1, space)),
    of_tile: List.filled(groups.size, none),
  }

  var numbers = Map<Size, Size>()
  for tile, group in groups {
    space = @space_under(tile) else continue
    if not numbers.has(group) { numbers[group] = parts.empty_part(space) }
    parts.of_tile[tile] = numbers[group]
    edit part = parts.all[numbers[group]]
    part.tiles.push(tile)
    part.area += @layout.tiles[tile].area
  }

  @follow_edges(edit parts)
  parts.borders = Borders.of(parts.list_borders())
  parts
}

fn Parts.empty_part(edit self, space: Size) -> Size {
  if @all[space].tiles.is_empty() { return space }
  number = @all.size
  @all.push(Part { space })
  @of_space[space].push(number)
  number
}

// Finds each part's rim, and the dividers that lie between parts.
fn Sheet.follow_edges(self, edit parts: Parts) {
  var dividing = List.filled(@dividers.cuts.size, 0.0)
  for edge in @layout.graph.edges {
    (left, right) = (parts.of_tile[edge.left], parts.of_tile[edge.right])
    if left == right { continue }
    if left is some(part) { parts.all[part].rim.push(edge.line) }
    if right is some(part) { parts.all[part].rim.push(edge.line) }

    (some(a), some(b)) = (left, right) else continue
    cuts = edge.sources.filter(source => source.position < dividing.size)
    if cuts.is_empty() or parts.all[a].space != parts.all[b].space { continue }
    for cut in cuts { dividing[cut.position] += edge.line.length() }
    parts.all[a].shared.get_or_insert(b, 0.0) += edge.line.length()
    parts.all[b].shared.get_or_insert(a, 0.0) += edge.line.length()
  }

  parts.in_use = @dividers.in_use(dividing.map(length => length > blur))

  // A whole space keeps its own rim. Cutting again can move that by a hair, or leave none of it.
  for space, own in parts.of_space {
    if own.size == 1 { parts.all[space].rim = @roles.rims[space] }
  }
}

fn Parts.list_borders(self) -> List<Border> {
  var borders = List<Border>()
  for number, part in @all {
    is_part = @of_space[part.space].size > 1
    faces = nearest.without_cracks(part.rim)
    borders.extend(faces.map(line => Border { line, owner: number, is_part }))
  }

  borders
}

// Returns the part that this one has to join, or none if it stands by itself.
fn Parts.host_of(self, number: Size) -> Size? {
  part = @all[number]
  if @of_space[part.space].size == 1 { return none }

  most = part.shared.values().max() else 0.0
  if most <= blur {
    // It wasn't a divider that cut this off. It's a crack in a wall, or the like.
    return @borders.nearest(part.corner(), other => {
      other != number and @all[other].space == part.space
    })
  }

  if not part.is_thin() { return none }
  tied = part.shared.keys().filter(other => part.shared[other] >= most - blur)
  tied.min_by(other => (@all[other].table_order(), other))
}
