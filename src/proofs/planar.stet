// Why the area within a boundary is the total of the faces inside it.
part of planar

spec fn region_area(edges: [Edge], is_inside: [Bool]) -> Int {
  edges.sum(
    edge => term_for(edge, is_inside.get(edge.left) == true, is_inside.get(edge.right) == true)
  )
}

// An edge between two of the faces adds to one what it takes from the other.
proof fn inner_edges_cancel(edges: [Edge], is_inside: [Bool]) {
  decreases is_inside.size
  claim region_area(edges, is_inside)
    == range_list(0, is_inside.size)
      .sum(face => if is_inside[face] { face_area(edges, face) } else { 0 })

  if is_inside.size > 0 {
    inner_edges_cancel(edges, is_inside[..is_inside.size - 1])
    add_last_face(edges, is_inside)
  }
}

proof fn add_last_face(edges: [Edge], is_inside: [Bool]) {
  require is_inside.size > 0
  claim region_area(edges, is_inside)
    == region_area(edges, is_inside[..is_inside.size - 1])
      + if is_inside[is_inside.size - 1] { face_area(edges, is_inside.size - 1) } else { 0 }
}
