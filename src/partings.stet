// A parting is a line across a wall of several leaves, between the building's stretch of it and the
// garden wall that it runs on as. gardens.stet finds them, and this adds them to a network.
import ./network { CentreLine, Network }
import ./planar { Edge }

// The edges that are along partings, and those of them that have no wall but a parting's.
pub data Partings { edges: Set<Size> = Set(), undrawn: Set<Size> = Set() }

// The new graph's sources are the edges of the `whole` one, and then the lines.
pub fn add(whole: Network, lines: [CentreLine]) -> (Network, Partings) {
  drawn = List.filled_by(whole.walls.size, edge => {
    CentreLine { line: whole.graph.edges[edge].line, wall: whole.walls[edge] }
  })

  parted = Network.along(drawn + lines)
  var partings = Partings {}
  for number, Edge { sources, .. } in parted.graph.edges {
    if sources.all(source => source.position < drawn.size) { continue }
    partings.edges.add(number)
    if sources.all(source => drawn.get(source.position)?.wall is none) {
      partings.undrawn.add(number)
    }
  }

  (parted, partings)
}
