// A fixed tree of boxes, which finds the things near a place without looking at all of them.
import ./geometry { Bounds }

const leaf_size = 8

// `position` is where the box was in the list that the tree was built from.
data Item { box: Bounds, position: Size }

// A node covers `items[start..end]`. Its descendants follow it, up to the node numbered `after`.
data Node { box: Bounds, start: Size, end: Size, after: Size }

pub type BoxTree { items: List<Item>, nodes: List<Node> }

pub fn BoxTree.of(boxes: [Bounds]) -> BoxTree {
  items = List.filled_by(boxes.size, position => Item { box: boxes[position], position })
  var tree = BoxTree { items, nodes: [] }
  if not boxes.is_empty() { tree.add_node(0, boxes.size) }
  tree
}

fn BoxTree.add_node(edit self, start: Size, end: Size) {
  var box = @items[start].box
  for item in @items[start..end] { box = box.joined(item.box) }

  number = @nodes.size
  @nodes.push(Node { box, start, end, after: number + 1 })
  if end - start <= leaf_size { return }

  is_wide = box.high.x - box.low.x > box.high.y - box.low.y
  @items[start..end].sort_by_int(item => {
    if is_wide { item.box.low.x + item.box.high.x } else { item.box.low.y + item.box.high.y }
  })

  middle = (start + end) / 2
  @add_node(start, middle)
  @add_node(middle, end)
  @nodes[number].after = @nodes.size
}

// Returns the positions of the boxes that `is_wanted` accepts, in ascending order. If it accepts a
// box, it has to accept every box around that one.
pub fn BoxTree.search(self, is_wanted: fn(Bounds) -> Bool) -> List<Size> {
  var found = List<Size>(), number = 0
  while number < @nodes.size {
    node = @nodes[number]
    if not is_wanted(node.box) {
      number = node.after
      continue
    }

    if node.end - node.start <= leaf_size {
      for item in @items[node.start..node.end] {
        if is_wanted(item.box) { found.push(item.position) }
      }
    }

    number += 1
  }

  found.sort()
  found
}

pub fn BoxTree.overlapping(self, area: Bounds) -> List<Size> { @search(box => box.overlaps(area)) }
