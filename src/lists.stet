// What the prelude lacks for lists.

// Returns each item once, in ascending order.
pub fn distinct<T: Copy + Ordered>(items: [T]) -> List<T> {
  var ascending = items.sorted()
  ascending.dedup()
  ascending
}
