import ./helpers/samples { rectangle }

test "the distance between shapes is the clear space between them" {
  square = rectangle(0, 0, 10, 10)
  expect distance(square, rectangle(13, 14, 20, 20)) == 5
  expect distance(square, rectangle(2, 17, 8, 20)) == 7
  expect distance(square, each(rectangle(2, 2, 3, 3), rectangle(-5, 2, 15, 3), square)) == 0
  expect distance([Point { x: 12, y: -9 }, Point { x: 12, y: 19 }], square) == 2
}
