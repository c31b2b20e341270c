import ./gaps
import ./helpers/drawing { walls }

fn neaten(drawn: [Wall]) -> List<Wall> { gaps.close(drawn, 0).walls }

test "a partition that stops at or inside a wall runs on to its centre line" {
  start = each("100.002", "100", "40")
  expect neaten(walls("0 0 4000 0 200; 1000 {start} 1000 900 100"))
    == walls("0 0 4000 0 200; 1000 0 1000 900 100")
}

test "walls that are drawn to the inside of a corner run on to the corner" {
  expect neaten(walls("100 0 900 0 200; 0 900 0 100 200")) == walls("0 0 900 0 200; 0 900 0 0 200")
}

test "a slanted wall keeps its direction" {
  expect neaten(walls("0 0 4000 0 200; 1060 80 1600 800 100"))
    == walls("0 0 4000 0 200; 1000 0 1600 800 100")
}

test "walls that are neat, overshoot or don't touch are left alone" {
  drawn = walls(
    each(
      "0 0 900 0 200; 0 0 0 900 200",
      "0 0 4000 0 200; 1000 -300 1000 900 100",
      "0 0 4000 0 200; 1000 101 1000 900 100",
      "0 0 900 0 200; 500 150 2000 150 100",
    )
  )
  expect neaten(drawn) == drawn
}

test "a wall that ends on another isn't drawn through it to meet a third" {
  drawn = walls("0 0 4000 0 200; 1000 0 1000 900 200; 1100 0 200 -900 200")
  expect neaten(drawn) == drawn
}
