import ./helpers/drawing { walls }
import ./helpers/samples { rectangle }

test "overlapping walls are as thick as the thickest" {
  network = Network.of(walls("0 0 9 0 2; 9 0 0 0 4"), [])
  expect network.body(0) == rectangle(0, -2000, 9000, 2000)
}
