// Inputs that stretch.

import reflow { Field, Section, lay_out }
import ../src/helpers { large_field, stretching }

test "an input that stretches takes the spare width of its row" {
  groups: List<List<Field>> = [
    [stretching(large_field("Street", 240))],
    [stretching(large_field("City", 150)), large_field("Postcode", 100)],
  ]
  expect lay_out([Section { groups }], 500)
      .fields()
      .map(placed => (placed.input.x, placed.input.width))
    == [(72, 428), (72, 220), (400, 100)]
}

test "inputs that stretch share the spare width to the last unit" {
  group = [
    stretching(large_field("a", 100)),
    stretching(large_field("b", 200)),
    stretching(large_field("c", 100)),
  ]
  expect lay_out([Section { groups: [group] }], 509).fields().map(placed => placed.input.width)
    == [103, 204, 104]
}
