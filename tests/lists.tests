// Groups of nothing but choices.

import random
import reflow { Field, Layout, Length, Section, lay_out }
import ../src/helpers { box, column_of, field, grouped, input_corners, rows_of }
import ./forms
import ./checks { rows_per_group }

fn delivery(width: Length) -> Layout {
  group = [box("Standard", label: "Delivery"), box("Express"), box("Collect in store")]
  lay_out([grouped(group)], width)
}

test "a list shares a row if all of it fits" {
  layout = delivery(482)
  expect column_of(layout) == 56 and input_corners(layout) == [(68, 0), (206, 0), (344, 0)]
}

test "a list that doesn't fit has a row for each choice, even where two would fit together" {
  expect input_corners(delivery(each(481, 206))) == [(68, 0), (68, 30), (68, 60)]
  expect column_of(delivery(205)) is none
  expect input_corners(delivery(205)) == [(0, 22), (0, 52), (0, 82)]
}

test "with labels above too, a list has one row or a row for each choice" {
  (width, rows) = each((398, "Wide | a b c"), (397, "Wide | a | b | c"))
  groups: List<List<Field>> = [[field("Wide", width)], [box("a"), box("b"), box("c")]]
  layout = lay_out([Section { groups }], width)
  expect column_of(layout) is none and rows_of(layout) == rows
}

test "a group with any other field fills its rows, even once only choices are left" {
  group = [field("", 260), box("a"), box("b"), box("c")]
  expect rows_of(lay_out([grouped(group)], 260)) == " | a b | c"
}

test "once a list is split, the column is chosen for all of its labels" {
  group = [box("a", label: "Day"), box("b", label: "Night")]
  expect [340, 339].map(width => column_of(lay_out([grouped(group)], width))) == [21, 35]
}

test "a list never runs two choices on one row and the rest on another" {
  var rng = random.new(each(0..300))
  form = forms.crowded(edit rng).with_choices(edit rng)
  for section in form.sections() {
    counts = rows_per_group(lay_out([section], rng.below(700), form.style()).sections[0], section)
    for at, group in section.groups {
      if group.all(field => field.is_choice()) {
        expect counts[at] == 1 or counts[at] == group.size
      }
    }
  }
}
