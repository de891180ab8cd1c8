import ./helpers { large_text }

fn column_for(labels: [Str], room: Int, style: Style = Style {}) -> Int? {
  needs = column_needs(labels.map(label => large_text(label)), style)
  if needs.narrowest > room { none } else { needs.width_in(room, style) }
}

test "the column fits the longest label, if that's much like the others" {
  expect column_for(["First name", "Family name", "Name at birth"], 500) == 130
  expect column_for(["Age", "Sex", "Middle name"], 500) == 110
}

test "an outlier widens the column only to a short label's width" {
  labels = ["First name", "Family name", "Name as it is on your card"]
  expect column_for(labels, 500) == 120 and column_for(labels, 115) == 115
  expect column_for(labels, 500, Style { short_label_width: 50 }) == 110
}

test "a third of the labels may wrap to leave room for the inputs" {
  labels = ["First name", "Family name", "Name at birth"]
  expect column_for(labels, each(110, 129)) == 110
  expect column_for(labels, 109) is none
  expect column_for(labels, 130) == 130
}

test "the longer of two labels may wrap, and empty ones don't make them more" {
  labels = ["", "Card number", "Name", ""]
  expect column_for(labels, each(60, 109)) == 60 and column_for(labels, 110) == 110
  expect column_for(["Name at birth", "Name on the card"], 129) is none
}

test "the column grows until an outlier fits in a few lines" {
  labels = ["Age", "Sex", "How did you first hear about us"]
  expect column_for(labels, 110) == 110 and column_for(labels, 109) is none
  expect column_for(labels, 500, Style { max_label_lines: 2 }) == 170
  expect column_for(labels, 500, Style { max_label_lines: 1 }) == 310
}

test "the column never splits a word" {
  labels = ["Name", "Ort", "Sozialversicherungsnummer"]
  expect column_for(labels, 250) == 250 and column_for(labels, 249) is none
}

test "a label's own line breaks may exceed the limit on lines" {
  expect column_for(["a\nb\nc\nd e"], 500) == 30
}

test "empty labels don't count" {
  expect column_for(["", "", "", "Name as it is on your card"], 500) == 260
  expect column_for([""], 0) == 0 and column_for([""], -1) is none
}
