// Builds forms from values that a test can generate.

import random
import reflow { Field, Font, Input, Layout, Passage, Piece, Section, Style, Word }

// Generated lengths would mostly be too large for any two things to share a row.
pub type Small = Int where 0 <= it <= 40
pub type Width = Int where 0 <= it <= 700
pub type FewLines = Int where 1 <= it <= 6

pub type Joint = space | nothing | soft_hyphen | line_break

pub data Term { width: Small, joint: Joint, can_split: Bool }
pub data Phrase { ascent: Small, descent: Small, terms: List<Term> } where terms.size <= 9

pub data Sample {
  label: Phrase,
  caption: Phrase?,
  help: Phrase,
  input: [Small; 3],
  stretches: Bool,
  joins_group: Bool,
}

pub data Part { title: Phrase, samples: List<Sample> } where samples.size <= 12

pub data Form {
  parts: List<Part>,
  lengths: [Small; 10],
  max_label_lines: FewLines,
  line_up_sections: Bool,
} where parts.size <= 3

pub data Change { pick: u8, message: Phrase }

// A word's two letters are its passage's name and its own number, so no two words are alike.
fn Term.word(self, name: Str, number: Int) -> Word {
  first = Piece { text: name, width: @width / 2 }
  second = Piece { text: "{number}", width: @width - first.width }
  Word {
    text: first.text + second.text,
    width: @width,
    space: if @joint is :space | :line_break { Piece { text: " ", width: 3 } } else { Piece {} },
    hyphen: if @joint is :soft_hyphen { Piece { text: "-", width: 4 } } else { Piece {} },
    ends_line: @joint is :line_break,
    letters: if @can_split { [first, second] } else { [] },
  }
}

pub fn Phrase.passage(self, name: Str) -> Passage {
  Passage {
    font: Font { line_height: @ascent + @descent, baseline: @ascent },
    words: List.filled_by(@terms.size, at => @terms[at].word(name, at)),
  }
}

fn Sample.field(self, id: Str) -> Field {
  [width, ascent, descent] = @input
  input = Input {
    width: 4 * width,
    height: ascent + descent,
    baseline: ascent,
    stretches: @stretches,
  }

  caption = @caption?.passage("{id}C") else Passage {}
  Field { id, label: @label.passage("{id}L"), input, caption, help: @help.passage("{id}H") }
}

pub fn Form.sections(self) -> List<Section> {
  var sections = List<Section>()
  for part_number, part in @parts {
    var groups: List<List<Field>> = [[]]
    for number, sample in part.samples {
      if not sample.joins_group { groups.push([]) }
      groups[groups.size - 1].push(sample.field("{part_number}.{number}"))
    }

    sections.push(Section { title: part.title.passage("{part_number}T"), groups })
  }

  sections
}

pub fn Form.style(self) -> Style {
  Style {
    label_gap: @lengths[0],
    field_gap: @lengths[1],
    stack_gap: @lengths[2],
    row_gap: @lengths[3],
    section_gap: @lengths[4],
    short_label_width: @lengths[5],
    max_label_lines: @max_label_lines,
    min_error_width: @lengths[6],
    min_help_width: @lengths[7],
    caption_gap: @lengths[8],
    min_caption_width: 2 * @lengths[9],
    line_up_sections: @line_up_sections,
  }
}

pub fn Change.error(self) -> Passage { @message.passage("E") }

// Shows the error on one of the fields, and returns its id.
pub fn Change.apply(self, edit layout: Layout) -> Text? {
  fields = layout.fields()
  if fields.is_empty() { return none }
  id = fields[Int(@pick) % fields.size].id
  layout.show_error(id, @error())
  id
}

// Generated forms are mostly sparse. This one has many fields, with labels of very different
// lengths, so that each arrangement is common.
pub fn crowded(edit rng: random.Rng) -> Form {
  var parts = List<Part>()
  for _ in 0..2 {
    var samples = List<Sample>()
    for _ in 0..rng.below(13) {
      most_terms = if rng.below(4) == 0 { 9 } else { 2 }
      samples.push(Sample {
        label: random_phrase(edit rng, most_terms),
        caption: none,
        help: random_phrase(edit rng, most_terms),
        input: [rng.below(41), rng.below(41), rng.below(41)],
        stretches: rng.below(3) == 0,
        joins_group: rng.below(2) == 0,
      })
    }

    parts.push(Part { title: random_phrase(edit rng, 2), samples })
  }

  var lengths: [Small; 10] = [0; 10]
  for at in 0..8 { lengths[at] = rng.below(41) }
  Form { parts, lengths, max_label_lines: 1 + rng.below(6), line_up_sections: false }
}

// A crowded form of three sections that are lined up. Half of these have many choices.
pub fn lined_up(edit rng: random.Rng) -> Form {
  var form = crowded(edit rng)
  form.parts.push(crowded(edit rng).parts[0])
  form.line_up_sections = true
  if rng.below(2) == 0 { form.with_choices(edit rng) } else { form }
}

// The same form with most of its fields turned into choices, which mostly have a small input and no
// label.
pub fn Form.with_choices(self, edit rng: random.Rng) -> Form {
  var form = copy self
  for edit part in form.parts {
    for edit sample in part.samples {
      if rng.below(4) == 0 { continue }
      most_terms = if rng.below(3) == 0 { 9 } else { 3 }
      sample.caption = random_phrase(edit rng, most_terms)
      if rng.below(4) != 0 { sample.input[0] /= 4 }
      if rng.below(3) != 0 { sample.label = Phrase { ..sample.label, terms: [] } }
    }
  }

  for at in 8..form.lengths.size { form.lengths[at] = rng.below(41) }
  form
}

// The same form with narrow inputs and little room for messages, so that many words of its help are
// wider than their room.
pub fn Form.cramped(self) -> Form {
  var form = copy self
  for edit part in form.parts {
    for edit sample in part.samples { sample.input[0] /= 8 }
  }

  for at in 6..8 { form.lengths[at] /= 4 }
  form
}

pub fn random_changes(edit rng: random.Rng) -> List<Change> {
  var changes = List<Change>()
  for _ in 0..rng.below(5) {
    changes.push(Change { pick: u8(rng.below(256)), message: random_phrase(edit rng, 9) })
  }

  changes
}

fn random_phrase(edit rng: random.Rng, most_terms: Int) -> Phrase {
  var terms = List<Term>()
  for _ in 0..rng.below(most_terms + 1) {
    joint = if rng.below(2) == 0 { Joint.space } else { Joint.all[rng.below(4)] }
    terms.push(Term { width: rng.below(41), joint, can_split: rng.below(4) != 0 })
  }

  Phrase { ascent: rng.below(41), descent: rng.below(41), terms }
}
