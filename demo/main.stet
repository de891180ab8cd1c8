// Draws an address form in the terminal, at the width and in the language that you ask for.

import reflow { Field, Font, Input, Length, Passage, Section, Style, lay_out }
import unicode
import ./screen

// Every length here is in terminal cells. A window would use pixels, and could keep the defaults.
const style = Style {
  label_gap: 2,
  caption_gap: 1,
  field_gap: 2,
  stack_gap: 0,
  row_gap: 1,
  section_gap: 2,
  short_label_width: 14,
  min_error_width: 10,
  min_help_width: 24,
  min_caption_width: 20,
  line_up_sections: true,
}

type Language = en | de

fn Language.text(self, english: Str, german: Str) -> Passage {
  words = match self {
    :en => english
    :de => german
  }

  Font { line_height: 1, baseline: 1 }.measure(words, part => unicode.display_width(part))
}

fn box(width: Length, stretches: Bool = false) -> Input {
  Input { width, height: 1, baseline: 1, stretches }
}

fn check_box(id: Str, caption: Passage, label: Passage = Passage {}) -> Field {
  Field { id, label, input: box(3), caption }
}

fn address_form(language: Language) -> List<Section> {
  name = Field { id: "name", label: language.text("Name", "Name"), input: box(26, stretches: true) }
  street = Field {
    id: "street",
    label: language.text("Street", "Straße"),
    input: box(26, stretches: true),
  }

  city = Field { id: "city", label: language.text("City", "Ort"), input: box(16, stretches: true) }
  code = Field { id: "code", label: language.text("Postal code", "Postleitzahl"), input: box(8) }
  notes = Field {
    id: "notes",
    label: language.text("Instructions for the driver", "Hinweise für den Paket\u{ad}zusteller"),
    input: Input { width: 26, height: 2, baseline: 1, stretches: true },
  }

  email = Field { id: "email", label: language.text("Email", "E-Mail-Adresse"), input: box(26) }
  phone = Field {
    id: "phone",
    label: language.text("Phone", "Mobilfunknummer"),
    input: box(16),
    help: language.text(
      "We only call if nobody answers the door.",
      "Wir rufen nur an, wenn niemand öffnet.",
    ),
  }

  // A group of nothing but choices is a list, and its first label names it.
  updates: List<Field> = [
    check_box(
      "by_email",
      language.text("Email", "E-Mail"),
      label: language.text("Updates", "Status per"),
    ),
    check_box("by_text", language.text("Text message", "SMS")),
    check_box("by_app", language.text("App", "App")),
  ]

  neighbor = check_box(
    "neighbor",
    language.text(
      "Leave my parcel with a neighbor if I'm out",
      "Mein Paket darf beim Nachbarn abgegeben werden",
    ),
  )

  [
    Section {
      title: language.text("DELIVERY", "LIEFERUNG"),
      groups: [[name], [street], [city, code], [notes]],
    },
    Section { title: language.text("CONTACT", "KONTAKT"), groups: [[email], [phone]] },
    Section { title: language.text("OPTIONS", "OPTIONEN"), groups: [updates, [neighbor]] },
  ]
}

fn draw_form(width: Length, language: Language) -> Text {
  var layout = lay_out(address_form(language), width, style)
  layout.show_error("code", language.text("! Enter five digits.", "! Bitte fünf Ziffern eingeben."))
  screen.draw(layout)
}

fn main() -> u8 {
  [columns, name] = Env.args() else return usage()
  width = columns.to_int() else return usage()
  language = Language.from_name(name.utf8_lossy()) else return usage()
  if not (1 <= width <= 1000) { return usage() }

  Console.print(draw_form(width, language))
  0
}

fn usage() -> u8 {
  Log.line("usage: demo WIDTH en|de, where WIDTH is from 1 to 1000")
  2
}
