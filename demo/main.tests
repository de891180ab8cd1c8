test "at 40 columns in German, only the section with long labels moves them above" {
  expect draw_form(40, :de) == """
    LIEFERUNG

    Name          __________________________

    Straße        __________________________

    Ort           __________________________

    Postleitzahl  ________
                  ! Bitte fünf Ziffern
                  eingeben.

    Hinweise für  __________________________
    den Paket-    __________________________
    zusteller


    KONTAKT

    E-Mail-Adresse
    __________________________

    Mobilfunknummer
    ________________
    Wir rufen nur an, wenn niemand öffnet.
    """
}

test "the form fits a terminal of any width" {
  width = each(1..=80)
  expect draw_form(width, each(Language.all))
    .lines()
    .all(line => unicode.display_width(line) <= width)
}
