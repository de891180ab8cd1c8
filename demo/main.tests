test "at 40 columns in German, only the section with long labels moves them above" {
  expect draw_form(40, :de) == """
    LIEFERUNG

    Name          __________________________

    Straße        __________________________

    Ort           __________________________

    Postleitzahl  ________
                  ! Bitte fünf Ziffern
                  eingeben.

    Hinweise für  __________________________
    den Paket-    __________________________
    zusteller


    KONTAKT

    E-Mail-Adresse
    __________________________

    Mobilfunknummer
    ________________
    Wir rufen nur an, wenn niemand öffnet.


    OPTIONEN

    Status per    [ ] E-Mail

                  [ ] SMS

                  [ ] App

                  [ ] Mein Paket darf beim
                      Nachbarn abgegeben
                      werden
    """
}

test "at 64 columns in English, the list shares a row, and the form has one edge" {
  expect draw_form(64, :en) == """
    DELIVERY

    Name            ________________________________________________

    Street          ________________________________________________

    City            _______________________  Postal code  ________
                                                          ! Enter
                                                          five
                                                          digits.

    Instructions    ________________________________________________
    for the driver  ________________________________________________


    CONTACT

    Email           __________________________

    Phone           ________________
                    We only call if nobody answers the door.


    OPTIONS

    Updates         [ ] Email       [ ] Text message  [ ] App

                    [ ] Leave my parcel with a neighbor if I'm out
    """
}

test "at 63 columns in English, the list's row has no room to line up" {
  expect draw_form(63, :en).cut_text("OPTIONS\n\n").1 == """
    Updates  [ ] Email       [ ] Text message  [ ] App

             [ ] Leave my parcel with a neighbor if I'm out
    """
}

test "the form fits a terminal of any width" {
  width = each(1..=80)
  expect draw_form(width, each(Language.all))
    .lines()
    .all(line => unicode.display_width(line) <= width)
}
