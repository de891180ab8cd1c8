// The lemma behind show_error_and_watch.

part of proved

proof fn later_rows_are_below_errors(form: Layout, place: Place, part: Part) {
  claim every own: Place {
    if field_at(form, own) is some(shown)
        and field_at(form, place) is some(after)
        and (own.section < place.section
          or (own.section == place.section and own.row < place.row)) {
      is_above(shown.error.rect, rect_of(after, part))
    }
  }
}
