// Why time in the water with no rest in it is never split between two stretches.
part of warnings

proof fn one_stretch_takes_in(found: [Stretch], lessons: [Lesson], rest: Int, from: Int, to: Int) {
  require rest >= 1, from < to, has_no_rest(lessons, rest, from, to)
  require every stretch in found { is_stretch(stretch, lessons, rest) }
  require every lesson in lessons { is_in_a_stretch(lesson, found) }
  require have_rests_between(found, rest)

  claim any stretch in found { takes_in(stretch, lessons, from, to) }

  if found.find_where(stretch => stretch.start <= from < stretch.end + rest - 1) is some(at) {
    stretch = found[at]
    rested = stretch.end + rest - 1

    // The stretch is followed by a full rest, so a time with no rest ends before that does.
    prove not is_unrested(lessons, rest, rested) and to <= rested
    prove wet_minutes(lessons, stretch.end, rested) == 0
    water.wet_minutes_add_up(lessons, from, to, rested)
  }
}
