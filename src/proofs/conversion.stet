part of conversion

spec fn Station.ends(self, wellhead: Wellhead, rows: [Row]) -> Bool {
  identical(@position, course(wellhead, rows).end)
    and @chord_count == course(wellhead, rows).chords.size
}

// Deeper rows only add chords.
proof fn upper_course_is_kept(wellhead: Wellhead, rows: [Row], count: Int) {
  require 0 <= count <= rows.size

  claim course(wellhead, rows[..count]).chords.is_prefix_of(course(wellhead, rows).chords)

  if count < rows.size { upper_course_is_kept(wellhead, rows[..rows.size - 1], count) }
}

pub proof fn upper_capsules_are_kept(upper: Survey, longer: Survey) {
  require longer.continues(upper)

  claim capsules_of(upper).is_prefix_of(capsules_of(longer))

  upper_course_is_kept(longer.wellhead, longer.rows, upper.rows.size)
}
