part of survey

// Whether the first `count` rows that were sent are saved ones in order, and the next one isn't.
spec fn is_longest_repeat(saved: [Row], sent: [Row], count: Int) -> Bool {
  0 <= count <= sent.size
    and (every i in 0..count { saved.has(sent[i]) })
    and (every i in 1..count { sent[i - 1].depth < sent[i].depth })
    and (count == sent.size
      or not saved.has(sent[count])
      or (count > 0 and sent[count].depth <= sent[count - 1].depth))
}

// If the rows after the repeats carry on from the survey's end, they're just the new ones.
proof fn rest_is_new(survey: Survey, sent: [Row], repeated: Int) {
  require is_longest_repeat(survey.rows, sent, repeated)

  claim if depths_increase(survey.rows + sent[repeated..]) {
    sent.filter(row => not survey.rows.has(row)) == sent[repeated..]
  }

  if depths_increase(survey.rows + sent[repeated..]) {
    prove every row in sent[repeated..] { not survey.rows.has(row) }
  }
}

proof fn same_row_offends(survey: Survey, sent: [Row], repeated: Int) {
  require is_longest_repeat(survey.rows, sent, repeated)

  claim every i in 0..sent.size {
    if survey.is_first_misplaced(sent, i) {
      is_first_out_of_order(survey.rows + sent[repeated..], survey.rows.size + i - repeated)
    }
  }
}
