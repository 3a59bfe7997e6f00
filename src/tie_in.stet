// The rule for `EXTEND … tied`. A file's tie-in is the last row of the survey before it, so new
// rows that come without the well's last row show that a file was missed.
import ./refusal { Refusal }
import ./survey { Row, Survey }

// Returns the survey as an EXTEND would leave it.
pub fn join(saved: Survey, sent: [Row], is_tied: Bool) -> Survey fails Refusal {
  claim if succeeds { saved.extended(sent) returns plain and result == plain }

  // A tied extension only adds rows that were sent directly after the one that the well ended with.
  claim if succeeds and is_tied and result.rows.size > saved.rows.size {
    is_tied_to(result, saved, sent)
  }

  // Nothing else is refused for its tie-in, and a plain extension's refusals come first.
  claim (fails :no_tie_in)
    == (is_tied
      and saved.extended(sent) returns _
      and (any row in sent { not saved.rows.has(row) })
      and not sent.has(saved.rows[saved.rows.size - 1]))

  longer = saved.extended(sent) catch flaw { fail Refusal.flawed(flaw) }
  has_new_rows = longer.rows.size > saved.rows.size
  if is_tied and has_new_rows and not sent.has(saved.last_row()) { fail Refusal.no_tie_in }
  proof tie_in_comes_last(saved, sent)
  longer
}

// Whether `sent` ends with the last row of `upper`, and then just the rows that `longer` adds.
pub spec fn is_tied_to(longer: Survey, upper: Survey, sent: [Row]) -> Bool {
  tie_in = sent.size - 1 - (longer.rows.size - upper.rows.size)
  0 <= tie_in < sent.size
    and sent[tie_in] == upper.rows[upper.rows.size - 1]
    and sent[tie_in + 1..] == longer.rows[upper.rows.size..]
}

// If the last saved row was sent, the new ones came directly after it.
pub proof fn tie_in_comes_last(saved: Survey, sent: [Row]) {
  claim if saved.extended(sent) returns longer
      and longer.rows.size > saved.rows.size
      and sent.has(saved.last_row()) {
    is_tied_to(longer, saved, sent)
  }

  if saved.extended(sent) returns _ and sent.find(saved.last_row()) is some(at) {
    prove every row in sent[..at + 1] { saved.rows.has(row) }
    prove every row in sent[at + 1..] { not saved.rows.has(row) }
  }
}
