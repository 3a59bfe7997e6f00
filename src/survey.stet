// A survey: where a well starts, and its direction at each measured depth.
part proofs/survey

import bytes { Bytes }
import vectors { Vec3, vec3 }
import ./uncertainty { Uncertainty }
import ./units { Azimuth, Depth, GridCoordinate, Inclination, degree }

pub const max_rows = 10_000

// No one arc joins two opposite directions, and near them a tiny error swings it far to one side.
const max_turn = 179 * degree

pub data Wellhead { north: GridCoordinate, east: GridCoordinate, down: GridCoordinate }
pub data Row { depth: Depth, inclination: Inclination, azimuth: Azimuth }

pub type Survey {
  pub readonly wellhead: Wellhead,
  pub readonly uncertainty: Uncertainty,
  pub readonly rows: List<Row>,
}
  // Every survey's depths strictly increase, and it goes below its wellhead.
  claim every i in 1..@rows.size { @rows[i - 1].depth < @rows[i].depth }
  claim 0 < @rows.size <= max_rows and @rows[@rows.size - 1].depth > 0

data SavedSurvey { wellhead: Wellhead, uncertainty: Uncertainty, rows: List<Row> }

pub SavedSurvey is Bytes

// A list doubles as it's read, so the rows are trimmed. Otherwise a survey could take twice as much
// memory after a restart as it did when it was accepted.
pub Survey is StandIn {
  fn stand_in(self) -> SavedSurvey {
    SavedSurvey { wellhead: @wellhead, uncertainty: @uncertainty, rows: @rows }
  }

  // Unlike `Survey.new`, it doesn't look for a reversal. The type's claims don't need that, the
  // rows passed it before they were saved, and it would take trigonometry on every row at startup.
  fn from_stand_in(take saved: SavedSurvey) -> Survey? {
    var rows = take saved.rows
    check_depths(rows) catch _ { return none }
    rows.shrink_to_fit()
    Survey { wellhead: saved.wellhead, uncertainty: saved.uncertainty, rows }
  }
}

pub proof fn survey_reads_back(survey: Survey) {
  claim Survey.from_stand_in(survey.stand_in()) == survey
}

// Rows are numbered from 1.
pub type Flaw = depth_order(row: Int) | reversal(row: Int) | no_depth | too_many_rows

pub fn Survey.new(wellhead: Wellhead, uncertainty: Uncertainty, rows: [Row]) -> Survey fails Flaw {
  claim if succeeds {
    result.rows == rows and result.wellhead == wellhead and result.uncertainty == uncertainty
  }

  // Depths that don't increase are refused with the first offending row, and no others are.
  claim every i in 1..rows.size {
    if is_first_out_of_order(rows, i) { fails :depth_order(row) and row == i + 1 }
  }

  claim if fails :depth_order(row) { is_first_out_of_order(rows, row - 1) }

  // A sound survey is never refused.
  spec is_in_order = every i in 1..rows.size { rows[i - 1].depth < rows[i].depth }
  spec has_depth = 0 < rows.size <= max_rows and rows[rows.size - 1].depth > 0

  claim if is_in_order and has_depth and find_reversal(rows) is none { succeeds }

  check_depths(rows)
  if find_reversal(rows) is some(i) { fail Flaw.reversal(i + 1) }
  Survey { wellhead, uncertainty, rows }
}

inline fn check_depths(rows: [Row]) fails Flaw {
  for i in 1..rows.size {
    if rows[i].depth <= rows[i - 1].depth { fail Flaw.depth_order(i + 1) }
  }

  if rows.size > max_rows { fail Flaw.too_many_rows }
  if rows.is_empty() or rows[rows.size - 1].depth == 0 { fail Flaw.no_depth }
}

// Passes over the rows that this survey already has, and adds the rest. A flaw's row is counted
// among those that were sent.
pub fn Survey.extended(self, sent: [Row]) -> Survey fails Flaw {
  claim if succeeds {
    result.rows == @rows + sent.filter(row => not @rows.has(row))
      and result.wellhead == @wellhead
      and result.uncertainty == @uncertainty
  }

  // No saved row is changed or removed, and none that was sent is lost.
  claim if succeeds {
    result.continues(self) and every row in sent { result.rows.has(row) }
  }

  // Misplaced rows are refused with the first of them, and no others are.
  claim every i in 0..sent.size {
    if @is_first_misplaced(sent, i) { fails :depth_order(row) and row == i + 1 }
  }

  claim if fails :depth_order(row) { @is_first_misplaced(sent, row - 1) }

  // A repeated row counts once toward the limit.
  claim if fails :too_many_rows {
    @rows.size + sent.count(row => not @rows.has(row)) > max_rows
  }

  // Repeats can't pad a request, so one that was cut short as it was read is never accepted.
  claim if succeeds { depths_increase(sent) and sent.size <= max_rows }

  repeated = @count_repeated(sent)
  if repeated == sent.size { return self }
  proof rest_is_new(self, sent, repeated)
  proof same_row_offends(self, sent, repeated)

  // A saved row among the rest was sent out of order, so it's refused like any other.
  Survey(@wellhead, @uncertainty, @rows + sent[repeated..]) catch flaw {
    left_out = @rows.size - repeated
    match flaw {
      :depth_order(row) => fail Flaw.depth_order(row - left_out)
      :reversal(row) => fail Flaw.reversal(row - left_out)
      :no_depth | :too_many_rows => fail flaw
    }
  }
}

// How many rows at the start of `sent` are this survey's own, in its order.
fn Survey.count_repeated(self, sent: [Row]) -> Size {
  claim result <= sent.size and result <= @rows.size
  claim is_longest_repeat(@rows, sent, result)

  var count = 0
  for row in @rows {
    if sent.get(count) == row { count += 1 }
  }

  count
}

// A well ends up the same whether its new rows come alone, with a tie-in, or with all the others.
pub proof fn repeats_make_no_difference(
  survey: Survey,
  repeats: [Row],
  deeper: [Row],
  sent: [Row],
) {
  require sent == repeats + deeper
  require depths_increase(repeats), every row in repeats { survey.rows.has(row) }
  require every row in deeper { not survey.rows.has(row) }

  claim if survey.extended(deeper) returns alone {
    survey.extended(sent) returns together and together == alone
  }

  claim if survey.extended(deeper) fails { survey.extended(sent) fails }
}

// An extension that was accepted is accepted again, and changes nothing, even after later ones.
pub proof fn resending_changes_nothing(survey: Survey, sent: [Row], later: Survey) {
  claim if survey.extended(sent) returns longer and later.continues(longer) {
    later.extended(sent) returns again and again == later
  }
}

// Whether this is `upper`, with none or more rows added.
pub fn Survey.continues(self, upper: Survey) -> Bool {
  @wellhead == upper.wellhead
    and @uncertainty == upper.uncertainty
    and @rows.first_items(upper.rows.size) == upper.rows
}

pub fn Survey.last_row(self) -> Row { @rows[@rows.size - 1] }
pub fn Survey.total_depth(self) -> Depth { @last_row().depth }

spec fn is_first_out_of_order(rows: [Row], at: Int) -> Bool {
  1 <= at < rows.size
    and rows[at].depth <= rows[at - 1].depth
    and every i in 1..at { rows[i - 1].depth < rows[i].depth }
}

spec fn depths_increase(rows: [Row]) -> Bool {
  every i in 1..rows.size { rows[i - 1].depth < rows[i].depth }
}

// Each row that's sent has to be deeper than the one before it, and a new one has to be deeper than
// the survey's end.
spec fn Survey.is_misplaced(self, sent: [Row], at: Int) -> Bool {
  (1 <= at < sent.size and sent[at].depth <= sent[at - 1].depth)
    or (0 <= at < sent.size and not @rows.has(sent[at]) and sent[at].depth <= @total_depth())
}

spec fn Survey.is_first_misplaced(self, sent: [Row], at: Int) -> Bool {
  @is_misplaced(sent, at) and every i in 0..at { not @is_misplaced(sent, i) }
}

fn find_reversal(rows: [Row]) -> Size? {
  limit = radians(max_turn) + 1e-12  // so that rounding can't push a turn of just that much over
  for i, row in rows {
    if row.depth > 0 and turn_between(row_above(rows, i), row) > limit { return i }
  }

  none
}

// A well leaves its wellhead straight down, unless a row at depth 0 says otherwise.
pub fn row_above(rows: [Row], index: Size) -> Row {
  if index == 0 { Row { depth: 0, inclination: 0, azimuth: 0 } } else { rows[index - 1] }
}

// A unit vector, whose x is north, y is east and z is down.
pub fn Row.direction(self) -> Vec3<F64> {
  inclination = radians(@inclination)
  azimuth = radians(@azimuth)
  vec3(inclination.sin() * azimuth.cos(), inclination.sin() * azimuth.sin(), inclination.cos())
}

// The dogleg, in radians. Unlike the arc cosine of a dot product, this is accurate for small turns.
pub fn turn_between(upper: Row, lower: Row) -> F64 {
  (from, to) = (upper.direction(), lower.direction())
  2.0 * (to - from).length().atan2((to + from).length())
}

fn radians(angle: Int) -> F64 { (F64(angle) / F64(degree)).to_radians() }
