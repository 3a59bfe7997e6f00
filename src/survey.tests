import codec
import ./samples

// Two rows that are level, and two in one upright plane, with exactly this angle between them.
fn level_turn(from: Azimuth, turn: Int) -> List<Row> {
  [
    Row { depth: 0, inclination: 90 * degree, azimuth: from },
    Row { depth: 1000, inclination: 90 * degree, azimuth: (from + turn) % (360 * degree) },
  ]
}

fn upright_turn(from: Inclination, azimuth: Azimuth, turn: Int) -> List<Row> {
  lower_azimuth = if turn > from { (azimuth + 180 * degree) % (360 * degree) } else { azimuth }
  [
    Row { depth: 0, inclination: from, azimuth },
    Row { depth: 1000, inclination: (from - turn).abs(), azimuth: lower_azimuth },
  ]
}

test "a turn is refused just if it's over 179 degrees, whichever way the well points" (
  inclination: Inclination,
  azimuth: Azimuth,
) {
  wellhead = Wellhead { north: 0, east: 0, down: 0 }
  for turn in [0, 178_999, 179_000, 179_001, 180_000] {
    for rows in [level_turn(azimuth, turn), upright_turn(inclination, azimuth, turn)] {
      if turn > 179_000 {
        expect Survey(wellhead, samples.exact, rows) fails :reversal(2)
      } else {
        expect Survey(wellhead, samples.exact, rows).rows == rows
      }
    }
  }
}

// README.md's rules for the depths in an EXTEND, applied a row at a time.
fn plain_extension(saved: [Row], sent: [Row]) -> List<Row> {
  var rows = copy saved
  for i, row in sent {
    if i > 0 and row.depth <= sent[i - 1].depth { fail Flaw.depth_order(i + 1) }
    if saved.has(row) { continue }
    if row.depth <= saved[saved.size - 1].depth { fail Flaw.depth_order(i + 1) }
    rows.push(row)
  }

  rows
}

test "every short extension agrees with a plain one" {
  saved = samples.survey_at(0, 0, [(1, 0, 0), (3, 0, 0), (4, 0, 0)])
  choices = List.filled_by(14, i => Row { depth: i / 2 * 1000, inclination: 0, azimuth: i % 2 })
  for size in 0..=4 {
    for number in 0..choices.size.pow(size) {
      sent = List.filled_by(size, i => choices[number / choices.size.pow(i) % choices.size])
      expected = plain_extension(saved.rows, sent) catch expected_flaw {
        expect saved.extended(sent) fails Flaw(flaw) and flaw == expected_flaw
        continue
      }

      expect saved.extended(sent).rows == expected
    }
  }
}

test "a survey has the same bytes as in the first release" {
  survey = Survey(
    Wellhead { north: 1, east: -2, down: 3 },
    Uncertainty { at_wellhead: 300, per_kilometer: 2000 },
    [Row { depth: 1, inclination: 2, azimuth: 3 }, Row { depth: 4, inclination: 5, azimuth: 6 }],
  )
  saved = bytes.encode(survey)
  expect codec.hex(saved)
    == "8315072c30af9983eb496f72ac84012103820b0608d7192c0119d007a20379569f6040c8020103050406"
  expect bytes.try_decode<Survey>(saved) == survey
}
