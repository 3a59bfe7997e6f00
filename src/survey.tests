import ./samples

// Two rows that are level, and two in one upright plane, with exactly this angle between them.
fn level_turn(from: Azimuth, turn: Int) -> List<Row> {
  [
    Row { depth: 0, inclination: 90 * degree, azimuth: from },
    Row { depth: 1000, inclination: 90 * degree, azimuth: (from + turn) % (360 * degree) },
  ]
}

fn upright_turn(from: Inclination, azimuth: Azimuth, turn: Int) -> List<Row> {
  lower_azimuth = if turn > from { (azimuth + 180 * degree) % (360 * degree) } else { azimuth }
  [
    Row { depth: 0, inclination: from, azimuth },
    Row { depth: 1000, inclination: (from - turn).abs(), azimuth: lower_azimuth },
  ]
}

test "a turn is refused just if it's over 179 degrees, whichever way the well points" (
  inclination: Inclination,
  azimuth: Azimuth,
) {
  wellhead = Wellhead { north: 0, east: 0, down: 0 }
  for turn in [0, 178_999, 179_000, 179_001, 180_000] {
    for rows in [level_turn(azimuth, turn), upright_turn(inclination, azimuth, turn)] {
      if turn > 179_000 {
        expect Survey(wellhead, samples.exact, rows) fails :reversal(2)
      } else {
        expect Survey(wellhead, samples.exact, rows).rows == rows
      }
    }
  }
}
