// Surveys for the tests of several modules.
import ./conversion { Conversion }
import ./survey { Row, Survey, Wellhead }
import ./uncertainty { Uncertainty }
import ./units { Azimuth, degree, meter }
import ./well_path { WellPath }

pub fn convert(survey: Survey) -> WellPath { Conversion(Frozen.of(survey)).path.value }

// Takes meters and degrees.
pub fn survey_at(
  north: Int,
  east: Int,
  rows: [(Int, Int, Int)],
  uncertainty: Uncertainty = exact,
) -> Survey {
  Survey(
    Wellhead { north: north * meter, east: east * meter, down: 0 },
    uncertainty,
    rows.map(row => Row {
      depth: row.0 * meter,
      inclination: row.1 * degree,
      azimuth: row.2 * degree,
    }),
  ) catch _ {
    panic("a sample is flawed")
  }
}

pub const exact = Uncertainty { at_wellhead: 0, per_kilometer: 0 }

// A sketch is a survey that a test can generate. They're short and start close together, so that
// they tangle, and so that trying every pair of capsules is quick.
pub type Slot = Int where -9 <= it <= 9
pub type Tenths = Int where 0 <= it <= 400
pub type Degrees = Int where 0 <= it <= 180
pub data Leg { decimeters: Tenths, inclination: Degrees, azimuth: Azimuth }

pub data Sketch { north: Slot, east: Slot, radius: u8, growth: u16, legs: List<Leg> }
  where legs.size <= 12

pub fn Sketch.survey(self) -> Survey {
  wellhead = Wellhead { north: @north * meter, east: @east * meter, down: 0 }
  uncertainty = Uncertainty { at_wellhead: @radius, per_kilometer: @growth }
  var result = Survey(wellhead, uncertainty, [
    Row { depth: 60 * meter, inclination: 0, azimuth: 0 },
  ]) catch _ {
    panic("a vertical well is sound")
  }

  for leg in @legs {
    depth = result.total_depth() + leg.decimeters * 100 + 1
    row = Row { depth, inclination: leg.inclination * degree, azimuth: leg.azimuth }

    // The server refuses a leg that reverses, so it's left out.
    result = Survey(wellhead, uncertainty, result.rows + [row]) catch flaw {
      if flaw is :reversal(_) { continue }
      panic("a sketch is flawed")
    }
  }

  result
}

// The ways in which a new survey can differ from the last.
pub type Revision = extend(Leg) | shorten | correct(index: u8, leg: Leg) | move(Slot) | doubt(u16)

pub fn Sketch.revised(self, revision: Revision) -> Sketch {
  match revision {
    :extend(leg) => Sketch { ..self, legs: @legs.first_items(11) + [leg] }
    :shorten => Sketch { ..self, legs: @legs[..@legs.size / 2] }
    :correct(index, leg) => {
      var legs = copy @legs
      if not legs.is_empty() { legs[index % legs.size] = leg }
      Sketch { ..self, legs }
    }
    :move(north) => Sketch { ..self, north }
    :doubt(growth) => Sketch { ..self, growth }
  }
}
