// Writes the replies that have several lines or numbers.
import ./geometry { Point }
import ./measure { Measure }
import ./scan { Encounter }
import ./state { Well }
import ./stretch { Stretch }
import ./uncertainty { Radius }
import ./units { Depth }
import ./verdict { Criteria, Finding, Standing }

pub fn listing(wells: [(Text, Well)]) -> Text {
  var reply = "OK {wells.size}\n"
  for (handle, well) in wells {
    reply.add("{handle} {well.name} {well.kind.name} {units.format(well.survey.total_depth())}\n")
  }

  reply
}

pub fn path_point(depth: Depth, point: Point, radius: Radius) -> Text {
  numbers: List<Int> = [depth, point.north, point.east, point.down, radius]
  "{numbers.map(units.format).join(" ")}\n"
}

pub fn check_heading(proposal: Well, neighbor_count: Int, measure: Measure) -> Text {
  claim not says_clear(result)

  depth = units.format(proposal.survey.total_depth())
  "CHECKING {proposal.name} depth={depth} neighbors={neighbor_count}{from_field(measure)}\n"
}

pub fn approach(encounter: Encounter, criteria: Criteria) -> Text {
  claim not says_clear(result)

  (keyword, field) = match criteria.measure {
    :clearance => ("APPROACH", "clearance")
    :factor(_) => ("FACTOR", "factor")
  }

  words: List<Text> = [
    encounter.neighbor,
    criteria.standing(:measured(encounter.score)).name,
    "{field}={units.format(encounter.score)}",
    "distance={units.format(encounter.distance)}",
    "depth={units.format(encounter.depth)}",
    "neighbor_depth={units.format(encounter.neighbor_depth)}",
    "reused={encounter.reused.name}",
  ]

  "{keyword} {words.join(" ")}\n"
}

pub fn stretch_lines(neighbor: Str, stretches: [Stretch]) -> Text {
  claim not says_clear(result)

  var reply = ""
  for stretch in stretches {
    (top, bottom) = (units.format(stretch.top), units.format(stretch.bottom))
    reply.add("STRETCH {neighbor} top={top} bottom={bottom} factor={units.format(stretch.score)}\n")
  }

  reply
}

pub fn summary(findings: [Finding], criteria: Criteria) -> Text {
  claim says_clear(result) == (criteria.verdict(findings) is :clear)

  counts = Standing.all.map(standing => {
    "{standing.name}={findings.count(finding => criteria.standing(finding) == standing)}"
  })

  "VERDICT {criteria.verdict(findings).name} {counts.join(" ")}{from_field(criteria.measure)}\n"
}

fn from_field(measure: Measure) -> Text {
  if measure is :factor(from) { " from={units.format(from)}" } else { "" }
}

pub spec fn says_clear(line: [u8]) -> Bool { line.starts_with("VERDICT clear ") }
