// Runs generated requests on the real server and on a plain list of wells, and compares the two.
import server/scenarios { kill, power_loss, start }
import ./geometry
import ./measure { Measure }
import ./samples { Leg, Revision, Sketch, convert }
import ./scenes/client { send, send_rows, with_server }
import ./state { Kind }
import ./survey { Row, Survey }
import ./units
import ./well_path { Capsule }

with scenarios

data ModelWell { handle: Text, name: Text, kind: Kind, sketch: Sketch }

fn numbers_text(numbers: [Int]) -> Text { numbers.map(units.format).join(" ") }

fn rows_text(rows: [Row]) -> Text {
  rows.map(row => numbers_text([row.depth, row.inclination, row.azimuth])).join(" / ")
}

fn upload(command: Str, name: Str, kind: Kind, survey: Survey) -> Text {
  (at, doubt) = (survey.wellhead, survey.uncertainty)
  figures = numbers_text([at.north, at.east, at.down, doubt.at_wellhead, doubt.per_kilometer])
  send_rows("{command} {name} {kind.name} {figures}", rows_text(survey.rows))
}

// Tries every pair of capsules, with no envelopes and nothing reused.
fn plain_clearance(proposal: ModelWell, neighbor: ModelWell) -> Int {
  theirs = convert(neighbor.sketch.survey()).capsules
  var least = Int.max_value()
  for a in convert(proposal.sketch.survey()).capsules {
    for b in theirs { least = min(least, Measure.clearance.between(a, b)) }
  }

  least
}

// Leaves out all of an approach that comes after its clearance.
fn plain_check(wells: [ModelWell], proposal: ModelWell, margin: Int, range: Int) -> List<Text> {
  clearances = wells
    .filter(well => well.kind is :drilled and well.name != proposal.name)
    .map(well => (plain_clearance(proposal, well), well.name))
    .sorted()
  depth = units.format(proposal.sketch.survey().total_depth())
  var lines: List<Text> = ["CHECKING {proposal.name} depth={depth} neighbors={clearances.size}"]
  var conflicts = 0, near = 0
  for (clearance, name) in clearances {
    if clearance < margin {
      conflicts += 1
      lines.push("APPROACH {name} conflict clearance={units.format(clearance)}")
    } else if clearance < range {
      near += 1
      lines.push("APPROACH {name} near clearance={units.format(clearance)}")
    }
  }

  verdict = if conflicts > 0 { "conflict" } else { "clear" }
  distant = clearances.size - conflicts - near
  lines + ["VERDICT {verdict} conflict={conflicts} near={near} distant={distant} unchecked=0"]
}

fn expect_check_agrees(wells: [ModelWell], proposal: ModelWell, margin: Int, range: Int) {
  reply = send("CHECK {proposal.handle} {numbers_text([margin, range])}")
  expect reply.lines().map(line => "{line.cut_text(" distance=").0}")
    == plain_check(wells, proposal, margin, range)
}

// The factor of two chords, as README.md defines it.
fn plain_factor(a: Capsule, b: Capsule) -> Int {
  max(geometry.distance(a.chord.segment, b.chord.segment) - 20, 0) * 1000
    / max(a.radius + b.radius, 1)
}

data Numbers { limit: Int, watch: Int, from: Int }

// Returns the neighbor's factor and its lines. Those leave out all that comes after the distance.
fn plain_neighbor(proposal: ModelWell, neighbor: ModelWell, numbers: Numbers) -> (Int, List<Text>) {
  theirs = convert(neighbor.sketch.survey()).capsules
  worst_pairs = convert(proposal.sketch.survey()).capsules
    .filter(a => a.chord.bottom > numbers.from)
    .map(a => {
      b = theirs.min_by(other => plain_factor(a, other)) else panic("a path has chords")
      (plain_factor(a, b), a.chord, b.chord)
    })

  (factor, ours, nearest) = worst_pairs.min_by(pair => pair.0) else panic("some chord counts")
  if factor >= numbers.watch { return (factor, []) }

  standing = if factor < numbers.limit { "conflict" } else { "near" }
  distance = units.format(geometry.distance(ours.segment, nearest.segment))
  var lines: List<Text> = [
    "FACTOR {neighbor.name} {standing} factor={units.format(factor)} distance={distance}",
  ]
  for run in worst_pairs.chunks_by(pair => pair.0 < numbers.limit) {
    least = run.map(pair => pair.0).min() else panic("a run has chords")
    if least >= numbers.limit { continue }
    (top, bottom) = (units.format(run[0].1.top), units.format(run[run.size - 1].1.bottom))
    lines.push("STRETCH {neighbor.name} top={top} bottom={bottom} factor={units.format(least)}")
  }

  (factor, lines)
}

fn plain_separation(wells: [ModelWell], proposal: ModelWell, numbers: Numbers) -> List<Text> {
  total_depth = proposal.sketch.survey().total_depth()
  if numbers.from >= total_depth { return ["ERR bad_value field=from"] }

  found = wells
    .filter(well => well.kind is :drilled and well.name != proposal.name)
    .sorted_by(well => well.name[..])
    .map(well => plain_neighbor(proposal, well, numbers))
    .sorted_by(each => each.0)
  conflicts = found.count(each => each.0 < numbers.limit)
  distant = found.count(each => each.0 >= numbers.watch)
  verdict = if conflicts > 0 { "conflict" } else { "clear" }
  counts =
    "conflict={conflicts} near={found.size - conflicts - distant} distant={distant} unchecked=0"
  (depth, from) = (units.format(total_depth), units.format(numbers.from))
  var lines: List<Text> = [
    "CHECKING {proposal.name} depth={depth} neighbors={found.size} from={from}",
  ]
  lines + found.flat_map(each => each.1) + ["VERDICT {verdict} {counts} from={from}"]
}

fn expect_separation_agrees(wells: [ModelWell], proposal: ModelWell, numbers: Numbers) {
  reply = send(
    "SEPARATION {proposal.handle} {numbers_text([numbers.limit, numbers.watch, numbers.from])}"
  )
  expect reply.lines().map(line => if line.starts_with("FACTOR ") {
    "{line.cut_text(" depth=").0}"
  } else {
    "{line}"
  }) == plain_separation(wells, proposal, numbers)
}

fn expect_server_agrees(wells: [ModelWell]) {
  listed = wells.map(well => {
    depth = units.format(well.sketch.survey().total_depth())
    "\n{well.handle} {well.name} {well.kind.name} {depth}"
  })

  expect send("LIST") == "OK {wells.size}{listed.join("")}"

  // A range that only just takes in a neighbor is the likeliest to have it wrongly ruled out.
  proposal = wells.first() else return
  for neighbor in wells[1..] {
    range = max(plain_clearance(proposal, neighbor) + 1, 0)
    expect_check_agrees(wells, proposal, range / 2, range)
  }

  // The same numbers each time, so that it builds on the last answer.
  expect_separation_agrees(wells, proposal, Numbers { limit: 3000, watch: 20_000, from: 7000 })
}

// There are few names, so that one often passes to another well, with the old one's work cached.
type Name = a | b | c | d

type Factor = Int where 1000 <= it <= 20_000

type Action =
  | add(Name, Kind, Sketch)
  | extend(which: u8, Leg, repeats: u16, is_tied: Bool)
  | resend(which: u8, repeats: u16, is_tied: Bool)
  | replace(which: u8, Name, Kind, Revision)
  | remove(which: u8)
  | check(which: u8, margin: u16, beyond: u16)
  | separation(which: u8, Factor, Factor, half_meters: u8)
  | kill
  | power_loss

// Each bit picks one of a sketch's rows.
fn picked_rows(survey: Survey, bits: Int) -> List<Row> {
  var rows = List<Row>()
  for i, row in survey.rows {
    if ((bits >> i) & 1) == 1 { rows.push(row) }
  }

  rows
}

fn extend(well: ModelWell, rows: [Row], is_tied: Bool) -> Text {
  option = if is_tied { " tied" } else { "" }
  client.extend("{well.handle}{option}", rows_text(rows))
}

fn take_action(edit wells: List<ModelWell>, action: Action) {
  match action {
    :add(name, kind, sketch) => {
      reply = upload("ADD", name.name, kind, sketch.survey())
      if wells.any(well => well.name == name.name) {
        expect reply == "ERR name_taken"
      } else {
        handle = reply.strip_prefix("OK ") else panic("the well was refused: {reply}")
        wells.push(ModelWell { handle, name: name.name, kind, sketch })
      }
    }
    :extend(which, leg, repeats, is_tied) => if not wells.is_empty() {
      edit well = wells[which % wells.size]
      if well.sketch.legs.size == 12 { return }  // A sketch can't hold any more.
      longer = well.sketch.revised(:extend(leg))
      saved = well.sketch.survey()
      more = longer.survey().rows[saved.rows.size..]
      repeated = picked_rows(saved, repeats)
      reply = extend(well, repeated + more, is_tied)
      if is_tied and not more.is_empty() and repeated.last() != saved.rows.last() {
        expect reply == "ERR no_tie_in"
      } else {
        expect reply == "OK"
        well.sketch = longer
      }
    }
    :resend(which, repeats, is_tied) => if not wells.is_empty() {
      well = wells[which % wells.size]
      sent = picked_rows(well.sketch.survey(), repeats)
      expect extend(well, sent, is_tied) == "OK"
    }
    :replace(which, name, kind, revision) => if not wells.is_empty() {
      at = which % wells.size
      (handle, sketch) = (wells[at].handle, wells[at].sketch.revised(revision))
      reply = upload("REPLACE {handle}", name.name, kind, sketch.survey())
      if wells.any(well => well.name == name.name and well.handle != handle) {
        expect reply == "ERR name_taken"
      } else {
        expect reply == "OK"
        wells[at] = ModelWell { handle, name: name.name, kind, sketch }
      }
    }
    :remove(which) => if not wells.is_empty() {
      expect send("REMOVE {wells.remove(which % wells.size).handle}") == "OK"
    }
    :check(which, margin, beyond) => if not wells.is_empty() {
      expect_check_agrees(wells, wells[which % wells.size], margin, Int(margin) + beyond)
    }
    :separation(which, one, other, from) => if not wells.is_empty() {
      numbers = Numbers { limit: min(one, other), watch: max(one, other), from: Int(from) * 500 }
      expect_separation_agrees(wells, wells[which % wells.size], numbers)
    }
    :kill | :power_loss => {
      if action is :kill { kill() } else { power_loss() }
      scenarios.close("planner")
      start([])
    }
  }
}

type Actions = List<Action> where it.size <= 12

test "the server agrees with a plain list of wells" (first: [Sketch; 3], actions: Actions) {
  with_server(() => {
    var wells = List<ModelWell>()
    for i, sketch in first { take_action(edit wells, :add(Name.all[i], :drilled, sketch)) }
    for action in actions {
      take_action(edit wells, action)
      expect_server_agrees(wells)
    }
  })
}
