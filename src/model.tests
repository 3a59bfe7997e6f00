// Runs generated requests on the real server and on a plain list of wells, and compares the two.
import server/scenarios { kill, power_loss, start, write_bytes }
import ./measure { Measure }
import ./main
import ./samples { Leg, Revision, Sketch, convert }
import ./state { Kind }
import ./survey { Row, Survey }
import ./units

with scenarios

fn send(request: Str) -> Text {
  write_bytes("planner", "{request}\n", 10s).bytes().utf8_lossy().trim_end()
}

data ModelWell { handle: Text, name: Text, kind: Kind, sketch: Sketch }

fn numbers_text(numbers: [Int]) -> Text { numbers.map(units.format).join(" ") }

fn rows_text(rows: [Row]) -> Text {
  rows.map(row => "{numbers_text([row.depth, row.inclination, row.azimuth])}\n").join("") + "END"
}

fn upload_text(name: Str, kind: Kind, survey: Survey) -> Text {
  (at, doubt) = (survey.wellhead, survey.uncertainty)
  figures = numbers_text([at.north, at.east, at.down, doubt.at_wellhead, doubt.per_kilometer])
  "{name} {kind.name} {figures}\n{rows_text(survey.rows)}"
}

// Tries every pair of capsules, with no envelopes and nothing reused.
fn plain_clearance(proposal: ModelWell, neighbor: ModelWell) -> Int {
  theirs = convert(neighbor.sketch.survey()).capsules
  var least = Int.max_value()
  for a in convert(proposal.sketch.survey()).capsules {
    for b in theirs { least = min(least, Measure.clearance.between(a, b)) }
  }

  least
}

// Leaves out all of an approach that comes after its clearance.
fn plain_check(wells: [ModelWell], proposal: ModelWell, margin: Int, range: Int) -> List<Text> {
  rooms = wells
    .filter(well => well.kind is :drilled and well.name != proposal.name)
    .map(well => (plain_clearance(proposal, well), well.name))
    .sorted()
  depth = units.format(proposal.sketch.survey().total_depth())
  var lines: List<Text> = ["CHECKING {proposal.name} depth={depth} neighbors={rooms.size}"]
  var conflicts = 0, near = 0
  for (room, name) in rooms {
    if room < margin {
      conflicts += 1
      lines.push("APPROACH {name} conflict clearance={units.format(room)}")
    } else if room < range {
      near += 1
      lines.push("APPROACH {name} near clearance={units.format(room)}")
    }
  }

  verdict = if conflicts > 0 { "conflict" } else { "clear" }
  distant = rooms.size - conflicts - near
  lines + ["VERDICT {verdict} conflict={conflicts} near={near} distant={distant} unchecked=0"]
}

fn expect_check_agrees(wells: [ModelWell], proposal: ModelWell, margin: Int, range: Int) {
  reply = send("CHECK {proposal.handle} {numbers_text([margin, range])}")
  expect reply.lines().map(line => "{line.cut_text(" distance=").0}")
    == plain_check(wells, proposal, margin, range)
}

fn expect_server_agrees(wells: [ModelWell]) {
  listed = wells.map(well => {
    depth = units.format(well.sketch.survey().total_depth())
    "\n{well.handle} {well.name} {well.kind.name} {depth}"
  })

  expect send("LIST") == "OK {wells.size}{listed.join("")}"

  // A range that only just takes in a neighbor is the likeliest to have it wrongly ruled out.
  proposal = wells.first() else return
  for neighbor in wells[1..] {
    range = max(plain_clearance(proposal, neighbor) + 1, 0)
    expect_check_agrees(wells, proposal, range / 2, range)
  }
}

// There are few names, so that one often passes to another well, with the old one's work cached.
type Name = a | b | c | d

type Action =
  | add(Name, Kind, Sketch)
  | extend(which: u8, Leg)
  | replace(which: u8, Name, Kind, Revision)
  | remove(which: u8)
  | check(which: u8, margin: u16, beyond: u16)
  | kill
  | power_loss

fn take_action(edit wells: List<ModelWell>, action: Action) {
  match action {
    :add(name, kind, sketch) => {
      reply = send("ADD {upload_text(name.name, kind, sketch.survey())}")
      if wells.any(well => well.name == name.name) {
        expect reply == "ERR name_taken"
      } else {
        handle = reply.strip_prefix("OK ") else panic("the well was refused: {reply}")
        wells.push(ModelWell { handle, name: name.name, kind, sketch })
      }
    }
    :extend(which, leg) => if not wells.is_empty() {
      edit well = wells[which % wells.size]
      if well.sketch.legs.size == 12 { return }  // A sketch can't hold any more.
      longer = well.sketch.revised(:extend(leg))
      more = longer.survey().rows[well.sketch.survey().rows.size..]
      expect send("EXTEND {well.handle}\n{rows_text(more)}") == "OK"
      well.sketch = longer
    }
    :replace(which, name, kind, revision) => if not wells.is_empty() {
      at = which % wells.size
      (handle, sketch) = (wells[at].handle, wells[at].sketch.revised(revision))
      reply = send("REPLACE {handle} {upload_text(name.name, kind, sketch.survey())}")
      if wells.any(well => well.name == name.name and well.handle != handle) {
        expect reply == "ERR name_taken"
      } else {
        expect reply == "OK"
        wells[at] = ModelWell { handle, name: name.name, kind, sketch }
      }
    }
    :remove(which) => if not wells.is_empty() {
      expect send("REMOVE {wells.remove(which % wells.size).handle}") == "OK"
    }
    :check(which, margin, beyond) => if not wells.is_empty() {
      expect_check_agrees(wells, wells[which % wells.size], margin, Int(margin) + beyond)
    }
    :kill | :power_loss => {
      if action is :kill { kill() } else { power_loss() }
      scenarios.close("planner")
      start([])
    }
  }
}

type Actions = List<Action> where it.size <= 12

test "the server agrees with a plain list of wells" (first: [Sketch; 3], actions: Actions) {
  scenarios.run(main.main, settings: ["--listen", "127.0.0.1:8090"], () => {
    var wells = List<ModelWell>()
    for i, sketch in first { take_action(edit wells, :add(Name.all[i], :drilled, sketch)) }
    for action in actions {
      take_action(edit wells, action)
      expect_server_agrees(wells)
    }
  })
}
