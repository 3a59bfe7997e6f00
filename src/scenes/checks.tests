// CHECK, which goes by clearance.
import server/scenarios { power_loss, start, wait }
import ./client {
  add, add_line_of_wells, check_slowly, extend, race, send, send_rows, with_rows, with_server,
}

with scenarios

test "a check streams the closest approaches, and accounts for every drilled well" {
  with_server(() => {
    _ = add("far drilled 9000 0 0 0 0", "1000 0 0")
    _ = add("beside drilled -30 -40 0 0 0", "1000 0 0")
    crossed = add("crossed drilled 4 1002.62 0 0.5 0", "1000 0 0")
    _ = add("other-plan planned 0 0 0 0 0", "1000 0 0")
    plan = add("plan planned 0 0 0 1 0", "1000 90 90 / 2000 90 90")
    expect send("CHECK {plan} 5 100") == """
      CHECKING plan depth=2000.000 neighbors=3
      APPROACH crossed conflict clearance=2.480 distance=4.000 depth=1366.000 neighbor_depth=636.620 reused=nothing
      APPROACH beside near clearance=48.980 distance=50.000 depth=0.000 neighbor_depth=0.000 reused=nothing
      VERDICT conflict conflict=1 near=1 distant=1 unchecked=0
      """
    expect send("CHECK {plan} 2.48 2.48") == """
      CHECKING plan depth=2000.000 neighbors=3
      VERDICT clear conflict=0 near=0 distant=3 unchecked=0
      """
    expect send("CHECK {plan} 2.481 2.481").contains("VERDICT conflict")
    expect send("CHECK {crossed} 5 5").contains("neighbors=2\nVERDICT clear")
  })
}

test "a check needs a known well, and a range that covers its margin" {
  with_server(() => {
    plan = add("plan planned 0 0 0 0 0", "1000 0 0")
    expect send("CHECK plan 5 9") == "ERR unknown_handle"
    expect send("CHECK {plan} -1 9") == "ERR bad_value field=margin"
    expect send("CHECK {plan} 5 100000.001") == "ERR bad_value field=range"
    expect send("CHECK {plan} 9 5") == "ERR bad_value field=range"
    expect send("CHECK {plan}") == "ERR usage CHECK handle margin range"
  })
}

test "a distant well isn't ruled out if its uncertainty reaches the proposal, even after a restart" {
  with_server(() => {
    plan = add("plan planned 0 0 0 0 0", "1000 0 0")
    old_well = add("old drilled 500 0 0 0 0", "1000 0 0")
    expect send("CHECK {plan} 0 0").contains("VERDICT clear")
    expect send_rows("REPLACE {old_well} old drilled 500 0 0 0 500", "1000 0 0") == "OK"
    reply = send("CHECK {plan} 0 0")
    expect reply.contains("APPROACH old conflict clearance=-0.020")

    power_loss()
    start([])
    expect send("CHECK {plan} 0 0", on: "later") == reply
  })
}

test "a neighbor that drills on toward a clear proposal turns it into a conflict" {
  with_server(() => {
    plan = add("plan planned 0 1000 0 0 0", "1000 0 0")
    rig = add("rig drilled 0 0 0 0 0", "1000 90 90")
    expect send("CHECK {plan} 5 50").contains("VERDICT clear")
    expect extend(rig, "1500 90 90") == "OK"
    expect send("CHECK {plan} 5 50").contains("APPROACH rig conflict clearance=-0.020")
  })
}

test "a well that drills straight on is a conflict once its uncertainty reaches the proposal" {
  with_server(() => {
    plan = add("plan planned 0 100 0 0 0", "2000 0 0")
    rig = add("rig drilled 0 0 0 0 50", "1000 0 0")
    expect send("CHECK {plan} 5 5").contains("VERDICT clear")
    expect extend(rig, "2000 0 0") == "OK"
    expect send("CHECK {plan} 5 5").contains("APPROACH rig conflict clearance=-0.020")
  })
}

// ## Slow readers and races

// A reply is held back while another request waits behind it, unless it's flushed.
test "each line of a check goes out by itself, even with another request behind it" {
  with_server(() => {
    add_line_of_wells(6)
    plan = add("plan planned 0 0 0 0 0", "1 0 0")
    earlier = Net.write.calls.size
    lines = send("CHECK {plan} 5 1000\nLIST").lines()
    writes = Net.write.calls[earlier..].map(call => call.args.bytes.utf8_lossy())
    expect lines[0].starts_with("CHECKING ") and lines[7].starts_with("VERDICT ")
    for line in lines[..7] { expect writes.has("{line}\n") }
  })
}

test "a check that runs out of time says unfinished, unless it has found a conflict" {
  with_server(() => {
    count = 900
    add_line_of_wells(count)
    plan = add("plan planned 0 0 0 0 0", "1 0 0")
    for (margin, verdict, conflicts) in [(5, "unfinished", 0), (10, "conflict", 1)] {
      lines = check_slowly("CHECK {plan} {margin} 1000", () => wait(45s))
      reported = lines.count(line => line.starts_with("APPROACH "))
      expect 0 < reported < count
      expect lines.last()
        == "VERDICT {verdict} conflict={conflicts} near={reported - conflicts} distant=0 unchecked={count - reported}"
    }

    expect send("CHECK {plan} 5 1000")
      .ends_with("VERDICT clear conflict=0 near={count} distant=0 unchecked=0")
  })
}

test "a check that's under way isn't affected by changes to its wells" {
  with_server(() => {
    add_line_of_wells(900)
    last = add("last drilled 950 0 0 0 0", "1 0 0")
    plan = add("plan planned 0 0 0 0 0", "1 0 0")
    request = "CHECK {plan} 5 1000"
    lines = check_slowly(request, () => {
      expect send_rows("REPLACE {last} last drilled 1 0 0 0 0", "1 0 0", on: "rig") == "OK"
      expect send_rows("REPLACE {plan} plan planned 0 1 0 0 0", "2 0 0", on: "rig") == "OK"
      expect send("CHECK {plan} 5 5", on: "rig").contains("APPROACH last conflict")
    })

    expect lines[901].starts_with("APPROACH last near clearance=949.980 ")
    expect lines[902] == "VERDICT clear conflict=0 near=901 distant=0 unchecked=0"
  })
}

test "checks that race with an extension see all of it or none, and later ones see it" {
  with_server(() => {
    plan = add("plan planned 0 100 0 0 0", "100 0 0")
    rig = add("rig drilled 0 0 0 0 0", "100 90 90")
    request = "CHECK {plan} 5 50"
    replies = race([request, with_rows("EXTEND {rig}", "110 90 90 / 150 90 90"), request])
    expect replies[1] == "OK"
    for reply in [replies[0], replies[2]] {
      is_before = reply.contains("clearance=36.318") and reply.contains("VERDICT clear")
      is_after = reply.contains("clearance=-0.020") and reply.contains("VERDICT conflict")
      expect is_before or is_after
    }

    expect send(request).contains("VERDICT conflict")
  })
}
