// These tests run the real main on a simulated network, disk and clock.
import tasks
import server/scenarios {
  becomes_true, checkpoint, kill, main_host, power_loss, run_command, send_sigterm, set_disk_fault,
  start, wait, write_bytes, write_bytes_until,
}
import ./scenes/client { add, extend, race, send, send_rows, with_rows, with_server }

with scenarios

// ## Uploads

test "a bad survey is refused with the offending row, and the connection carries on" {
  with_server(() => {
    for (rows, reason) in [
      ("0 0 0 / 100 1 0 / 100 2 0", "depth_not_increasing row=3"),
      ("100 0 0 / 99.999 0 0 / 50 0 0", "depth_not_increasing row=2"),
      ("0 0 0 / 0 0 0", "depth_not_increasing row=2"),
      ("100 90 0 / 200 90 180", "direction_reverses row=2"),
      ("100 180 0", "direction_reverses row=1"),
      ("-1 0 0", "bad_row row=1 field=depth"),
      ("1 0 0 / 20000.001 0 0", "bad_row row=2 field=depth"),
      ("1 180.001 0", "bad_row row=1 field=inclination"),
      ("1 0 nan", "bad_row row=1 field=azimuth"),
      ("1 0 0 / 2 0", "bad_row row=2 field=columns"),
      ("0 0 0", "no_depth"),
      ("", "no_depth"),
    ] {
      expect send_rows("ADD a drilled 0 0 0 0 0", rows) == "ERR {reason}"
    }

    _ = add("a drilled 0 0 0 0 0", "100 0 0 / 100.001 0 0")
  })
}

test "a turn of exactly 179 degrees isn't refused" {
  with_server(() => {
    expect send_rows("ADD a drilled 0 0 0 0 0", "0 90 62 / 100 90 241").starts_with("OK ")
  })
}

test "a bad header gets one reply, and its rows aren't taken for commands" {
  with_server(() => {
    for (header, reason) in [
      ("a dry 0 0 0 0 0", "bad_value field=kind"),
      ("å drilled 0 0 0 0 0", "bad_value field=name"),
      ("{"a".repeat(65)} drilled 0 0 0 0 0", "bad_value field=name"),
      ("a drilled -100000001 0 0 0 0", "bad_value field=north"),
      ("a drilled 0 100000001 0 0 0", "bad_value field=east"),
      ("a drilled 0 0 0.0001 0 0", "bad_value field=down"),
      ("a drilled 0 0 0 -1 0", "bad_value field=radius"),
      ("a drilled 0 0 0 0 -0.001", "bad_value field=growth"),
      ("a drilled", "usage ADD name drilled|planned north east down radius growth"),
    ] {
      expect send_rows("ADD {header}", "100 0 0") == "ERR {reason}"
    }
  })
}

test "a survey may have 10,000 rows, and even its last is named if it's out of order" {
  with_server(() => {
    rows = List.filled_by(9999, i => "{i + 1} 0 0").join(" / ")
    expect send_rows("ADD a drilled 0 0 0 0 0", "{rows} / 9999 0 0")
      == "ERR depth_not_increasing row=10000"
    expect send_rows("ADD a drilled 0 0 0 0 0", "{rows} / 10000 0 0 / 10001 0 0")
      == "ERR too_many_rows limit=10000"
    a = add("a drilled 0 0 0 0 0", rows)
    expect extend(a, "10000 0 0 / 10001 0 0") == "ERR too_many_rows limit=10000"
    expect extend(a, "10000 0 0") == "OK"
    expect send("LIST") == "OK 1\n{a} a drilled 10000.000"
  })
}

test "when clients upload the same name at once, only one gets a handle" {
  with_server(() => {
    upload = with_rows("ADD a drilled 0 0 0 0 0", "100 0 0")
    replies = race(List.filled(3, upload))
    expect replies.count(reply => reply.starts_with("OK ")) == 1
    expect replies.count(reply => reply == "ERR name_taken") == 2
  })
}

test "a well survives a power failure" {
  with_server(() => {
    _ = add("a drilled 0 0 0 0 0", "100 0 0")
    power_loss()
    start([])
    expect send_rows("ADD a planned 0 0 0 0 0", "5 0 0", on: "later") == "ERR name_taken"
  })
}

test "whatever fails, a well that got a handle is kept, and one that wasn't saved isn't" {
  with_server(() => {
    reply = simulate(() => send_rows("ADD a drilled 0 0 0 0 0", "100 0 0"))
    listing = send("LIST", on: "later")
    if reply.strip_prefix("OK ") is some(handle) {
      expect listing == "OK 1\n{handle} a drilled 100.000"
    } else if reply == "ERR not_saved" {
      expect listing == "OK 0"
    } else {
      expect listing == "OK 0" or listing.ends_with(" a drilled 100.000")
    }
  })
}

test "wells can be listed, replaced and removed" {
  with_server(() => {
    a = add("a planned 0 0 0 0 0", "100 0 0")
    b = add("b drilled 0 0 0 0 0", "200 0 0")
    expect send("LIST") == "OK 2\n{a} a planned 100.000\n{b} b drilled 200.000"

    expect send_rows("REPLACE {a} b drilled 0 0 0 0 0", "90 0 0") == "ERR name_taken"
    expect send_rows("REPLACE {a} a drilled 0 0 0 0 0", "90 0 0") == "OK"
    expect send_rows("REPLACE {a} a drilled 0 0 0 0 0", "9 0 0 / 8 0 0")
      == "ERR depth_not_increasing row=2"
    expect send("REMOVE {b}") == "OK"
    expect send("REMOVE {b}") == "ERR unknown_handle"
    expect send_rows("REPLACE {b} b drilled 0 0 0 0 0", "90 0 0") == "ERR unknown_handle"
    expect send("LIST") == "OK 1\n{a} a drilled 90.000"
  })
}

test "a path lists its points, with the uncertainty at each" {
  with_server(() => {
    a = add("a planned 100 200 -30 0.5 10", "0 90 90 / 10 90 90")
    expect send("PATH {a}") == """
      OK 3
      0.000 100.000 200.000 -30.000 0.500
      5.000 100.000 205.000 -30.000 0.550
      10.000 100.000 210.000 -30.000 0.600
      """
    expect send("PATH a") == "ERR unknown_handle"
  })
}

// ## Checks

test "a check streams the closest approaches, and accounts for every drilled well" {
  with_server(() => {
    _ = add("far drilled 9000 0 0 0 0", "1000 0 0")
    _ = add("beside drilled -30 -40 0 0 0", "1000 0 0")
    crossed = add("crossed drilled 4 1002.62 0 0.5 0", "1000 0 0")
    _ = add("other-plan planned 0 0 0 0 0", "1000 0 0")
    plan = add("plan planned 0 0 0 1 0", "1000 90 90 / 2000 90 90")
    expect send("CHECK {plan} 5 100") == """
      CHECKING plan depth=2000.000 neighbors=3
      APPROACH crossed conflict clearance=2.480 distance=4.000 depth=1366.000 neighbor_depth=636.620 reused=nothing
      APPROACH beside near clearance=48.980 distance=50.000 depth=0.000 neighbor_depth=0.000 reused=nothing
      VERDICT conflict conflict=1 near=1 distant=1 unchecked=0
      """
    expect send("CHECK {plan} 2.48 2.48") == """
      CHECKING plan depth=2000.000 neighbors=3
      VERDICT clear conflict=0 near=0 distant=3 unchecked=0
      """
    expect send("CHECK {plan} 2.481 2.481").contains("VERDICT conflict")
    expect send("CHECK {crossed} 5 5").contains("neighbors=2\nVERDICT clear")
  })
}

test "a distant well isn't ruled out if its uncertainty reaches the proposal, even after a restart" {
  with_server(() => {
    plan = add("plan planned 0 0 0 0 0", "1000 0 0")
    old_well = add("old drilled 500 0 0 0 0", "1000 0 0")
    expect send("CHECK {plan} 0 0").contains("VERDICT clear")
    expect send_rows("REPLACE {old_well} old drilled 500 0 0 0 500", "1000 0 0") == "OK"
    reply = send("CHECK {plan} 0 0")
    expect reply.contains("APPROACH old conflict clearance=-0.020")

    power_loss()
    start([])
    expect send("CHECK {plan} 0 0", on: "later") == reply
  })
}

// Adds drilled wells in a line, 10 m apart and more. Their approaches take about 170 bytes each.
fn add_line_of_wells(count: Int) {
  uploads =
    List.filled_by(count, i => with_rows("ADD {i.zero_pad(64)} drilled {10 + i} 0 0 0 0", "1 0 0"))
  replies = write_bytes_until(
    "planner",
    "{uploads.join("\n")}\n",
    1m,
    reply => reply.bytes().count(byte => byte == '\n') == count,
  )
  expect replies.bytes().utf8_lossy().count("OK ") == count
}

// A reply is held back while another request waits behind it, unless it's flushed.
test "each line of a check goes out by itself, even with another request behind it" {
  with_server(() => {
    add_line_of_wells(6)
    plan = add("plan planned 0 0 0 0 0", "1 0 0")
    earlier = Net.write.calls.size
    lines = send("CHECK {plan} 5 1000\nLIST").lines()
    writes = Net.write.calls[earlier..].map(call => call.args.bytes.utf8_lossy())
    expect lines[0].starts_with("CHECKING ") and lines[7].starts_with("VERDICT ")
    for line in lines[..7] { expect writes.has("{line}\n") }
  })
}

// Doesn't read a check's reply until `meanwhile` is done, so a long one holds the server up.
fn check_slowly(request: Str, meanwhile: fn()) -> List<Text> {
  main_host().pause(1s)  // so that the client has stopped listening when the reply begins
  expect write_bytes("planner", "{request}\n", 1ms).bytes().is_empty()
  wait(2s)
  meanwhile()
  write_bytes("planner", "", 10s).bytes().utf8_lossy().lines().map(line => "{line}")
}

test "a check that runs out of time says unfinished, unless it has found a conflict" {
  with_server(() => {
    count = 900
    add_line_of_wells(count)
    plan = add("plan planned 0 0 0 0 0", "1 0 0")
    for (margin, verdict, conflicts) in [(5, "unfinished", 0), (10, "conflict", 1)] {
      lines = check_slowly("CHECK {plan} {margin} 1000", () => wait(45s))
      reported = lines.count(line => line.starts_with("APPROACH "))
      expect 0 < reported < count
      expect lines.last()
        == "VERDICT {verdict} conflict={conflicts} near={reported - conflicts} distant=0 unchecked={count - reported}"
    }

    expect send("CHECK {plan} 5 1000")
      .ends_with("VERDICT clear conflict=0 near={count} distant=0 unchecked=0")
  })
}

test "a check that's under way isn't affected by changes to its wells" {
  with_server(() => {
    add_line_of_wells(900)
    last = add("last drilled 950 0 0 0 0", "1 0 0")
    plan = add("plan planned 0 0 0 0 0", "1 0 0")
    request = "CHECK {plan} 5 1000"
    lines = check_slowly(request, () => {
      expect send_rows("REPLACE {last} last drilled 1 0 0 0 0", "1 0 0", on: "rig") == "OK"
      expect send_rows("REPLACE {plan} plan planned 0 1 0 0 0", "2 0 0", on: "rig") == "OK"
      expect send("CHECK {plan} 5 5", on: "rig").contains("APPROACH last conflict")
    })

    expect lines[901].starts_with("APPROACH last near clearance=949.980 ")
    expect lines[902] == "VERDICT clear conflict=0 near=901 distant=0 unchecked=0"
  })
}

test "a check needs a known well, and a range that covers its margin" {
  with_server(() => {
    plan = add("plan planned 0 0 0 0 0", "1000 0 0")
    expect send("CHECK plan 5 9") == "ERR unknown_handle"
    expect send("CHECK {plan} -1 9") == "ERR bad_value field=margin"
    expect send("CHECK {plan} 5 100000.001") == "ERR bad_value field=range"
    expect send("CHECK {plan} 9 5") == "ERR bad_value field=range"
    expect send("CHECK {plan}") == "ERR usage CHECK handle margin range"
  })
}

// ## Extensions

test "an extension's new rows have to go deeper, and sending one twice does no harm" {
  with_server(() => {
    a = add("a drilled 0 0 0 0 0", "50 0 0 / 100 0 0")
    expect extend(a, "130 1 0") == "OK"
    expect extend(a, "130 1 0") == "OK"
    expect extend(a, "160 1 0 / 150 1 0") == "ERR depth_not_increasing row=2"
    expect extend(a, "160 179 180") == "ERR direction_reverses row=1"
    expect extend("b", "160 1 0") == "ERR unknown_handle"
    expect send("LIST") == "OK 1\n{a} a drilled 130.000"
  })
}

test "a neighbor that drills on toward a clear proposal turns it into a conflict" {
  with_server(() => {
    plan = add("plan planned 0 1000 0 0 0", "1000 0 0")
    rig = add("rig drilled 0 0 0 0 0", "1000 90 90")
    expect send("CHECK {plan} 5 50").contains("VERDICT clear")
    expect extend(rig, "1500 90 90") == "OK"
    expect send("CHECK {plan} 5 50").contains("APPROACH rig conflict clearance=-0.020")
  })
}

test "a well that drills straight on is a conflict once its uncertainty reaches the proposal" {
  with_server(() => {
    plan = add("plan planned 0 100 0 0 0", "2000 0 0")
    rig = add("rig drilled 0 0 0 0 50", "1000 0 0")
    expect send("CHECK {plan} 5 5").contains("VERDICT clear")
    expect extend(rig, "2000 0 0") == "OK"
    expect send("CHECK {plan} 5 5").contains("APPROACH rig conflict clearance=-0.020")
  })
}

test "when clients extend a well at once, no confirmed row is lost" {
  with_server(() => {
    a = add("a drilled 0 0 0 0 0", "1 0 0")
    replies = race([2, 3, 4].map(depth => with_rows("EXTEND {a}", "{depth} 0 0")))
    path = send("PATH {a}")
    expect replies[2] == "OK"
    for i, reply in replies {
      expect reply
        == if path.contains("\n{i + 2}.000 ") { "OK" } else { "ERR depth_not_increasing row=1" }
    }
  })
}

test "an extension doesn't undo a replacement or a removal that it races with" {
  with_server(() => {
    a = add("a planned 0 0 0 0 0", "1 0 0")
    (rival, outcomes) = each(
      // The rows stay the same, so that only the rest of the well shows that it was replaced.
      (
        with_rows("REPLACE {a} b drilled 0 0 0 0 0", "1 0 0"),
        [("OK", "OK 1\n{a} b drilled 1.000"), ("OK", "OK 1\n{a} b drilled 2.000")],
      ),
      ("REMOVE {a}", [("OK", "OK 0"), ("ERR unknown_handle", "OK 0")]),
    )
    replies = race([rival, with_rows("EXTEND {a}", "2 0 0")])
    listing = send("LIST")
    expect replies[0] == "OK"
    expect outcomes.any(outcome => outcome.0 == replies[1] and outcome.1 == listing)
  })
}

// Returns what a check reused for each neighbor.
fn reuse_in(reply: Str) -> List<Text> {
  reply.lines().filter_map(line => {
    ["APPROACH" | "FACTOR", name, _, _, _, _, _, reused] = line.words().list() else return none
    "{name} {reused}"
  })
}

test "a recheck redoes only what a new survey changes" {
  with_server(() => {
    plan = add("plan planned 0 0 0 0 2", "1000 0 0")
    a = add("a drilled 20 0 0 0 2", "500 0 0")
    _ = add("b drilled 40 0 0 0 2", "2000 0 0")
    request = "CHECK {plan} 5 50"
    expect reuse_in(send(request)) == ["a reused=nothing", "b reused=nothing"]
    expect extend(a, "530 0 0", on: "rig") == "OK"
    expect reuse_in(send(request)) == ["a reused=upper", "b reused=all"]
    expect extend(plan, "1030 0 0") == "OK"
    expect reuse_in(send(request)) == ["a reused=upper", "b reused=upper"]

    // Another well that takes over a name doesn't inherit its answers.
    expect send("REMOVE {a}") == "OK"
    _ = add("a drilled 3 0 0 0 2", "500 0 0 / 530 0 0")
    expect send(request).contains("APPROACH a conflict")
  })
}

test "checks that race with an extension see all of it or none, and later ones see it" {
  with_server(() => {
    plan = add("plan planned 0 100 0 0 0", "100 0 0")
    rig = add("rig drilled 0 0 0 0 0", "100 90 90")
    request = "CHECK {plan} 5 50"
    replies = race([request, with_rows("EXTEND {rig}", "110 90 90 / 150 90 90"), request])
    expect replies[1] == "OK"
    for reply in [replies[0], replies[2]] {
      is_before = reply.contains("clearance=36.318") and reply.contains("VERDICT clear")
      is_after = reply.contains("clearance=-0.020") and reply.contains("VERDICT conflict")
      expect is_before or is_after
    }

    expect send(request).contains("VERDICT conflict")
  })
}

// ## Separation factors

// The reply to a SEPARATION, without what it reused.
fn separation(plan: Str, numbers: Str, on: Str = "planner") -> Text {
  send("SEPARATION {plan} {numbers}", on)
    .lines()
    .map(line => line.cut_text(" reused=").0)
    .join("\n")
}

test "the worst factor isn't the least clearance, and `from` skips the hole above it" {
  with_server(() => {
    plan = add("plan planned 0 0 0 0.5 4", "3000 0 0")
    _ = add("slot drilled 2.5 0 0 0.5 4", "50 0 0")
    _ = add("deep drilled 15 -102.5 2502.5 0.5 4", "0 90 90 / 200 90 90")
    far = add("far drilled 500 0 0 0.5 4", "3000 0 0")
    by_clearance = send("CHECK {plan} 2 50").lines()
    expect by_clearance[1].starts_with("APPROACH slot conflict clearance=1.060 ")
    expect by_clearance[2].starts_with("APPROACH deep near clearance=3.540 ")

    whole = """
      CHECKING plan depth=3000.000 neighbors=3 from=0.000
      FACTOR deep conflict factor=1.309 distance=15.000 depth=2502.500 neighbor_depth=102.500
      STRETCH deep top=2490.000 bottom=2515.000 factor=1.309
      FACTOR slot near factor=1.746 distance=2.500 depth=50.000 neighbor_depth=50.000
      VERDICT conflict conflict=1 near=1 distant=1 unchecked=0 from=0.000
      """
    expect separation(plan, "1.5 5") == whole
    expect separation(plan, "1.5 5 2514.999") == """
      CHECKING plan depth=3000.000 neighbors=3 from=2514.999
      FACTOR deep conflict factor=1.459 distance=16.770 depth=2510.000 neighbor_depth=102.500
      STRETCH deep top=2510.000 bottom=2515.000 factor=1.459
      VERDICT conflict conflict=1 near=0 distant=2 unchecked=0 from=2514.999
      """
    expect separation(plan, "1.5 5 2515") == """
      CHECKING plan depth=3000.000 neighbors=3 from=2515.000
      FACTOR deep near factor=1.696 distance=19.525 depth=2515.000 neighbor_depth=102.500
      VERDICT clear conflict=0 near=1 distant=2 unchecked=0 from=2515.000
      """
    expect separation(plan, "1.5 5") == whole

    // A far well that's poorly surveyed is a conflict too. Its last few chords tie, once rounded.
    expect send_rows("REPLACE {far} far drilled 500 0 0 0.5 120", "3000 0 0") == "OK"
    expect separation(plan, "1.5 5") == """
      CHECKING plan depth=3000.000 neighbors=3 from=0.000
      FACTOR deep conflict factor=1.309 distance=15.000 depth=2502.500 neighbor_depth=102.500
      STRETCH deep top=2490.000 bottom=2515.000 factor=1.309
      FACTOR far conflict factor=1.340 distance=500.099 depth=2985.000 neighbor_depth=2995.000
      STRETCH far top=2630.000 bottom=3000.000 factor=1.340
      FACTOR slot near factor=1.746 distance=2.500 depth=50.000 neighbor_depth=50.000
      VERDICT conflict conflict=2 near=1 distant=0 unchecked=0 from=0.000
      """
  })
}

test "a neighbor that's met twice has two stretches, whether or not the first is reused" {
  with_server(() => {
    plan = add("plan planned 0 0 0 0.5 4", "1000 0 0")
    _ = add(
      "twice drilled 4 -102.5 502.5 0.5 0",
      "0 90 90 / 200 90 90 / 300 0 0 / 1300 0 0 / 1400 90 270 / 1700 90 270",
    )
    request = "SEPARATION {plan} 1.5 5"
    for reused in ["nothing", "all"] {
      expect send(request) == """
        CHECKING plan depth=1000.000 neighbors=1 from=0.000
        FACTOR twice conflict factor=1.317 distance=4.000 depth=502.500 neighbor_depth=102.500 reused={reused}
        STRETCH twice top=500.000 bottom=505.000 factor=1.317
        VERDICT conflict conflict=1 near=0 distant=0 unchecked=0 from=0.000
        """
    }

    expect extend(plan, "2000 0 0") == "OK"
    for (reused, on) in [("upper", "planner"), ("nothing", "later")] {
      expect send(request, on) == """
        CHECKING plan depth=2000.000 neighbors=1 from=0.000
        FACTOR twice conflict factor=0.528 distance=4.003 depth=1630.000 neighbor_depth=1497.500 reused={reused}
        STRETCH twice top=500.000 bottom=505.000 factor=1.317
        STRETCH twice top=1615.000 bottom=1645.000 factor=0.528
        VERDICT conflict conflict=1 near=0 distant=0 unchecked=0 from=0.000
        """
      power_loss()
      start([])
    }
  })
}

test "a sidetrack is clear from where it has left its parent" {
  with_server(() => {
    _ = add("parent drilled 0 0 0 0.5 4", "3000 0 0")
    side = add("side planned 0 0 0 0.5 4", "1800 0 0 / 2100 30 90 / 2600 30 90")
    for (numbers, top) in [("1.5 5 1800", 1800), ("1.5 5", 0)] {
      reply = separation(side, numbers)
      lines = reply.lines()
      expect lines[1].starts_with("FACTOR parent conflict factor=0.000 ")
      expect lines[2] == "STRETCH parent top={top}.000 bottom=1975.000 factor=0.000"
      expect lines[3].starts_with("VERDICT conflict ")
    }

    below = separation(side, "1.5 5 1975")
    expect below.contains("\nFACTOR parent near factor=1.575 ")
    expect below.ends_with("\nVERDICT clear conflict=0 near=1 distant=0 unchecked=0 from=1975.000")
  })
}

test "a factor right on the limit is near, and one right on the watch is distant" {
  with_server(() => {
    plan = add("plan planned 0 0 0 1 0", "100 0 0")
    _ = add("b drilled 3.02 0 0 1 0", "100 0 0")
    _ = add("a drilled 0 3.02 0 1 0", "100 0 0")
    _ = add("c drilled -10.02 0 0 1 0", "100 0 0")
    expect separation(plan, "1.5 5") == """
      CHECKING plan depth=100.000 neighbors=3 from=0.000
      FACTOR a near factor=1.500 distance=3.020 depth=5.000 neighbor_depth=5.000
      FACTOR b near factor=1.500 distance=3.020 depth=5.000 neighbor_depth=5.000
      VERDICT clear conflict=0 near=2 distant=1 unchecked=0 from=0.000
      """
    expect separation(plan, "1.501 5") == """
      CHECKING plan depth=100.000 neighbors=3 from=0.000
      FACTOR a conflict factor=1.500 distance=3.020 depth=5.000 neighbor_depth=5.000
      STRETCH a top=0.000 bottom=100.000 factor=1.500
      FACTOR b conflict factor=1.500 distance=3.020 depth=5.000 neighbor_depth=5.000
      STRETCH b top=0.000 bottom=100.000 factor=1.500
      VERDICT conflict conflict=2 near=0 distant=1 unchecked=0 from=0.000
      """
  })
}

test "wells with no uncertainty conflict only where they touch" {
  with_server(() => {
    plan = add("plan planned 0 0 0 0 0", "100 0 0")
    _ = add("hit drilled 0 0 0 0 0", "100 0 0")
    _ = add("miss drilled 1 0 0 0 0", "100 0 0")
    expect separation(plan, "1 20") == """
      CHECKING plan depth=100.000 neighbors=2 from=0.000
      FACTOR hit conflict factor=0.000 distance=0.000 depth=5.000 neighbor_depth=5.000
      STRETCH hit top=0.000 bottom=100.000 factor=0.000
      VERDICT conflict conflict=1 near=0 distant=1 unchecked=0 from=0.000
      """
  })
}

test "a SEPARATION is refused for its first wrong number, then its handle, then its depth" {
  with_server(() => {
    plan = add("plan planned 0 0 0 0 0", "100 0 0")
    usage = "usage SEPARATION handle limit watch [from]"
    for (handle, numbers, reason) in [
      (plan[..], "0.999 21", "bad_value field=limit"),
      (plan[..], "20.001 21", "bad_value field=limit"),
      (plan[..], "1.5001 5", "bad_value field=limit"),
      (plan[..], "1.5 1.499", "bad_value field=watch"),
      (plan[..], "1.5 20.001 -1", "bad_value field=watch"),
      (plan[..], "1.5 20.001", "bad_value field=watch"),
      ("nosuch", "1.5 5 -1", "bad_value field=from"),
      ("nosuch", "1.5 5 20000.001", "bad_value field=from"),
      ("nosuch", "1.5 5 100", "unknown_handle"),
      ("nosuch", "1.5 5 20000", "unknown_handle"),
      (plan[..], "1.5 5 100", "bad_value field=from"),
      (plan[..], "1.5", usage),
      (plan[..], "1.5 5 0 0", usage),
    ] {
      expect separation(handle, numbers) == "ERR {reason}"
    }

    expect separation(plan, "20 20 99.999") == """
      CHECKING plan depth=100.000 neighbors=0 from=99.999
      VERDICT clear conflict=0 near=0 distant=0 unchecked=0 from=99.999
      """
  })
}

test "a SEPARATION builds on the last with its numbers, whatever was asked in between" {
  with_server(() => {
    plan = add("plan planned 0 0 0 0.5 4", "1000 0 0")
    a = add("a drilled 5 0 0 0.5 4", "500 0 0")
    _ = add("b drilled 30 0 0 0.5 4", "2000 0 0")
    requests: List<Text> = [
      "SEPARATION {plan} 1.5 5",
      "CHECK {plan} 1.5 50",
      "SEPARATION {plan} 2 5",
      "SEPARATION {plan} 1.5 5 333",
    ]
    for (extended, reused) in [
      ("", ["a reused=nothing", "b reused=nothing"]),
      ("", ["a reused=all", "b reused=all"]),
      (a[..], ["a reused=upper", "b reused=all"]),
      (plan[..], ["a reused=upper", "b reused=upper"]),
    ] {
      if not extended.is_empty() { expect extend(extended, "1030 0 0") == "OK" }
      for request in requests {
        expect reuse_in(send(request)).join(", ") == reused.join(", ")
      }
    }
  })
}

test "a SEPARATION that runs out of time has all of a neighbor's lines or none" {
  with_server(() => {
    count = 900
    add_line_of_wells(count)
    plan = add("plan planned -50 0 0 50 0", "1 0 0")
    for (numbers, verdict) in [("1 20", "unfinished"), ("20 20", "conflict")] {
      lines = check_slowly("SEPARATION {plan} {numbers}", () => wait(45s))
      reported = lines.count(line => line.starts_with("FACTOR "))
      conflicts = lines.count(line => line.contains(" conflict factor="))
      expect 0 < reported < count
      expect lines.count(line => line.starts_with("STRETCH ")) == conflicts
      expect lines.last()
        == "VERDICT {verdict} conflict={conflicts} near={reported - conflicts} distant=0 unchecked={count - reported} from=0.000"
    }
  })
}

test "SEPARATIONs with different numbers that race with an extension each see all of it or none" {
  with_server(() => {
    plan = add("plan planned 0 0 0 1 0", "100 0 0")
    rig = add("rig drilled 4 0 0 1 0", "50 0 0")
    numbers: List<Text> = ["2 5", "2 5", "3 5", "2 5 20"]
    requests = numbers.map(some_numbers => "SEPARATION {plan} {some_numbers}")
      + [with_rows("EXTEND {rig}", "60 0 0 / 70 0 0")]
    replies = race(requests)
    expect replies[4] == "OK"
    for i, top in [0, 0, 0, 20] {
      stretches = [55, 75].map(
        bottom => "\nSTRETCH rig top={top}.000 bottom={bottom}.000 factor=1.990\nVERDICT conflict "
      )
      expect stretches.any(stretch => replies[i].contains(stretch))
      expect separation(plan, numbers[i]).contains(stretches[1])
    }
  })
}

// ## Repeated rows

test "a tie-in is passed over, and an extension that's sent twice changes nothing" {
  with_server(() => {
    _ = add("old drilled 4 1000 0 0.3 2", "1000 0 0")
    plan = add("plan planned 0 0 0 0.3 2", "0 0 0 / 1000 90 90")
    request = "CHECK {plan} 5 500"
    expect send(request).contains("VERDICT clear")
    for reused in ["upper", "all"] {
      expect extend(plan, "1e3 90.000 90 / 2000 90 90") == "OK"
      expect send(request) == """
        CHECKING plan depth=2000.000 neighbors=1
        APPROACH old conflict clearance=-0.630 distance=4.000 depth=1363.380 neighbor_depth=636.620 reused={reused}
        VERDICT conflict conflict=1 near=0 distant=0 unchecked=0
        """
    }
  })
}

test "a neighbor's whole survey extends it, and an older one doesn't cut it back" {
  with_server(() => {
    _ = add("old drilled 4 1000 0 0.3 2", "1000 0 0")
    plan = add("plan planned 0 0 0 0.3 2", "0 0 0 / 1000 90 90 / 2000 90 90")
    rig = add("rig drilled -6 1300 0 0.3 2", "200 0 0 / 400 0 0 / 620 0 0")
    request = "SEPARATION {plan} 1.5 5 1500"
    first = send(request)
    expect first.contains("FACTOR rig near factor=3.413 ") and first.contains("VERDICT clear")

    conflict = """
      CHECKING plan depth=2000.000 neighbors=2 from=1500.000
      FACTOR rig conflict factor=1.147 distance=6.000 depth=1663.380 neighbor_depth=636.620 reused=upper
      STRETCH rig top=1655.000 bottom=1670.000 factor=1.147
      VERDICT conflict conflict=1 near=0 distant=1 unchecked=0 from=1500.000
      """
    expect extend(rig, "200 0 0 / 400 0 0 / 620 0 0 / 650 0 0 / 680 0 0") == "OK"
    expect send(request) == conflict

    power_loss()
    scenarios.close("planner")
    start([])
    expect send(request) == conflict.replace("upper", "nothing")

    expect extend(rig, "200 0 0 / 400 0 0") == "OK"
    expect send("LIST").ends_with(" rig drilled 680.000")
    expect send(request) == conflict.replace("upper", "all")
  })
}

test "the saved rows that an extension leaves out stay" {
  with_server(() => {
    // The second well bends, so that its path would show a lost row.
    rows = each(
      "200 0 0 / 400 0 0 / 620 0 0 / 650 0 0 / 680 0 0",
      "200 5 0 / 400 0 0 / 620 5 90 / 650 5 180 / 680 0 0",
    )
    whole = add("whole planned -6 1300 0 0.3 2", "{rows} / 710 0 0")
    rig = add("rig drilled -6 1300 0 0.3 2", rows)
    expect extend(rig, "400 0 0 / 680 0 0 / 710 0 0") == "OK"
    expect send("LIST").ends_with(" rig drilled 710.000")
    expect send("PATH {rig}") == send("PATH {whole}")
  })
}

test "a correction, or a saved row out of order, is refused with its place in the request" {
  with_server(() => {
    rig = add(
      "rig drilled -6 1300 0 0.3 2",
      "200 0 0 / 400 0 0 / 620 0 0 / 650 0 0 / 680 0 0 / 710 0 0",
    )
    path = send("PATH {rig}")
    for (rows, reason) in [
      // The well doesn't have these rows.
      ("710 0.001 0 / 740 0 0", "depth_not_increasing row=1"),
      ("710 0 360 / 740 0 0", "depth_not_increasing row=1"),
      ("700 0 0 / 740 0 0", "depth_not_increasing row=1"),
      ("0 0 0 / 200 0 0", "depth_not_increasing row=1"),
      ("200 0 0 / 400 0 0 / 620 1 0 / 710 0 0 / 740 0 0", "depth_not_increasing row=3"),
      ("200 0 0 / 500 0 0 / 400 0 0", "depth_not_increasing row=2"),

      // It has these, but the request's depths don't strictly increase.
      ("400 0 0 / 200 0 0", "depth_not_increasing row=2"),
      ("400 0 0 / 400 0 0", "depth_not_increasing row=2"),
      ("710 0 0 / 710 0 0 / 740 0 0", "depth_not_increasing row=2"),
      ("740 0 0 / 710 0 0", "depth_not_increasing row=2"),

      // The rows that were passed over are counted.
      ("680 0 0 / 710 0 0 / 740 0 0 / 740 0 0", "depth_not_increasing row=4"),
      ("200 0 0 / 710 0 0 / 740 180 0", "direction_reverses row=3"),
      ("710 0 0 / 740 0", "bad_row row=2 field=columns"),
    ] {
      expect extend(rig, rows) == "ERR {reason}"
      expect send("LIST").ends_with(" rig drilled 710.000")
    }

    expect send("PATH {rig}") == path
  })
}

test "a repeated row counts once toward the limit" {
  with_server(() => {
    rows = List.filled_by(10_001, i => "{i + 1} 0 0")
    long = add("long planned 0 0 0 0 0", rows[..9999].join(" / "))
    too_many = "ERR too_many_rows limit=10000"
    for (first, last, reply, depth) in [
      (1, 10_001, too_many, 9999),
      (1, 10_000, "OK", 10_000),
      (10_000, 10_000, "OK", 10_000),
      (10_000, 10_001, too_many, 10_000),
    ] {
      expect extend(long, rows[first - 1..last].join(" / ")) == reply
      expect send("LIST") == "OK 1\n{long} long planned {depth}.000"
    }
  })
}

// Only a request's first 10,001 rows are read, so an OK here would have lost the last one.
test "repeats can't hide a new row beyond those that are read" {
  with_server(() => {
    a = add("a drilled 0 0 0 0 0", "1 0 0")
    expect extend(a, "{"1 0 0 / ".repeat(10_001)}2 0 0") == "ERR depth_not_increasing row=2"
  })
}

test "when planners send the same file at once, or files that overlap, each gets OK" {
  with_server(() => {
    saved = "200 0 0 / 400 0 0 / 620 0 0 / 650 0 0 / 680 0 0 / 710 0 0"
    rig = add("rig drilled -6 1300 0 0.3 2", saved)
    same: List<Text> = ["710 0 0 / 740 0 0", "710 0 0 / 740 0 0"]
    overlapping: List<Text> = ["710 0 0 / 721 1 0", "200 0 0 / 721 1 0 / 740 0 0", "400 0 0"]
    (files, new_rows) = each((same, "740 0 0"), (overlapping, "721 1 0 / 740 0 0"))
    replies = race(files.map(rows => with_rows("EXTEND {rig}", rows)))
    expect replies.all(reply => reply == "OK")
    expect send("LIST") == "OK 1\n{rig} rig drilled 740.000"
    whole = add("whole planned -6 1300 0 0.3 2", "{saved} / {new_rows}")
    expect send("PATH {rig}") == send("PATH {whole}")
  })
}

test "when planners send files that disagree at once, one is saved and the other refused" {
  with_server(() => {
    rig = add("rig drilled 0 0 0 0 0", "10 0 0")
    replies = race([0, 1].map(i => with_rows("EXTEND {rig}", "10 0 0 / 20 {i} 0")))
    winner = if replies[0] == "OK" { 0 } else { 1 }
    expect replies[winner] == "OK" and replies[1 - winner] == "ERR depth_not_increasing row=2"
    whole = add("whole planned 0 0 0 0 0", "10 0 0 / 20 {winner} 0")
    expect send("PATH {rig}") == send("PATH {whole}")
  })
}

// ## Tied extensions

fn extend_tied(handle: Str, rows: Str, on: Str = "planner") -> Text {
  extend("{handle} tied", rows, on)
}

test "a tied extension is refused until the file before it has been sent" {
  with_server(() => {
    plan = add("plan planned 0 100 0 0.3 2", "3000 0 0")
    rig = add("rig drilled 0 0 0 0.3 2", "1000 0 0")
    expect extend_tied(rig, "1400 0 0 / 1700 0 0") == "ERR no_tie_in"
    expect send("LIST").ends_with(" rig drilled 1000.000")
    expect extend_tied(rig, "1000 0 0 / 1100 20 90 / 1300 20 90 / 1400 0 0") == "OK"
    expect extend_tied(rig, "1400 0 0 / 1700 0 0") == "OK"
    expect send("CHECK {plan} 5 200") == """
      CHECKING plan depth=3000.000 neighbors=1
      APPROACH rig conflict clearance=-6.035 distance=0.000 depth=1342.863 neighbor_depth=1358.819 reused=nothing
      VERDICT conflict conflict=1 near=0 distant=0 unchecked=0
      """
  })
}

test "only new rows need a tie-in, and a plain extension's refusals come first" {
  with_server(() => {
    rig = add("rig drilled 0 0 0 0.3 2", "1000 0 0 / 1100 20 90 / 1300 20 90 / 1400 0 0 / 1700 0 0")
    expect extend_tied(rig, "") == "OK"
    expect extend_tied("nosuch", "1800 0 0") == "ERR unknown_handle"
    for (words, rows, reply, depth) in [
      ("tied", "1300 20 90 / 1400 0 0", "OK", 1700),
      ("tied", "1800 0 0", "ERR no_tie_in", 1700),
      ("tied", "1400 0 0 / 1800 0 0", "ERR no_tie_in", 1700),
      ("tied", "1700 1 0 / 1800 0 0", "ERR depth_not_increasing row=1", 1700),
      ("tied", "1900 0 0 / 1800 0 0", "ERR depth_not_increasing row=2", 1700),
      ("tied", "1800 180 0", "ERR direction_reverses row=1", 1700),
      ("tied", "1800 0", "ERR bad_row row=1 field=columns", 1700),
      ("tie", "1700 0 0 / 1800 0 0", "ERR usage EXTEND handle [tied]", 1700),
      ("tied tied", "1700 0 0 / 1800 0 0", "ERR usage EXTEND handle [tied]", 1700),
      ("tied", "1000 0 0 / 1400 0 0 / 1.7e3 0 0 / 1800 0 0", "OK", 1800),
      ("", "1900 0 0", "OK", 1900),
    ] {
      expect extend("{rig} {words}", rows) == reply
      expect send("LIST").ends_with(" rig drilled {depth}.000")
    }
  })
}

test "when two tied extensions race from the same tie-in, the well gains only one" {
  with_server(() => {
    rig = add("rig drilled 0 0 0 0.3 2", "1900 0 0")
    replies =
      race([1930, 1960].map(depth => with_rows("EXTEND {rig} tied", "1900 0 0 / {depth} 0 0")))
    if replies[0] == "OK" {
      expect replies[1] == "ERR no_tie_in"
      expect send("LIST").ends_with(" rig drilled 1930.000")
    } else {
      expect replies == ["ERR depth_not_increasing row=2", "OK"]
      expect send("LIST").ends_with(" rig drilled 1960.000")
      expect extend(rig, "1930 0 0") == "ERR depth_not_increasing row=1"
    }
  })
}

test "a tied extension adds nothing to a well that a racing replacement has cut back" {
  with_server(() => {
    rig = add("rig drilled 0 0 0 0 0", "10 0 0 / 20 0 0")
    replies = race([
      with_rows("REPLACE {rig} rig drilled 0 0 0 0 0", "10 0 0"),
      with_rows("EXTEND {rig} tied", "20 0 0 / 30 0 0"),
    ])
    expect replies[0] == "OK" and replies[1] is "OK" | "ERR no_tie_in"
    expect send("LIST").ends_with(" rig drilled 10.000")
  })
}

// File i has rows i and i + 1 of a survey, so it begins with its tie-in.
type FileNumber = Int where 0 <= it < 4

test "however a rig's tied files are missed, repeated or raced, its well has no gap" (
  rounds: [[FileNumber; 2]; 4],
) {
  with_server(() => {
    rows = ["10 0 0", "20 9 90", "30 0 0", "40 9 180", "50 0 0"]
    rig = add("rig drilled 0 0 0 0 0", rows[0])
    var last_row = 0
    for files in rounds {
      replies = tasks.map_index(2, i => {
        extend_tied(rig, "{rows[files[i]]} / {rows[files[i] + 1]}", on: "client-{i}")
      })

      for i, file in files {
        expect replies[i] == "OK" or (replies[i] == "ERR no_tie_in" and file > last_row)
      }

      for i, file in files {
        if replies[i] == "OK" { last_row = max(last_row, file + 1) }
      }
    }

    whole = add("whole planned 0 0 0 0 0", rows[..last_row + 1].join(" / "))
    expect send("PATH {rig}") == send("PATH {whole}")
  })
}

// ## Failures

type Change = add | extend | replace | remove

// What a client can see of the wells, without their handles. The check has no range, so it shows
// whether a well is ruled out by the envelope of an earlier survey.
fn view(plan: Str, on: Str) -> Text {
  wells = send("LIST", on).lines().filter_map(line => {
    [_, name, kind, depth] = line.words().list() else return none
    "{name} {kind} {depth}"
  })

  verdict = send("CHECK {plan} 0 0", on).lines().last() else ""
  "{wells.join(", ")}: {verdict}"
}

test "whatever fails, a change is kept if it was confirmed, and is never half made" {
  with_server(() => {
    plan = add("plan planned 0 20 0 0 0", "10 0 0")
    rig = add("rig drilled 0 0 5 0 0", "0 90 90 / 10 90 90")
    clear = "VERDICT clear conflict=0 near=0 distant=1 unchecked=0"
    conflict = "VERDICT conflict conflict=1 near=0 distant=0 unchecked=0"
    before = "plan planned 10.000, rig drilled 10.000: {clear}"
    (request, after) = match each(Change.all) {
      :add => (
        with_rows("ADD new drilled 0 20 0 0 0", "7 0 0"),
        "plan planned 10.000, rig drilled 10.000, new drilled 7.000: {conflict.replace("distant=0", "distant=1")}",
      )
      :extend => (
        with_rows("EXTEND {rig}", "15 90 90 / 25 90 90"),
        "plan planned 10.000, rig drilled 25.000: {conflict}",
      )
      :replace => (
        with_rows("REPLACE {rig} moved drilled 0 20 0 0 0", "8 0 0"),
        "plan planned 10.000, moved drilled 8.000: {conflict}",
      )
      :remove => ("REMOVE {rig}", "plan planned 10.000: {clear.replace("distant=1", "distant=0")}")
    }

    reply = simulate(() => send(request))
    seen = view(plan, on: "later")
    if reply.starts_with("OK") {
      expect seen == after
    } else if reply == "ERR not_saved" {
      expect seen == before
    } else {
      expect reply is "" | "ERR maybe_saved" and (seen == before or seen == after)
    }

    // What a client has seen stays true, even if a failed sync left bytes that weren't on the disk.
    expect extend(plan, "11 0 0", on: "later") == "OK"
    power_loss()
    start([])
    expect view(plan, on: "last") == seen.replace("plan planned 10.000", "plan planned 11.000")
  })
}

test "a full disk refuses every change, and checks go on" {
  with_server(() => {
    plan = add("plan planned 0 20 0 0 0", "10 0 0")
    rig = add("rig drilled 0 0 0 0 0", "10 0 0")
    before = view(plan, on: "planner")
    set_disk_fault(:full)
    for request in [
      with_rows("ADD new drilled 0 20 0 0 0", "7 0 0"),
      with_rows("EXTEND {rig}", "15 0 0"),
      with_rows("REPLACE {rig} rig drilled 0 20 0 0 0", "8 0 0"),
      "REMOVE {rig}",
    ] {
      expect send(request) == "ERR not_saved"
      expect view(plan, on: "planner") == before
    }

    set_disk_fault(:ok)
    expect becomes_true(1m, () => extend(rig, "15 0 0") == "OK")
  })
}

test "an extension with nothing new doesn't need the disk" {
  with_server(() => {
    rig = add("rig drilled 0 0 0 0 0", "10 0 0")
    set_disk_fault(:full)
    for _ in 0..2 { expect extend(rig, "10 0 0 / 15 0 0") == "ERR not_saved" }
    expect extend(rig, "10 0 0") == "OK"
    expect extend(rig, "") == "OK"
  })
}

test "whatever fails, an extension can be sent again, and it's kept once that gets OK" {
  with_server(() => {
    rig = add("rig drilled 0 0 0 0 0", "10 0 0")
    _ = simulate(() => extend(rig, "10 0 0 / 15 0 0"))
    expect extend(rig, "10 0 0 / 15 0 0", on: "later") == "OK"
    power_loss()
    start([])
    expect send("LIST", on: "last") == "OK 1\n{rig} rig drilled 15.000"
  })
}

test "a change whose sync fails isn't said to be unsaved, since it may turn up later" {
  with_server(() => {
    rig = add("rig drilled 0 0 0 0 0", "10 0 0")
    set_disk_fault(:error)
    expect extend(rig, "15 0 0") == "ERR maybe_saved"
  })
}

// After `working` more writes, syncs and truncations, this many fail. So a change whose sync fails
// can't be taken out of the log.
fn break_disk(working: Int, failing: Size = 1000) {
  main_host().edit_disk(disk => {
    disk.failing_changes = List.filled_by(failing, i => if i == 0 { working } else { 0 })
  })
}

fn mend_disk() { main_host().edit_disk(disk => disk.failing_changes.clear()) }

test "an extension isn't confirmed while a change that may have been saved could undo it" {
  with_server(() => {
    plan = add("plan planned 0 0 0 0.3 2", "0 0 0 / 1000 90 90 / 2000 90 90")
    (header, rows) =
      ("rig drilled -6 1300 0 0.3 2", "200 0 0 / 400 0 0 / 620 0 0 / 650 0 0 / 680 0 0")
    rig = add(header, rows)
    conflict = send("CHECK {plan} 5 50")
    expect conflict.contains("APPROACH rig conflict clearance=0.770 ")

    break_disk(working: 1)
    expect send(each(with_rows("REPLACE {rig} {header}", "200 0 0 / 400 0 0"), "REMOVE {rig}"))
      == "ERR maybe_saved"
    is_mended = each(false, true)
    if is_mended { mend_disk() }
    expect extend("{rig} {each("", "tied")}", rows)
      == if is_mended { "OK" } else { "ERR not_saved" }
    kill()
    mend_disk()
    start([])
    if is_mended {
      expect send("LIST", on: "later").ends_with(" rig drilled 680.000")
      expect send("CHECK {plan} 5 50", on: "later") == conflict
    }
  })
}

test "however the disk fails, an earlier change never undoes one that was confirmed" {
  with_server(() => {
    rig = add("rig drilled 0 0 0 0 0", "10 0 0 / 20 0 0")
    requests: List<Text> = [
      "REMOVE {rig}",
      with_rows("REPLACE {rig} rig drilled 0 0 0 0 0", "10 0 0"),
      with_rows("EXTEND {rig}", "30 0 0"),

      // These leave the well as it was.
      with_rows("REPLACE {rig} rig drilled 0 0 0 0 0", "10 0 0 / 20 0 0"),
      with_rows("EXTEND {rig} tied", "20 0 0"),
      with_rows("EXTEND {rig}", ""),
    ]

    // A sync that fails may still have put the change on the disk.
    main_host().edit_disk(disk => { disk.false_sync_failures = 1 })
    break_disk(working: each(0, 1), failing: each(1, 2, 1000))
    _ = send(requests[each(0..3)])
    reply = send(requests[each(0..6)])
    confirmed = send("LIST")
    if each(false, true) { power_loss() } else { kill() }
    mend_disk()
    start([])
    if reply == "OK" { expect send("LIST", on: "later") == confirmed }
  })
}

test "a server that's told it has wells won't start without them, and call everything clear" {
  scenarios.run(main, autostart: false, settings: ["DATA_THERE=1"], () => {
    run = run_command("--listen 127.0.0.1:8090")
    expect run.exit_code == 2 and run.stdout == ""
    expect run.stderr.contains("DATA_THERE")
  })
}

// ## Connections

test "a command with the wrong number of words is told its form" {
  with_server(() => {
    expect send_rows("EXTEND", "1 0 0") == "ERR usage EXTEND handle [tied]"
    expect send_rows("REPLACE a", "1 0 0")
      == "ERR usage REPLACE handle name drilled|planned north east down radius growth"
    expect send("REMOVE a b") == "ERR usage REMOVE handle"
    expect send("LIST a") == "ERR usage LIST"
    expect send("PATH") == "ERR usage PATH handle"
  })
}

test "a connection is closed after five idle minutes, or a minute into a request" {
  with_server(() => {
    expect send("LIST", on: "idle") == "OK 0"
    expect not write_bytes("idle", "", 295s).is_closed()
    expect write_bytes("idle", "", 10s).is_closed()

    expect not write_bytes("slow", "ADD a drilled 0 0 0 0 0\n", 30s).is_closed()
    expect not write_bytes("slow", "1 0 0 / ", 25s).is_closed()
    expect write_bytes("slow", "2 0 0 / ", 10s).is_closed()
    expect send("LIST") == "OK 0"
  })
}

test "a line that isn't a command closes the connection" {
  with_server(() => {
    reply = write_bytes("stranger", "HELLO\nADD a drilled 0 0 0 0 0\n1 0 0\nEND\n", 1s)
    expect reply.bytes() == "ERR unknown_command\n"
    expect reply.is_closed()
    expect send("x".repeat(300)) == "ERR line_too_long"
  })
}

test "an upload that's cut off before its END saves nothing" {
  with_server(() => {
    expect send("ADD a drilled 0 0 0 0 0\n100 0 0", on: "dropped") == ""
    scenarios.close("dropped")
    expect send("LIST") == "OK 0"
  })
}

test "a shutdown doesn't wait for an idle client" {
  with_server(() => {
    _ = add("a drilled 0 0 0 0 0", "100 0 0")
    since = checkpoint()
    send_sigterm()
    expect since.exit_codes() == [0]
    expect checkpoint().at - since.at < 1000
  })
}
