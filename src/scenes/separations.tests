// SEPARATION, which goes by separation factor.
import server/scenarios { power_loss, start, wait }
import ./client {
  add, add_line_of_wells, check_slowly, extend, race, send, send_rows, with_rows, with_server,
}

with scenarios

// The reply to a SEPARATION, without what it reused.
fn separation(plan: Str, numbers: Str, on: Str = "planner") -> Text {
  send("SEPARATION {plan} {numbers}", on)
    .lines()
    .map(line => line.cut_text(" reused=").0)
    .join("\n")
}

test "the worst factor isn't the least clearance, and `from` skips the hole above it" {
  with_server(() => {
    plan = add("plan planned 0 0 0 0.5 4", "3000 0 0")
    _ = add("slot drilled 2.5 0 0 0.5 4", "50 0 0")
    _ = add("deep drilled 15 -102.5 2502.5 0.5 4", "0 90 90 / 200 90 90")
    far = add("far drilled 500 0 0 0.5 4", "3000 0 0")
    by_clearance = send("CHECK {plan} 2 50").lines()
    expect by_clearance[1].starts_with("APPROACH slot conflict clearance=1.060 ")
    expect by_clearance[2].starts_with("APPROACH deep near clearance=3.540 ")

    whole = """
      CHECKING plan depth=3000.000 neighbors=3 from=0.000
      FACTOR deep conflict factor=1.309 distance=15.000 depth=2502.500 neighbor_depth=102.500
      STRETCH deep top=2490.000 bottom=2515.000 factor=1.309
      FACTOR slot near factor=1.746 distance=2.500 depth=50.000 neighbor_depth=50.000
      VERDICT conflict conflict=1 near=1 distant=1 unchecked=0 from=0.000
      """
    expect separation(plan, "1.5 5") == whole
    expect separation(plan, "1.5 5 2514.999") == """
      CHECKING plan depth=3000.000 neighbors=3 from=2514.999
      FACTOR deep conflict factor=1.459 distance=16.770 depth=2510.000 neighbor_depth=102.500
      STRETCH deep top=2510.000 bottom=2515.000 factor=1.459
      VERDICT conflict conflict=1 near=0 distant=2 unchecked=0 from=2514.999
      """
    expect separation(plan, "1.5 5 2515") == """
      CHECKING plan depth=3000.000 neighbors=3 from=2515.000
      FACTOR deep near factor=1.696 distance=19.525 depth=2515.000 neighbor_depth=102.500
      VERDICT clear conflict=0 near=1 distant=2 unchecked=0 from=2515.000
      """
    expect separation(plan, "1.5 5") == whole

    // A far well that's poorly surveyed is a conflict too. Its last few chords tie, once rounded.
    expect send_rows("REPLACE {far} far drilled 500 0 0 0.5 120", "3000 0 0") == "OK"
    expect separation(plan, "1.5 5") == """
      CHECKING plan depth=3000.000 neighbors=3 from=0.000
      FACTOR deep conflict factor=1.309 distance=15.000 depth=2502.500 neighbor_depth=102.500
      STRETCH deep top=2490.000 bottom=2515.000 factor=1.309
      FACTOR far conflict factor=1.340 distance=500.099 depth=2985.000 neighbor_depth=2995.000
      STRETCH far top=2630.000 bottom=3000.000 factor=1.340
      FACTOR slot near factor=1.746 distance=2.500 depth=50.000 neighbor_depth=50.000
      VERDICT conflict conflict=2 near=1 distant=0 unchecked=0 from=0.000
      """
  })
}

test "a neighbor that's met twice has two stretches, whether or not the first is reused" {
  with_server(() => {
    plan = add("plan planned 0 0 0 0.5 4", "1000 0 0")
    _ = add(
      "twice drilled 4 -102.5 502.5 0.5 0",
      "0 90 90 / 200 90 90 / 300 0 0 / 1300 0 0 / 1400 90 270 / 1700 90 270",
    )
    request = "SEPARATION {plan} 1.5 5"
    for reused in ["nothing", "all"] {
      expect send(request) == """
        CHECKING plan depth=1000.000 neighbors=1 from=0.000
        FACTOR twice conflict factor=1.317 distance=4.000 depth=502.500 neighbor_depth=102.500 reused={reused}
        STRETCH twice top=500.000 bottom=505.000 factor=1.317
        VERDICT conflict conflict=1 near=0 distant=0 unchecked=0 from=0.000
        """
    }

    expect extend(plan, "2000 0 0") == "OK"
    for (reused, on) in [("upper", "planner"), ("nothing", "later")] {
      expect send(request, on) == """
        CHECKING plan depth=2000.000 neighbors=1 from=0.000
        FACTOR twice conflict factor=0.528 distance=4.003 depth=1630.000 neighbor_depth=1497.500 reused={reused}
        STRETCH twice top=500.000 bottom=505.000 factor=1.317
        STRETCH twice top=1615.000 bottom=1645.000 factor=0.528
        VERDICT conflict conflict=1 near=0 distant=0 unchecked=0 from=0.000
        """
      power_loss()
      start([])
    }
  })
}

test "a sidetrack is clear from where it has left its parent" {
  with_server(() => {
    _ = add("parent drilled 0 0 0 0.5 4", "3000 0 0")
    side = add("side planned 0 0 0 0.5 4", "1800 0 0 / 2100 30 90 / 2600 30 90")
    for (numbers, top) in [("1.5 5 1800", 1800), ("1.5 5", 0)] {
      reply = separation(side, numbers)
      lines = reply.lines()
      expect lines[1].starts_with("FACTOR parent conflict factor=0.000 ")
      expect lines[2] == "STRETCH parent top={top}.000 bottom=1975.000 factor=0.000"
      expect lines[3].starts_with("VERDICT conflict ")
    }

    below = separation(side, "1.5 5 1975")
    expect below.contains("\nFACTOR parent near factor=1.575 ")
    expect below.ends_with("\nVERDICT clear conflict=0 near=1 distant=0 unchecked=0 from=1975.000")
  })
}

test "a factor right on the limit is near, and one right on the watch is distant" {
  with_server(() => {
    plan = add("plan planned 0 0 0 1 0", "100 0 0")
    _ = add("b drilled 3.02 0 0 1 0", "100 0 0")
    _ = add("a drilled 0 3.02 0 1 0", "100 0 0")
    _ = add("c drilled -10.02 0 0 1 0", "100 0 0")
    expect separation(plan, "1.5 5") == """
      CHECKING plan depth=100.000 neighbors=3 from=0.000
      FACTOR a near factor=1.500 distance=3.020 depth=5.000 neighbor_depth=5.000
      FACTOR b near factor=1.500 distance=3.020 depth=5.000 neighbor_depth=5.000
      VERDICT clear conflict=0 near=2 distant=1 unchecked=0 from=0.000
      """
    expect separation(plan, "1.501 5") == """
      CHECKING plan depth=100.000 neighbors=3 from=0.000
      FACTOR a conflict factor=1.500 distance=3.020 depth=5.000 neighbor_depth=5.000
      STRETCH a top=0.000 bottom=100.000 factor=1.500
      FACTOR b conflict factor=1.500 distance=3.020 depth=5.000 neighbor_depth=5.000
      STRETCH b top=0.000 bottom=100.000 factor=1.500
      VERDICT conflict conflict=2 near=0 distant=1 unchecked=0 from=0.000
      """
  })
}

test "wells with no uncertainty conflict only where they touch" {
  with_server(() => {
    plan = add("plan planned 0 0 0 0 0", "100 0 0")
    _ = add("hit drilled 0 0 0 0 0", "100 0 0")
    _ = add("miss drilled 1 0 0 0 0", "100 0 0")
    expect separation(plan, "1 20") == """
      CHECKING plan depth=100.000 neighbors=2 from=0.000
      FACTOR hit conflict factor=0.000 distance=0.000 depth=5.000 neighbor_depth=5.000
      STRETCH hit top=0.000 bottom=100.000 factor=0.000
      VERDICT conflict conflict=1 near=0 distant=1 unchecked=0 from=0.000
      """
  })
}

test "a SEPARATION is refused for its first wrong number, then its handle, then its depth" {
  with_server(() => {
    plan = add("plan planned 0 0 0 0 0", "100 0 0")
    usage = "usage SEPARATION handle limit watch [from]"
    for (handle, numbers, reason) in [
      (plan[..], "0.999 21", "bad_value field=limit"),
      (plan[..], "20.001 21", "bad_value field=limit"),
      (plan[..], "1.5001 5", "bad_value field=limit"),
      (plan[..], "1.5 1.499", "bad_value field=watch"),
      (plan[..], "1.5 20.001 -1", "bad_value field=watch"),
      (plan[..], "1.5 20.001", "bad_value field=watch"),
      ("nosuch", "1.5 5 -1", "bad_value field=from"),
      ("nosuch", "1.5 5 20000.001", "bad_value field=from"),
      ("nosuch", "1.5 5 100", "unknown_handle"),
      ("nosuch", "1.5 5 20000", "unknown_handle"),
      (plan[..], "1.5 5 100", "bad_value field=from"),
      (plan[..], "1.5", usage),
      (plan[..], "1.5 5 0 0", usage),
    ] {
      expect separation(handle, numbers) == "ERR {reason}"
    }

    expect separation(plan, "20 20 99.999") == """
      CHECKING plan depth=100.000 neighbors=0 from=99.999
      VERDICT clear conflict=0 near=0 distant=0 unchecked=0 from=99.999
      """
  })
}

// ## Slow readers and races

test "a SEPARATION that runs out of time has all of a neighbor's lines or none" {
  with_server(() => {
    count = 900
    add_line_of_wells(count)
    plan = add("plan planned -50 0 0 50 0", "1 0 0")
    for (numbers, verdict) in [("1 20", "unfinished"), ("20 20", "conflict")] {
      lines = check_slowly("SEPARATION {plan} {numbers}", () => wait(45s))
      reported = lines.count(line => line.starts_with("FACTOR "))
      conflicts = lines.count(line => line.contains(" conflict factor="))
      expect 0 < reported < count
      expect lines.count(line => line.starts_with("STRETCH ")) == conflicts
      expect lines.last()
        == "VERDICT {verdict} conflict={conflicts} near={reported - conflicts} distant=0 unchecked={count - reported} from=0.000"
    }
  })
}

test "SEPARATIONs with different numbers that race with an extension each see all of it or none" {
  with_server(() => {
    plan = add("plan planned 0 0 0 1 0", "100 0 0")
    rig = add("rig drilled 4 0 0 1 0", "50 0 0")
    numbers: List<Text> = ["2 5", "2 5", "3 5", "2 5 20"]
    requests = numbers.map(some_numbers => "SEPARATION {plan} {some_numbers}")
      + [with_rows("EXTEND {rig}", "60 0 0 / 70 0 0")]
    replies = race(requests)
    expect replies[4] == "OK"
    for i, top in [0, 0, 0, 20] {
      stretches = [55, 75].map(
        bottom => "\nSTRETCH rig top={top}.000 bottom={bottom}.000 factor=1.990\nVERDICT conflict "
      )
      expect stretches.any(stretch => replies[i].contains(stretch))
      expect separation(plan, numbers[i]).contains(stretches[1])
    }
  })
}
