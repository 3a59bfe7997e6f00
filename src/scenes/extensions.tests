// EXTEND, plain and tied.
import tasks
import server/scenarios { power_loss, start }
import ./client { add, extend, race, send, send_rows, with_rows, with_server }

with scenarios

fn extend_tied(handle: Str, rows: Str, on: Str = "planner") -> Text {
  extend("{handle} tied", rows, on)
}

// ## New and repeated rows

test "an extension's new rows have to go deeper, and sending one twice does no harm" {
  with_server(() => {
    a = add("a drilled 0 0 0 0 0", "50 0 0 / 100 0 0")
    expect extend(a, "130 1 0") == "OK"
    expect extend(a, "130 1 0") == "OK"
    expect extend(a, "160 1 0 / 150 1 0") == "ERR depth_not_increasing row=2"
    expect extend(a, "160 179 180") == "ERR direction_reverses row=1"
    expect extend("b", "160 1 0") == "ERR unknown_handle"
    expect send("LIST") == "OK 1\n{a} a drilled 130.000"
  })
}

test "a tie-in is passed over, and an extension that's sent twice changes nothing" {
  with_server(() => {
    _ = add("old drilled 4 1000 0 0.3 2", "1000 0 0")
    plan = add("plan planned 0 0 0 0.3 2", "0 0 0 / 1000 90 90")
    request = "CHECK {plan} 5 500"
    expect send(request).contains("VERDICT clear")
    for reused in ["upper", "all"] {
      expect extend(plan, "1e3 90.000 90 / 2000 90 90") == "OK"
      expect send(request) == """
        CHECKING plan depth=2000.000 neighbors=1
        APPROACH old conflict clearance=-0.630 distance=4.000 depth=1363.380 neighbor_depth=636.620 reused={reused}
        VERDICT conflict conflict=1 near=0 distant=0 unchecked=0
        """
    }
  })
}

test "a neighbor's whole survey extends it, and an older one doesn't cut it back" {
  with_server(() => {
    _ = add("old drilled 4 1000 0 0.3 2", "1000 0 0")
    plan = add("plan planned 0 0 0 0.3 2", "0 0 0 / 1000 90 90 / 2000 90 90")
    rig = add("rig drilled -6 1300 0 0.3 2", "200 0 0 / 400 0 0 / 620 0 0")
    request = "SEPARATION {plan} 1.5 5 1500"
    first = send(request)
    expect first.contains("FACTOR rig near factor=3.413 ") and first.contains("VERDICT clear")

    conflict = """
      CHECKING plan depth=2000.000 neighbors=2 from=1500.000
      FACTOR rig conflict factor=1.147 distance=6.000 depth=1663.380 neighbor_depth=636.620 reused=upper
      STRETCH rig top=1655.000 bottom=1670.000 factor=1.147
      VERDICT conflict conflict=1 near=0 distant=1 unchecked=0 from=1500.000
      """
    expect extend(rig, "200 0 0 / 400 0 0 / 620 0 0 / 650 0 0 / 680 0 0") == "OK"
    expect send(request) == conflict

    power_loss()
    scenarios.close("planner")
    start([])
    expect send(request) == conflict.replace("upper", "nothing")

    expect extend(rig, "200 0 0 / 400 0 0") == "OK"
    expect send("LIST").ends_with(" rig drilled 680.000")
    expect send(request) == conflict.replace("upper", "all")
  })
}

test "the saved rows that an extension leaves out stay" {
  with_server(() => {
    // The second well bends, so that its path would show a lost row.
    rows = each(
      "200 0 0 / 400 0 0 / 620 0 0 / 650 0 0 / 680 0 0",
      "200 5 0 / 400 0 0 / 620 5 90 / 650 5 180 / 680 0 0",
    )
    whole = add("whole planned -6 1300 0 0.3 2", "{rows} / 710 0 0")
    rig = add("rig drilled -6 1300 0 0.3 2", rows)
    expect extend(rig, "400 0 0 / 680 0 0 / 710 0 0") == "OK"
    expect send("LIST").ends_with(" rig drilled 710.000")
    expect send("PATH {rig}") == send("PATH {whole}")
  })
}

test "a correction, or a saved row out of order, is refused with its place in the request" {
  with_server(() => {
    rig = add(
      "rig drilled -6 1300 0 0.3 2",
      "200 0 0 / 400 0 0 / 620 0 0 / 650 0 0 / 680 0 0 / 710 0 0",
    )
    path = send("PATH {rig}")
    for (rows, reason) in [
      // The well doesn't have these rows.
      ("710 0.001 0 / 740 0 0", "depth_not_increasing row=1"),
      ("710 0 360 / 740 0 0", "depth_not_increasing row=1"),
      ("700 0 0 / 740 0 0", "depth_not_increasing row=1"),
      ("0 0 0 / 200 0 0", "depth_not_increasing row=1"),
      ("200 0 0 / 400 0 0 / 620 1 0 / 710 0 0 / 740 0 0", "depth_not_increasing row=3"),
      ("200 0 0 / 500 0 0 / 400 0 0", "depth_not_increasing row=2"),

      // It has these, but the request's depths don't strictly increase.
      ("400 0 0 / 200 0 0", "depth_not_increasing row=2"),
      ("400 0 0 / 400 0 0", "depth_not_increasing row=2"),
      ("710 0 0 / 710 0 0 / 740 0 0", "depth_not_increasing row=2"),
      ("740 0 0 / 710 0 0", "depth_not_increasing row=2"),

      // The rows that were passed over are counted.
      ("680 0 0 / 710 0 0 / 740 0 0 / 740 0 0", "depth_not_increasing row=4"),
      ("200 0 0 / 710 0 0 / 740 180 0", "direction_reverses row=3"),
      ("710 0 0 / 740 0", "bad_row row=2 field=columns"),
    ] {
      expect extend(rig, rows) == "ERR {reason}"
      expect send("LIST").ends_with(" rig drilled 710.000")
    }

    expect send("PATH {rig}") == path
  })
}

test "a repeated row counts once toward the limit" {
  with_server(() => {
    rows = List.filled_by(10_001, i => "{i + 1} 0 0")
    long = add("long planned 0 0 0 0 0", rows[..9999].join(" / "))
    too_many = "ERR too_many_rows limit=10000"
    for (first, last, reply, depth) in [
      (1, 10_001, too_many, 9999),
      (1, 10_000, "OK", 10_000),
      (10_000, 10_000, "OK", 10_000),
      (10_000, 10_001, too_many, 10_000),
    ] {
      expect extend(long, rows[first - 1..last].join(" / ")) == reply
      expect send("LIST") == "OK 1\n{long} long planned {depth}.000"
    }
  })
}

// Only a request's first 10,001 rows are read, so an OK here would have lost the last one.
test "repeats can't hide a new row beyond those that are read" {
  with_server(() => {
    a = add("a drilled 0 0 0 0 0", "1 0 0")
    expect extend(a, "{"1 0 0 / ".repeat(10_001)}2 0 0") == "ERR depth_not_increasing row=2"
  })
}

// ## Tie-ins

test "a tied extension is refused until the file before it has been sent" {
  with_server(() => {
    plan = add("plan planned 0 100 0 0.3 2", "3000 0 0")
    rig = add("rig drilled 0 0 0 0.3 2", "1000 0 0")
    expect extend_tied(rig, "1400 0 0 / 1700 0 0") == "ERR no_tie_in"
    expect send("LIST").ends_with(" rig drilled 1000.000")
    expect extend_tied(rig, "1000 0 0 / 1100 20 90 / 1300 20 90 / 1400 0 0") == "OK"
    expect extend_tied(rig, "1400 0 0 / 1700 0 0") == "OK"
    expect send("CHECK {plan} 5 200") == """
      CHECKING plan depth=3000.000 neighbors=1
      APPROACH rig conflict clearance=-6.035 distance=0.000 depth=1342.863 neighbor_depth=1358.819 reused=nothing
      VERDICT conflict conflict=1 near=0 distant=0 unchecked=0
      """
  })
}

test "only new rows need a tie-in, and a plain extension's refusals come first" {
  with_server(() => {
    rig = add("rig drilled 0 0 0 0.3 2", "1000 0 0 / 1100 20 90 / 1300 20 90 / 1400 0 0 / 1700 0 0")
    expect extend_tied(rig, "") == "OK"
    expect extend_tied("nosuch", "1800 0 0") == "ERR unknown_handle"
    for (words, rows, reply, depth) in [
      ("tied", "1300 20 90 / 1400 0 0", "OK", 1700),
      ("tied", "1800 0 0", "ERR no_tie_in", 1700),
      ("tied", "1400 0 0 / 1800 0 0", "ERR no_tie_in", 1700),
      ("tied", "1700 1 0 / 1800 0 0", "ERR depth_not_increasing row=1", 1700),
      ("tied", "1900 0 0 / 1800 0 0", "ERR depth_not_increasing row=2", 1700),
      ("tied", "1800 180 0", "ERR direction_reverses row=1", 1700),
      ("tied", "1800 0", "ERR bad_row row=1 field=columns", 1700),
      ("tie", "1700 0 0 / 1800 0 0", "ERR usage EXTEND handle [tied]", 1700),
      ("tied tied", "1700 0 0 / 1800 0 0", "ERR usage EXTEND handle [tied]", 1700),
      ("tied", "1000 0 0 / 1400 0 0 / 1.7e3 0 0 / 1800 0 0", "OK", 1800),
      ("", "1900 0 0", "OK", 1900),
    ] {
      expect extend("{rig} {words}", rows) == reply
      expect send("LIST").ends_with(" rig drilled {depth}.000")
    }
  })
}

test "old files are compared with the rows that a replacement left" {
  with_server(() => {
    rig = add("rig drilled 0 0 0 0 0", "0 0 0 / 100 0 0")
    (first_file, second_file) = ("0 0 0 / 100 0 0 / 200 0 0", "200 0 0 / 300 0 0")
    for (line, rows, reply, depth) in [
      ("EXTEND {rig} tied", first_file, "OK", 200),
      ("EXTEND {rig} tied", second_file, "OK", 300),
      ("REPLACE {rig} rig drilled 0 0 0 0 0", "100 0 0", "OK", 100),
      ("EXTEND {rig} tied", first_file, "ERR depth_not_increasing row=1", 100),
      ("EXTEND {rig} tied", second_file, "ERR no_tie_in", 100),
      ("EXTEND {rig}", second_file, "OK", 300),
    ] {
      expect send_rows(line, rows) == reply
      expect send("LIST") == "OK 1\n{rig} rig drilled {depth}.000"
    }
  })
}

// ## Races

test "when clients extend a well at once, no confirmed row is lost" {
  with_server(() => {
    a = add("a drilled 0 0 0 0 0", "1 0 0")
    replies = race([2, 3, 4].map(depth => with_rows("EXTEND {a}", "{depth} 0 0")))
    path = send("PATH {a}")
    expect replies[2] == "OK"
    for i, reply in replies {
      expect reply
        == if path.contains("\n{i + 2}.000 ") { "OK" } else { "ERR depth_not_increasing row=1" }
    }
  })
}

test "when planners send the same file at once, or files that overlap, each gets OK" {
  with_server(() => {
    saved = "200 0 0 / 400 0 0 / 620 0 0 / 650 0 0 / 680 0 0 / 710 0 0"
    rig = add("rig drilled -6 1300 0 0.3 2", saved)
    same: List<Text> = ["710 0 0 / 740 0 0", "710 0 0 / 740 0 0"]
    overlapping: List<Text> = ["710 0 0 / 721 1 0", "200 0 0 / 721 1 0 / 740 0 0", "400 0 0"]
    (files, new_rows) = each((same, "740 0 0"), (overlapping, "721 1 0 / 740 0 0"))
    replies = race(files.map(rows => with_rows("EXTEND {rig}", rows)))
    expect replies.all(reply => reply == "OK")
    expect send("LIST") == "OK 1\n{rig} rig drilled 740.000"
    whole = add("whole planned -6 1300 0 0.3 2", "{saved} / {new_rows}")
    expect send("PATH {rig}") == send("PATH {whole}")
  })
}

test "when planners send files that disagree at once, one is saved and the other refused" {
  with_server(() => {
    rig = add("rig drilled 0 0 0 0 0", "10 0 0")
    replies = race([0, 1].map(i => with_rows("EXTEND {rig}", "10 0 0 / 20 {i} 0")))
    winner = if replies[0] == "OK" { 0 } else { 1 }
    expect replies[winner] == "OK" and replies[1 - winner] == "ERR depth_not_increasing row=2"
    whole = add("whole planned 0 0 0 0 0", "10 0 0 / 20 {winner} 0")
    expect send("PATH {rig}") == send("PATH {whole}")
  })
}

test "an extension doesn't undo a replacement or a removal that it races with" {
  with_server(() => {
    a = add("a planned 0 0 0 0 0", "1 0 0")
    (rival, outcomes) = each(
      // The rows stay the same, so that only the rest of the well shows that it was replaced.
      (
        with_rows("REPLACE {a} b drilled 0 0 0 0 0", "1 0 0"),
        [("OK", "OK 1\n{a} b drilled 1.000"), ("OK", "OK 1\n{a} b drilled 2.000")],
      ),
      ("REMOVE {a}", [("OK", "OK 0"), ("ERR unknown_handle", "OK 0")]),
    )
    replies = race([rival, with_rows("EXTEND {a}", "2 0 0")])
    listing = send("LIST")
    expect replies[0] == "OK"
    expect outcomes.any(outcome => outcome.0 == replies[1] and outcome.1 == listing)
  })
}

test "when two tied extensions race from the same tie-in, the well gains only one" {
  with_server(() => {
    rig = add("rig drilled 0 0 0 0.3 2", "1900 0 0")
    replies =
      race([1930, 1960].map(depth => with_rows("EXTEND {rig} tied", "1900 0 0 / {depth} 0 0")))
    if replies[0] == "OK" {
      expect replies[1] == "ERR no_tie_in"
      expect send("LIST").ends_with(" rig drilled 1930.000")
    } else {
      expect replies == ["ERR depth_not_increasing row=2", "OK"]
      expect send("LIST").ends_with(" rig drilled 1960.000")
      expect extend(rig, "1930 0 0") == "ERR depth_not_increasing row=1"
    }
  })
}

test "a tied extension adds nothing to a well that a racing replacement has cut back" {
  with_server(() => {
    rig = add("rig drilled 0 0 0 0 0", "10 0 0 / 20 0 0")
    replies = race([
      with_rows("REPLACE {rig} rig drilled 0 0 0 0 0", "10 0 0"),
      with_rows("EXTEND {rig} tied", "20 0 0 / 30 0 0"),
    ])
    expect replies[0] == "OK" and replies[1] is "OK" | "ERR no_tie_in"
    expect send("LIST").ends_with(" rig drilled 10.000")
  })
}

// File i has rows i and i + 1 of a survey, so it begins with its tie-in.
type FileNumber = Int where 0 <= it < 4

test "however a rig's tied files are missed, repeated or raced, its well has no gap" (
  rounds: [[FileNumber; 2]; 4],
) {
  with_server(() => {
    rows = ["10 0 0", "20 9 90", "30 0 0", "40 9 180", "50 0 0"]
    rig = add("rig drilled 0 0 0 0 0", rows[0])
    var last_row = 0
    for files in rounds {
      replies = tasks.map_index(2, i => {
        extend_tied(rig, "{rows[files[i]]} / {rows[files[i] + 1]}", on: "client-{i}")
      })

      for i, file in files {
        expect replies[i] == "OK" or (replies[i] == "ERR no_tie_in" and file > last_row)
      }

      for i, file in files {
        if replies[i] == "OK" { last_row = max(last_row, file + 1) }
      }
    }

    whole = add("whole planned 0 0 0 0 0", rows[..last_row + 1].join(" / "))
    expect send("PATH {rig}") == send("PATH {whole}")
  })
}
