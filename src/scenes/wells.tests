// ADD, REPLACE, REMOVE, LIST and PATH.
import server/scenarios
import ./client { add, extend, race, send, send_rows, with_rows, with_server }

with scenarios

test "wells can be listed, replaced and removed" {
  with_server(() => {
    a = add("a planned 0 0 0 0 0", "100 0 0")
    b = add("b drilled 0 0 0 0 0", "200 0 0")
    expect send("LIST") == "OK 2\n{a} a planned 100.000\n{b} b drilled 200.000"

    expect send_rows("REPLACE {a} b drilled 0 0 0 0 0", "90 0 0") == "ERR name_taken"
    expect send_rows("REPLACE {a} a drilled 0 0 0 0 0", "90 0 0") == "OK"
    expect send_rows("REPLACE {a} a drilled 0 0 0 0 0", "9 0 0 / 8 0 0")
      == "ERR depth_not_increasing row=2"
    expect send("REMOVE {b}") == "OK"
    expect send("REMOVE {b}") == "ERR unknown_handle"
    expect send_rows("REPLACE {b} b drilled 0 0 0 0 0", "90 0 0") == "ERR unknown_handle"
    expect send("LIST") == "OK 1\n{a} a drilled 90.000"
  })
}

test "a path lists its points, with the uncertainty at each" {
  with_server(() => {
    a = add("a planned 100 200 -30 0.5 10", "0 90 90 / 10 90 90")
    expect send("PATH {a}") == """
      OK 3
      0.000 100.000 200.000 -30.000 0.500
      5.000 100.000 205.000 -30.000 0.550
      10.000 100.000 210.000 -30.000 0.600
      """
    expect send("PATH a") == "ERR unknown_handle"
  })
}

test "when clients upload the same name at once, only one gets a handle" {
  with_server(() => {
    upload = with_rows("ADD a drilled 0 0 0 0 0", "100 0 0")
    replies = race(List.filled(3, upload))
    expect replies.count(reply => reply.starts_with("OK ")) == 1
    expect replies.count(reply => reply == "ERR name_taken") == 2
  })
}

// ## Refusals

test "a bad header gets one reply, and its rows aren't taken for commands" {
  with_server(() => {
    for (header, reason) in [
      ("a dry 0 0 0 0 0", "bad_value field=kind"),
      ("å drilled 0 0 0 0 0", "bad_value field=name"),
      ("{"a".repeat(65)} drilled 0 0 0 0 0", "bad_value field=name"),
      ("a drilled -100000001 0 0 0 0", "bad_value field=north"),
      ("a drilled 0 100000001 0 0 0", "bad_value field=east"),
      ("a drilled 0 0 0.0001 0 0", "bad_value field=down"),
      ("a drilled 0 0 0 -1 0", "bad_value field=radius"),
      ("a drilled 0 0 0 0 -0.001", "bad_value field=growth"),
      ("a drilled", "usage ADD name drilled|planned north east down radius growth"),
    ] {
      expect send_rows("ADD {header}", "100 0 0") == "ERR {reason}"
    }
  })
}

test "a bad survey is refused with the offending row, and the connection carries on" {
  with_server(() => {
    for (rows, reason) in [
      ("0 0 0 / 100 1 0 / 100 2 0", "depth_not_increasing row=3"),
      ("100 0 0 / 99.999 0 0 / 50 0 0", "depth_not_increasing row=2"),
      ("0 0 0 / 0 0 0", "depth_not_increasing row=2"),
      ("100 90 0 / 200 90 180", "direction_reverses row=2"),
      ("100 180 0", "direction_reverses row=1"),
      ("-1 0 0", "bad_row row=1 field=depth"),
      ("1 0 0 / 20000.001 0 0", "bad_row row=2 field=depth"),
      ("1 180.001 0", "bad_row row=1 field=inclination"),
      ("1 0 nan", "bad_row row=1 field=azimuth"),
      ("1 0 0 / 2 0", "bad_row row=2 field=columns"),
      ("0 0 0", "no_depth"),
      ("", "no_depth"),
    ] {
      expect send_rows("ADD a drilled 0 0 0 0 0", rows) == "ERR {reason}"
    }

    _ = add("a drilled 0 0 0 0 0", "100 0 0 / 100.001 0 0")
  })
}

test "a turn of exactly 179 degrees isn't refused" {
  with_server(() => {
    expect send_rows("ADD a drilled 0 0 0 0 0", "0 90 62 / 100 90 241").starts_with("OK ")
  })
}

test "a survey may have 10,000 rows, and even its last is named if it's out of order" {
  with_server(() => {
    rows = List.filled_by(9999, i => "{i + 1} 0 0").join(" / ")
    expect send_rows("ADD a drilled 0 0 0 0 0", "{rows} / 9999 0 0")
      == "ERR depth_not_increasing row=10000"
    expect send_rows("ADD a drilled 0 0 0 0 0", "{rows} / 10000 0 0 / 10001 0 0")
      == "ERR too_many_rows limit=10000"
    a = add("a drilled 0 0 0 0 0", rows)
    expect extend(a, "10000 0 0 / 10001 0 0") == "ERR too_many_rows limit=10000"
    expect extend(a, "10000 0 0") == "OK"
    expect send("LIST") == "OK 1\n{a} a drilled 10000.000"
  })
}

test "a survey with several faults is refused for an unreadable row first, and then for its order" {
  with_server(() => {
    upright = List.filled_by(10_001, i => "{i + 1} 0 0")
    cases: List<(Text, Text)> = [
      ("200 0 0 / 100 0 0 / 300 181 0", "bad_row row=3 field=inclination"),
      ("100 180 0 / 50 0 0", "depth_not_increasing row=2"),
      ("{upright[..10_000].join(" / ")} / 5 0 0", "depth_not_increasing row=10001"),

      // Nothing below row 10,001 is read.
      ("{upright.join(" / ")} / 5 0 0", "too_many_rows limit=10000"),
    ]
    for (rows, reason) in cases {
      expect send_rows("ADD a drilled 0 0 0 0 0", rows) == "ERR {reason}"
      expect send("LIST") == "OK 0"
    }
  })
}
