// A client for the scenes, which run the real main on a simulated network, disk and clock.
import tasks
import server/scenarios { main_host, wait, write_bytes, write_bytes_until }
import ../main

pub fn with_server(scenario: fn()) {
  scenarios.run(main.main, settings: ["--listen", "127.0.0.1:8090"], scenario)
}

// Sends a request on the named connection, which stays open, and returns the reply.
pub fn send(request: Str, on: Str = "planner") -> Text {
  write_bytes(on, "{request}\n", 10s).bytes().utf8_lossy().trim_end()
}

// Writes out a request that has rows. A scene parts them by slashes, as in "0 0 0 / 100 5 90".
pub fn with_rows(line: Str, rows: Str) -> Text {
  if rows.is_empty() { "{line}\nEND" } else { "{line}\n{rows.replace(" / ", "\n")}\nEND" }
}

pub fn send_rows(line: Str, rows: Str, on: Str = "planner") -> Text {
  send(with_rows(line, rows), on)
}

// Adds a well, and returns its handle.
pub fn add(header: Str, rows: Str) -> Text {
  reply = send_rows("ADD {header}", rows)
  reply.strip_prefix("OK ") else panic("the well was refused: {reply}")
}

pub fn extend(handle: Str, rows: Str, on: Str = "planner") -> Text {
  send_rows("EXTEND {handle}", rows, on)
}

// Sends the requests at once, each on a connection of its own, and returns their replies. The test
// is run many times, with the server's tasks in different orders.
pub fn race(requests: [Text]) -> List<Text> {
  simulate(only: [], () => tasks.map_index(requests.size, i => send(requests[i], on: "client-{i}")))
}

// Adds drilled wells in a line, 10 m apart and more. Their approaches take about 170 bytes each.
pub fn add_line_of_wells(count: Int) {
  uploads =
    List.filled_by(count, i => with_rows("ADD {i.zero_pad(64)} drilled {10 + i} 0 0 0 0", "1 0 0"))
  replies = write_bytes_until(
    "planner",
    "{uploads.join("\n")}\n",
    1m,
    reply => reply.bytes().count(byte => byte == '\n') == count,
  )
  expect replies.bytes().utf8_lossy().count("OK ") == count
}

// Doesn't read a check's reply until `meanwhile` is done, so a long one holds the server up.
pub fn check_slowly(request: Str, meanwhile: fn()) -> List<Text> {
  main_host().pause(1s)  // so that the client has stopped listening when the reply begins
  expect write_bytes("planner", "{request}\n", 1ms).bytes().is_empty()
  wait(2s)
  meanwhile()
  write_bytes("planner", "", 10s).bytes().utf8_lossy().lines().map(line => "{line}")
}
