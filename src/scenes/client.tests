// A client for the scenes, which run the real main on a simulated network, disk and clock.
import tasks
import server/scenarios { write_bytes }
import ../main

pub fn with_server(scenario: fn()) {
  scenarios.run(main.main, settings: ["--listen", "127.0.0.1:8090"], scenario)
}

// Sends a request on the named connection, which stays open, and returns the reply.
pub fn send(request: Str, on: Str = "planner") -> Text {
  write_bytes(on, "{request}\n", 10s).bytes().utf8_lossy().trim_end()
}

// Writes out a request that has rows. A scene parts them by slashes, as in "0 0 0 / 100 5 90".
pub fn with_rows(line: Str, rows: Str) -> Text {
  if rows.is_empty() { "{line}\nEND" } else { "{line}\n{rows.replace(" / ", "\n")}\nEND" }
}

pub fn send_rows(line: Str, rows: Str, on: Str = "planner") -> Text {
  send(with_rows(line, rows), on)
}

// Adds a well, and returns its handle.
pub fn add(header: Str, rows: Str) -> Text {
  reply = send_rows("ADD {header}", rows)
  reply.strip_prefix("OK ") else panic("the well was refused: {reply}")
}

pub fn extend(handle: Str, rows: Str, on: Str = "planner") -> Text {
  send_rows("EXTEND {handle}", rows, on)
}

// Sends the requests at once, each on a connection of its own, and returns their replies. The test
// is run many times, with the server's tasks in different orders.
pub fn race(requests: [Text]) -> List<Text> {
  simulate(only: [], () => tasks.map_index(requests.size, i => send(requests[i], on: "client-{i}")))
}
