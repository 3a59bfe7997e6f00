// How requests are read, and when a connection is closed.
import server/scenarios { write_bytes }
import ./client { send, send_rows, with_server }

with scenarios

test "spaces and tabs may surround any word, and a line may end in CR LF" {
  with_server(() => {
    reply = send("ADD  a\tdrilled 0 0 0 0 0\r\n 100\t0  0 \r\n END \r")
    handle = reply.strip_prefix("OK ") else panic("the well was refused: {reply}")
    expect send("LIST\r") == "OK 1\n{handle} a drilled 100.000"
  })
}

test "an empty line in a survey is a bad row, and the connection stays open" {
  with_server(() => {
    reply = write_bytes("planner", "ADD b drilled 0 0 0 0 0\n100 0 0\n\n200 0 0\nEND\n", 1s)
    expect reply.bytes() == "ERR bad_row row=2 field=columns\n"
    expect not reply.is_closed()
    expect send("LIST") == "OK 0"
  })
}

test "a line may have 256 bytes, and a longer one closes the connection" {
  with_server(() => {
    expect send("LIST".pad_end(256)) == "OK 0"
    reply = write_bytes("planner", "{"LIST".pad_end(257)}\n", 1s)
    expect reply.bytes() == "ERR line_too_long\n"
    expect reply.is_closed()
  })
}

test "a command with the wrong number of words is told its form" {
  with_server(() => {
    expect send_rows("EXTEND", "1 0 0") == "ERR usage EXTEND handle [tied]"
    expect send_rows("REPLACE a", "1 0 0")
      == "ERR usage REPLACE handle name drilled|planned north east down radius growth"
    expect send("REMOVE a b") == "ERR usage REMOVE handle"
    expect send("LIST a") == "ERR usage LIST"
    expect send("PATH") == "ERR usage PATH handle"
  })
}

test "a line that isn't a command closes the connection" {
  with_server(() => {
    reply = write_bytes("stranger", "HELLO\nADD a drilled 0 0 0 0 0\n1 0 0\nEND\n", 1s)
    expect reply.bytes() == "ERR unknown_command\n"
    expect reply.is_closed()
    expect send("x".repeat(300)) == "ERR line_too_long"
  })
}

test "so does an empty line between requests, or a command in lower case" {
  with_server(() => {
    expect send("LIST") == "OK 0"
    reply = write_bytes("planner", each("\n", "list\n"), 1s)
    expect reply.bytes() == "ERR unknown_command\n"
    expect reply.is_closed()
  })
}

test "a connection is closed after five idle minutes, or a minute into a request" {
  with_server(() => {
    expect send("LIST", on: "idle") == "OK 0"
    expect not write_bytes("idle", "", 295s).is_closed()
    expect write_bytes("idle", "", 10s).is_closed()

    expect not write_bytes("slow", "ADD a drilled 0 0 0 0 0\n", 30s).is_closed()
    expect not write_bytes("slow", "1 0 0 / ", 25s).is_closed()
    expect write_bytes("slow", "2 0 0 / ", 10s).is_closed()
    expect send("LIST") == "OK 0"
  })
}

test "an upload that's cut off before its END saves nothing" {
  with_server(() => {
    expect send("ADD a drilled 0 0 0 0 0\n100 0 0", on: "dropped") == ""
    scenarios.close("dropped")
    expect send("LIST") == "OK 0"
  })
}
