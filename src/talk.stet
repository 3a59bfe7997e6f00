// Handles one connection: it reads each request, carries it out, and sends the reply.
import error
import net
import server/listener { Connection, EndReason }
import server/saved_state
import ./budget
import ./edits
import ./memory
import ./protocol { Request }
import ./refusal { Refusal }
import ./replies
import ./reuse
import ./scan { Encounter }
import ./state { database, State, Well }
import ./survey
import ./verdict { Criteria }

const max_line_size = 256
const check_time_limit = 30s

pub const options: listener.Options = listener.Options {
  idle_timeout: 5m,
  request_read_timeout: 60s,
  shutdown_timeout: 4s,
  files_per_connection: 0,
  memory_per_connection: 4 << 20,
}

pub fn handle_connection(edit connection: Connection) {
  loop {
    connection.mark_idle()  // A shutdown doesn't wait for a connection that is between requests.
    serve_request(edit connection) catch e {
      match e {
        Refusal(refusal) => {
          if refusal is :memory_full { Log.line("can't save a change: it needs more memory") }
          connection.send(refusal.reply())

          // The client may be speaking another protocol, so its later lines mustn't be run.
          if refusal is :unknown_command { return }
        }
        error.Error(failure) => {
          Log.line("can't save a change: {failure}")
          connection.send(
            if failure.had_no_effect() { "ERR not_saved\n" } else { "ERR maybe_saved\n" }
          )
        }
        EndReason(reason) => fail reason
      }
    }
  }
}

fn serve_request(edit connection: Connection) {
  request = read_request(edit connection)
  respond(edit connection, request)
}

// The text is freed here, so that a request doesn't hold it while it waits for memory.
fn read_request(edit connection: Connection) -> Request {
  line = read_line(edit connection)
  rows = if protocol.has_rows(line) { read_rows(edit connection) } else { [] }
  protocol.parse(line, rows)
}

fn read_line(edit connection: Connection) -> Text {
  connection.read_line(max_line_size).utf8_lossy()
}

fn read_rows(edit connection: Connection) -> List<Text> {
  var rows = List<Text>()
  loop {
    line = read_line(edit connection)
    if line.trim() == "END" { return rows }

    // One row over the limit is enough to have the survey refused, so the rest needn't be kept.
    // That's so for an EXTEND too, since it can't list a saved row twice.
    if rows.size <= survey.max_rows { rows.push(line) }
  }
}

fn respond(edit connection: Connection, request: Request) {
  // Only the store can confirm a change, even one that leaves the wells as they were.
  claim before Connection.send(_, _) {
    request is (:list | :path(_) | :check(_, _)) or saved_state.Database<State>.change returned _
  }

  match request {
    :add(upload) => connection.send("OK {edits.add_well(upload)}\n")
    :extend(handle, rows, is_tied) => {
      edits.extend_well(handle, rows, is_tied)
      connection.send("OK\n")
    }
    :replace(handle, upload) => {
      edits.replace_well(handle, upload)
      connection.send("OK\n")
    }
    :remove(handle) => {
      edits.remove_well(handle)
      connection.send("OK\n")
    }
    :list => memory.with_share(budget.for_listing, () => {
      connection.send(replies.listing(database.state().all_wells()))
    })
    :path(handle) => memory.with_share(
      state => budget.for_path(state, handle),
      () => send_path(edit connection, handle),
    )
    :check(handle, criteria) => memory.with_share(
      state => budget.for_check(state, handle),
      () => send_check(edit connection, handle, criteria),
    )
  }
}

fn send_check(edit connection: Connection, handle: Str, criteria: Criteria) {
  // A client is only told "clear" if that's true of all the wells that the check began with.
  claim before Connection.send(_, line) {
    if replies.says_clear(line) {
      any saved_state.Database<State>.state(_) returned state {
        if state.is_valid() {
          state.is_safe_to_drill(handle, criteria.measure, criteria.conflict_below)
        }
      }
    }
  }

  (proposal, neighbors) = proposal_and_neighbors(handle)
  if criteria.measure is :factor(from) and from >= proposal.survey.total_depth() {
    fail Refusal.bad_value("from")
  }

  send_now(edit connection, replies.check_heading(proposal, neighbors.size, criteria.measure))
  findings = scan.run(
    proposal,
    neighbors,
    criteria,
    check_time_limit,
    encounter => send_encounter(edit connection, encounter, criteria),
  )
  connection.send(replies.summary(findings, criteria))
}

fn send_encounter(edit connection: Connection, encounter: Encounter, criteria: Criteria) {
  connection.send(replies.approach(encounter, criteria))
  for batch in encounter.stretches.chunks(1000) {
    connection.send(replies.stretch_lines(encounter.neighbor, batch))
  }

  connection.flush()
}

// Both come from the same moment, and later changes don't affect the check.
fn proposal_and_neighbors(handle: Str) -> (Well, List<Well>) {
  state = database.state()
  (state.well(handle), state.neighbors_of(handle))
}

fn send_now(edit connection: Connection, line: Str) {
  connection.send(line)
  connection.flush()
}

fn send_path(edit connection: Connection, handle: Str) {
  well = database.state().well(handle)
  conversion = reuse.convert(well.name, well.survey) else fail Refusal.busy
  path = conversion.path
  uncertainty = well.survey.uncertainty
  connection.send("OK {path.capsules.size + 1}\n")
  connection.send(
    replies.path_point(0, path.capsules[0].chord.segment.from, uncertainty.radius_at(0))
  )
  for batch in path.capsules.chunks(1000) {
    lines = batch.map(
      capsule => replies.path_point(capsule.chord.bottom, capsule.chord.segment.to, capsule.radius)
    )
    connection.send(lines.join(""))
  }
}

pub fn send_goodbye(socket: net.Conn, reason: EndReason) {
  match reason {
    :full => _ = Net.write(socket, "ERR busy\n")
    :too_long => _ = Net.write(socket, "ERR line_too_long\n")
    :draining | :idle | :stopped(_) | :closed | :aborted => {}
  }
}
